// Whether an officer's screen has missed a reopening of one of their open files.
//
// A screen says how old it is by how many times the file had left their desk, which they know from
// their past files. An entry's number would tell them how busy the others are, a count of
// reopenings would tell a file's next officer of them, and the clock can be set back.

// What one of a file's entries means to one officer.
pub type Move = left_their_desk | reopened | other

pub type TimesLeft = Int where it >= 0

// `moves` has the file's entries, oldest first.
pub fn times_left(moves: [Move]) -> TimesLeft { moves.count(it => it == :left_their_desk) }

pub fn has_missed_reopening(moves: [Move], shown: TimesLeft) -> Bool {
  // A screen that's up to date has missed nothing.
  claim if result { shown < times_left(moves) and moves.has(:reopened) }

  latest = moves.find_last_where(it => it == :reopened) else return false
  shown < times_left(moves[..latest])
}

// A screen showed the file open after the first `drawn` of its entries. Nothing can happen to an
// open file but to leave its officer's desk, so that's what came next, if anything did.
pub proof fn tells_every_missed_reopening(moves: [Move], drawn: Int) {
  require 0 <= drawn <= moves.size
  require drawn == moves.size or moves[drawn] == :left_their_desk
  claim has_missed_reopening(moves, times_left(moves[..drawn])) == moves[drawn..].has(:reopened)
}
