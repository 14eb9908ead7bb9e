// Plays random days at the office against the real server, and compares each officer's files and
// each file's story with a plain model that's written from the office's words. The model keeps no
// counts, and shares no code.
import random
import tasks
import test_tabs { css }
import server/scenarios { TestClient, move_clock }
import ./account { signed_in }
import ./desk
import ./history
import ./main { Office, finish_file, open_files, open_office, play }
import ./officers
import ./people { id_of, invited }
import ./intake

// Officers are numbered by the fixed order. The first three are there from the start.
const officer_names: [Str] = ["Zoe", "Ann", "Bo", "Yann", "Di"]

// `absence` is what the supervisor is told while they're away, `missed` is how much the mark has
// risen meanwhile, and `days_away` is how long it's been.
data ModelOfficer {
  absence: Text? = none,
  missed: Int = 0,
  days_away: Int = 0,
  credit: Int = 0,
  is_retired: Bool = false,
  is_disabled: Bool = false,
}

// What the supervisor is told of one thing that happened to a file.
data Told { headline: Text, why: Text? = none, reason: Text? = none, standings: List<Text> = [] }

// `reopened` is the reason that its officer is shown, if they got it back that way.
data ModelFile {
  officer: Int? = none,
  is_finished: Bool = false,
  reopened: Text? = none,
  declined: List<Int> = [],
  story: List<Told> = [Told { headline: "Registered by Cleo" }],
}

data Model { files: List<ModelFile> = [], officers: List<ModelOfficer>, mark: Int = 0 }

fn Model.count(self, officer: Int) -> Int { @files.count(file => file.officer == officer) }

fn Model.total(self, officer: Int) -> Int { @count(officer) + @officers[officer].credit }

// The positions of an officer's open files.
fn Model.open(self, officer: Int) -> List<Int> {
  positions = List.filled_by(@files.size, i => Int(i))
  positions.filter(i => @files[i].officer == officer and not @files[i].is_finished)
}

fn Model.finished(self) -> List<Int> {
  List.filled_by(@files.size, i => Int(i)).filter(i => @files[i].is_finished)
}

fn Model.serving(self) -> List<Int> {
  List.filled_by(@officers.size, i => Int(i)).filter(it => not @officers[it].is_retired)
}

fn Model.deal_what_waits(edit self) {
  for i in 0..@files.size {
    if @files[i].officer is not none { continue }
    var best: Int? = none
    for officer in @serving() {
      if @officers[officer].absence is not none or @files[i].declined.has(officer) { continue }
      if best is not some(rival) or @total(officer) < @total(rival) { best = officer }
    }

    was_waiting = @files[i].story.last()?.headline == "Left waiting"
    if best is some(winner) {
      @files[i].story.push(@explain("Dealt to {officer_names[winner]}", @files[i], best))
    } else if not was_waiting {
      @files[i].story.push(@explain("Left waiting", @files[i], best))
    }

    @files[i].officer = best
    @files[i].reopened = none
    while best is some(winner) and @total(winner) > @mark {
      @mark += 1
      for edit officer in @officers {
        if officer.absence is not none { officer.missed += 1 }
      }
    }
  }
}

fn Model.explain(self, headline: Str, file: ModelFile, winner: Int?) -> Told {
  var standings = List<Text>(), tied = List<Int>(), away = List<Int>(), aside = List<Int>()
  for officer in @serving() {
    var verdict: Text = "had_more"
    if file.declined.has(officer) {
      verdict = "stepped_aside"
      aside.push(officer)
    } else if @officers[officer].absence is some(absence) {
      verdict = "away {absence}"
      away.push(officer)
    } else if winner == officer {
      verdict = "chosen"
    } else if winner is some(chosen) and @total(chosen) == @total(officer) {
      verdict = "later_in_order"
      tied.push(officer)
    }

    sum: Text = "{@count(officer)}+{@officers[officer].credit}={@total(officer)}"
    standings.push("{officer_names[officer]} {sum} {verdict}")
  }

  could_take = standings.size - away.size - aside.size
  var why: Text = match winner {
    none if standings.is_empty() => "There were no officers."
    none => "Nobody could take it."
    some(it) if could_take == 1 => "{officer_names[it]} was the only officer who could take it."
    some(it) if tied.is_empty() => "{officer_names[it]} had the lowest total, {@total(it)}, of the {could_take} officers who could take it."
    some(it) => "{officer_names[it]} tied with {names_in_words(tied)} for the lowest total, {@total(it)}, and is earlier in the fixed order."
  }

  if away.size == 1 { why += " {names_in_words(away)} was away." }
  if away.size > 1 { why += " {names_in_words(away)} were away." }
  if aside.size > 0 { why += " {names_in_words(aside)} had stepped aside from it." }
  Told { headline, why, standings }
}

fn names_in_words(officers: [Int]) -> Text {
  var text = ""
  for i, officer in officers {
    if i > 0 {
      text += if i == officers.size - 1 { " and " } else { ", " }
    }

    text += officer_names[officer]
  }

  text
}

// The real office and the model, side by side. `desks` has each officer's client.
data Day { office: Office, desks: List<TestClient>, model: Model }

fn new_day() -> Day {
  office = open_office()
  desks = [office.zoe, office.ann, office.bo]
  Day { office, desks, model: Model { officers: List.filled(3, ModelOfficer {}) } }
}

type Action =
  | register
  | finish
  | step_aside
  | retire
  | hire
  | disable_or_enable
  | pass_days
  | be_away_about_a_week
  | hand_over
  | change_availability
  | reopen_any
  | reopen_finished

// How many lots each action has in the draw. Any edit here gives each seed another day, which may
// reach fewer of the rare steps, and that's the only reason for :finish to have two rows.
const odds: List<(Action, Size)> = [
  (:register, 15),
  (:finish, 9),
  (:step_aside, 17),
  (:retire, 1),
  (:hire, 3),
  (:disable_or_enable, 6),
  (:pass_days, 6),
  (:be_away_about_a_week, 6),
  (:hand_over, 8),
  (:change_availability, 19),
  (:finish, 6),
  (:reopen_any, 2),
  (:reopen_finished, 6),
]

const lots = odds.flat_map(((action, count)) => List.filled(count, action))

// Does one thing at random, both at the office and in the model.
fn Day.take_step(edit self, edit rng: random.Rng) {
  who = rng.below(@desks.size)
  ModelOfficer { is_retired, is_disabled, .. } = @model.officers[who]
  open = if is_disabled { [] } else { @model.open(who) }
  finished = @model.finished()
  match lots[rng.below(lots.size)] {
    :register => {
      batch = 1 + rng.below(3)
      @office.register(@model.files.size, @model.files.size + batch - 1)
      @model.files.grow_by(batch, ModelFile {})
    }
    :finish if not open.is_empty() => @finish(who, open[rng.below(open.size)])
    :step_aside if not open.is_empty() => @step_aside(who, open[rng.below(open.size)])
    :retire if not is_retired => @retire(who)
    :hire if @desks.size < officer_names.size => @hire()
    :disable_or_enable => if is_disabled { @enable(who) } else { @disable(who) }
    :pass_days => @pass_days(3 + rng.below(5))
    :be_away_about_a_week if not is_retired => {
      if @model.officers[who].absence is none { @change_availability(who, is_alone: true) }
      @pass_days(6 + rng.below(3))
      @try_hand_over(who)
    }
    :hand_over => @try_hand_over(who)
    :reopen_any => @try_reopen(rng.below(@model.files.size + 1))
    :reopen_finished if not finished.is_empty() => @try_reopen(finished[rng.below(finished.size)])
    // This is :change_availability, which also stands in for an action that can't be taken now.
    else => if not is_retired { @change_availability(who, is_alone: rng.below(2) == 0) }
  }

  @model.deal_what_waits()
}

fn Day.finish(edit self, who: Int, i: Int) {
  finish_file(@desks[who], "HA-{i}")
  @model.files[i].is_finished = true
  @model.files[i].story.push(Told { headline: "Finished by {officer_names[who]}" })
}

fn Day.try_reopen(edit self, i: Int) {
  some(ModelFile { is_finished: true, officer: some(who), .. }) = @model.files.get(i) else {
    expect @office.reopen("HA-{i}", "New papers") fails e and e.kind is :invalid | :not_found
    return
  }

  if @model.officers[who].absence is not none and not @model.officers[who].is_retired {
    expect @office.reopen("HA-{i}", "New papers") fails e and e.kind is :invalid
    return
  }

  reason: Text = "New papers after step {@model.files[i].story.size} of file {i}"
  @office.reopen("HA-{i}", reason)
  edit file = @model.files[i]
  file.is_finished = false
  file.reopened = reason
  file.story.push(Told { headline: "Reopened by Sara Lindqvist", reason })
  if @model.officers[who].is_retired {
    file.officer = none
    file.story.push(Told { headline: "Taken back, since {officer_names[who]} had retired" })
  }
}

// Chance seldom brings this about, so each run ends with it.
fn Day.reopen_after_retiring(edit self) {
  i = @model.finished().first() else return
  who = @model.files[i].officer else panic("someone finished it")
  if not @model.officers[who].is_retired { @retire(who) }
  @model.deal_what_waits()
  @try_reopen(i)
  @model.deal_what_waits()
}

fn Day.step_aside(edit self, who: Int, i: Int) {
  reason: Text = "{officer_names[who]} knows applicant {i}"
  @desks[who].send(Server.desk.step_aside("HA-{i}", reason))
  edit file = @model.files[i]
  file.officer = none
  file.declined.push(who)
  file.story.push(Told { headline: "{officer_names[who]} stepped aside", reason })
}

fn Day.retire(edit self, who: Int) {
  @office.retire(officer_names[who])
  @model.officers[who].is_retired = true
  headline: Text = "Taken back when Sara Lindqvist retired {officer_names[who]}"
  for i in @model.open(who) {
    @model.files[i].officer = none
    @model.files[i].story.push(Told { headline })
  }
}

// A session lasts 30 days, so everyone signs in again.
fn Day.pass_days(edit self, days: Int) {
  move_clock(24h * days)
  (@office.sara, @office.cleo) = (signed_in("admin"), signed_in("Cleo"))
  for who in 0..@desks.size {
    edit officer = @model.officers[who]
    if officer.absence is not none { officer.days_away += days }
    if not officer.is_disabled { @desks[who] = signed_in(officer_names[who]) }
  }
}

fn Day.try_hand_over(edit self, who: Int) {
  open = @model.open(who)
  if @model.officers[who].days_away < 7 or open.is_empty() {
    expect @office.hand_over(officer_names[who]) fails e and e.kind is :invalid
    return
  }

  @office.hand_over(officer_names[who])
  headline: Text = "Handed over by Sara Lindqvist while {officer_names[who]} was away"
  for i in open {
    @model.officers[who].credit += 1
    @model.files[i].officer = none
    @model.files[i].story.push(Told { headline, reason: "Long sick leave" })
  }
}

fn Day.hire(edit self) {
  @desks.push(invited(officer_names[@desks.size]).0)
  @model.officers.push(ModelOfficer { absence: "Not started yet", missed: @model.mark })
}

fn Day.disable(edit self, who: Int) {
  @office.set_disabled(officer_names[who], true)
  edit officer = @model.officers[who]
  officer.is_disabled = true
  if officer.absence is none {
    officer.absence = "Sara Lindqvist: “Their account was disabled.”"
  }
}

fn Day.enable(edit self, who: Int) {
  @office.set_disabled(officer_names[who], false)
  @desks[who] = signed_in(officer_names[who])
  @model.officers[who].is_disabled = false
}

fn Day.change_availability(edit self, who: Int, is_alone: Bool) {
  if @model.officers[who].absence is none {
    reason: Text = "On leave from file {@model.files.size}"
    @office.mark_away([officer_names[who]], reason: reason)
    @model.officers[who].absence = "Sara Lindqvist: “{reason}”"
    return
  }

  if @model.officers[who].is_disabled {
    expect @office.make_available([officer_names[who]]) fails e
      and e.message == "{officer_names[who]}'s account is disabled."
    return
  }

  back = @model.serving().reversed().filter(it => {
    officer = @model.officers[it]
    officer.absence is not none and not officer.is_disabled and (it == who or not is_alone)
  })

  @office.make_available(back.map(it => officer_names[it]))
  for returning in back {
    edit officer = @model.officers[returning]
    officer = ModelOfficer { credit: officer.credit + officer.missed }
  }
}

fn Day.compare_officers(self) {
  board = @office.sara.send(Server.officers.board())
  expect board.officers.map(it => (it.place, it.name, it.is_available, it.count, it.open))
    == @model.serving().map(who => {
      is_available = @model.officers[who].absence is none
      (
        who + 1,
        Text(officer_names[who]),
        is_available,
        @model.count(who),
        Int(@model.open(who).size),
      )
    })

  expect board.mark == @model.mark
  expect board.officers.map(it => (it.credit, it.total))
    == @model.serving().map(who => (@model.officers[who].credit, @model.total(who)))

  for who, desk in @desks {
    if @model.officers[who].is_disabled {
      expect desk.send(Server.desk.mine()) fails e and e.kind is :signed_out
    } else {
      mine = desk.send(Server.desk.mine())
      expect (mine.count, mine.credit) == (@model.count(who), @model.officers[who].credit)
      expect open_files(desk).sorted() == @model.open(who).map(i => "HA-{i}").sorted()
      for i in @model.open(who) {
        expect mine.open.first_where(it => it.key == "HA-{i}")?.why_reopened
          == @model.files[i].reopened
      }
    }
  }
}

fn Day.compare_stories(self) {
  for i, file in @model.files {
    story = @office.sara.send(Server.history.story("HA-{i}"))
    expect story.officer == file.officer.map(who => Text(officer_names[who]))
    expect file.story == story.chapters.map(chapter => Told {
      headline: chapter.happening.headline,
      why: chapter.happening.why,
      reason: chapter.happening.reason,
      standings: chapter.standings.map(line => {
        sum: Text = "{line.count}+{line.credit}={line.total}"
        absence: Text = match (line.marked_away_by, line.reason) {
          (some(name), some(reason)) => " {name}: “{reason}”"
          (none, none) => if line.verdict is :away { " Not started yet" } else { "" }
          else => panic("an absence has both or neither")
        }

        "{line.name} {sum} {line.verdict.name}{absence}"
      }),
    })
  }
}

// The stories are read at the end, when everything that they tell of has changed.
test "the office deals and explains as the model does" with scenarios {
  set_time_limit(3m)
  seed = each(0..12)
  play(() => {
    var day = new_day(), rng = random.new(u64(seed))
    for _ in 0..130 {
      day.take_step(edit rng)
      day.compare_officers()
    }

    day.reopen_after_retiring()
    day.compare_officers()
    day.compare_stories()
    expect day.model.files.any(file => file.story.any(it => it.reason == "Long sick leave"))
    expect day.model.files.any(file => file.story.any(it => it.headline.starts_with("Reopened")))
  })
}

// Every reason that anyone has given, of whatever kind.
fn all_reasons(office: Office) -> List<Text> {
  var reasons = List<Text>(), cursor = ""
  loop {
    page = office.sara.send(Server.history.recent(:everything, cursor))
    reasons += page.lines.filter_map(it => it.happening.reason)
    cursor = page.next else return reasons
  }
}

test "no file's printout has anyone's reason, and each has the rest of its story"
    with scenarios, test_tabs {
  set_time_limit(3m)
  seed = each(0..2)
  play(() => {
    var day = new_day(), rng = random.new(u64(seed))
    for _ in 0..130 { day.take_step(edit rng) }
    day.reopen_after_retiring()

    (reasons, tab) = (all_reasons(day.office), day.office.sara.open_tab("/files"))
    for i, file in day.model.files {
      tab.visit("/files/HA-{i}")
      standings = tab.texts(css(".standings td:not(:has(.verdict)), .verdict"))
      tab.set_printing(true)
      paper = tab.screen()
      expect reasons.filter(it => paper.contains(it)).is_empty()
      expect paper.contains("Reasons are left out")
      expect tab.texts(css(".headline")) == file.story.map(it => it.headline)
      expect tab.texts(css(".why")) == file.story.filter_map(it => it.why)
      expect tab.texts(css(".standings td:not(:has(.verdict)), .verdict")) == standings
      tab.set_printing(false)
    }
  })
}

// The rules refuse a wrong deal with a 500, so every reply being 200 shows that there was none.
test "the whole office acts at once, and every file ends up with one officer" with scenarios {
  set_time_limit(2m)
  play(() => {
    office = open_office()
    office.register(1, 3)
    requests = [
      office.zoe.new_call(Server.desk.step_aside("HA-1", "My aunt")),
      office.ann.new_call(Server.desk.step_aside("HA-2", "My uncle")),
      office.bo.new_call(Server.desk.finish("HA-3", times_left: 0)),
      office.cleo.new_call(Server.intake.register("HA-4\nHA-5")),
      office.sara.new_call(Server.officers.mark_away(id_of(office.sara, "Bo"), "Ill")),
    ]

    simulate(only: [], () => {
      expect tasks.map_index(requests.size, i => requests[i].send().status()).all(it => it == 200)
      (zoes, anns) = (open_files(office.zoe), open_files(office.ann))
      expect not zoes.has("HA-1") and not anns.has("HA-2")
      expect (zoes + anns + open_files(office.bo)).sorted() == ["HA-1", "HA-2", "HA-4", "HA-5"]
      expect office.counts().sum() == 5
    })
  })
}
