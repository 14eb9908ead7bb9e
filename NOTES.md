# Notes
README.md says what *count*, *credit*, *total* and *mark* mean, and lists the limits that the office has accepted.

## Rules that always hold
Each person has one role, and no role includes another.

| Who | May | May see |
|-|-|-|
| Clerk | Register files | Each reference, and whether it's waiting, with an officer or finished |
| Officer | Finish a file of their own, or step aside from it | Their own files, count, credit, availability and reasons, but not the mark |
| Supervisor | Mark officers away or available, hand over their files, retire them, reopen finished files, and manage accounts | Everything, including why each file went where it did |
| Anyone else | Nothing. People join by invitation | Nothing |

**The turn**
- Nobody can name a file's officer. It goes to the available officer with the lowest total who hasn't stepped aside from it, and a tie goes to whoever is earlier in the fixed order. No file waits while someone could take it.
- No two officers share a place in the fixed order, and nobody's place ever changes.
- Nobody with a place in the turn has another role, and nobody is available who can't sign in.
- The mark and each credit start at 0 and never fall, and nobody can set a credit.
- An officer comes back exactly as far behind the mark as they left, plus one for each file that they stepped aside from while away.

**Files**
- No file is registered twice, and none is lost or renamed.
- An officer's count is their open and finished files, so stepping aside lowers it, and finishing doesn't.
- A file leaves its officer only when they step aside, have been retired, or have their files handed over. None is open with someone who has retired.
- A file never returns to someone who stepped aside from it, as long as they keep their account.
- A handover takes all of an officer's open files, and only once they've been away for seven full days (168 hours) without a break.
- A finished file stays finished until a supervisor reopens it, which is refused while the officer who finished it is away, however briefly.
- Finish is refused if the file has been reopened since the officer's screen was drawn, even for another officer.

**The record, reasons and names**
- Whatever happens to a file, or to someone's availability or credit, is recorded as it happened, and the record is never changed.
- Stepping aside, marking away, handing over, retiring and reopening each need a reason. Only the supervisors and the officer that it's about can read it. For a reopening, that's the one who had finished the file.
- No typed reason is on a file's printed explanation.
- A name never changes. Nobody is given one that another account has, even a disabled one, or one with an unseen character that sets the direction of text.

## Other rules
**People**
- The fixed order is the order in which people were made officers. A new officer starts as away, and can't be made available until they've accepted their invitation.
- A name has up to 100 characters, and a reason up to 500. Each needs a letter or a digit, in any script.
- Case, spacing and punctuation don't make a name another, so a namesake needs an initial or the like. The characters that set a direction are the twelve that Unicode calls Bidi_Control, and the refusal says to type the name afresh.
- If ADMIN_NAME is taken, that supervisor gets a number, as in `Sara Lindqvist (2)`. If it has a direction character, they aren't added, and the server's log says why.
- Inviting an address again sends a new link and gives the role that's chosen. It keeps the saved name and the place, and is refused under another name. To correct a name before it's accepted, withdraw the invitation and invite them afresh.
- Disabling an officer's account marks them away, and enabling it doesn't bring them back. If they're already away, it's still the same absence. Withdrawing their invitation retires them.
- Retiring an officer is for good. Their open files come off their count and are dealt again. An officer has to be retired before they're given another role.
- Supervisors can demote or disable each other, but nobody can change their own account's role.

**Registering**
- A reference has up to 30 characters: letters from A to Z, digits, spaces and `- / . _`, with at least one digit.
- References are the same file if they differ only in case, in leading zeros, in which separators they use, or in that one leaves some out. So `HA-2027/0012`, `ha 2027 12` and `HA20270012` are one file, and so are `H-A-12` and `HA-12`. Moving a separator between digits makes another, as with `2027/1-12` and `2027/11-2`.
- Up to 100 references can be registered together. They're dealt in order of reference as it's spelled, whichever line each is on, with letters in alphabetical order and numbers by value. If one is refused, none is registered.
- A file that nobody can take waits. Waiting files are dealt oldest first.

**Time away**
- An officer who is away keeps their open files until they're handed over, and can still finish them or step aside.
- Officers who come back together are all credited before any waiting file is dealt, so they share those. The supervisor is shown each credit before confirming.
- A handover is refused for an officer with no open files. The supervisor sees from when it's allowed, and how many files it will move. Each comes off the officer's count and adds one to their credit, and they're then dealt again, oldest first. The officer stays away, and keeps their place and their finished files. They haven't stepped aside, so a file may reach them again in turn.

**Reopening**
- Only a finished file can be reopened, any number of times and with no time limit. It's then an ordinary open file with the officer who finished it, and uses no turn. If they've retired, it's at once taken back and dealt in turn, or waits. If they're away, the file's page offers no Reopen, and says that it can be reopened once they're back or retired.
- A reopened file says when and why on that officer's desk, until it's finished or leaves them.
- An officer whose Finish missed a reopening is told so, and shown the file as it now stands. Stepping aside goes through from any screen.

**Screens**
- An officer's open files are in order of when they were dealt or reopened, by the server's clock. Their past files list a file each time that it left their desk.
- A file's printout says that reasons are left out, stock ones too. It keeps every step, who was away and who marked them so, who stepped aside, and the figures. The record and an officer's own screens print with their reasons.

**Older data**
- Data from before there were credits opens with every credit at 0, and the mark at the highest count, which may be a retired officer's. An absence that's under way earns credit only from then on, but its seven days run from when it began.
