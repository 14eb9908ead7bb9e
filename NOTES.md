# Notes

## Open questions
1. **Should a newcomer, or someone back from a long absence, have to catch up?** The brief says "dealt the fewest", so counts start at 0 and are never reset. Someone who is 40 behind gets the next 40 files, and anyone who knows that can tell where a file will go. The supervisor is shown this. Starting them level with the others would be a change to the brief.
2. **Is it enough that the clerk isn't told who has a file?** The brief's turn goes round, so a clerk who knows the fixed order can usually work out who is next from the total on their own screen, and hold a file back until that's a friend. With five officers, a few absences and some stepping aside, that guess was right for 342 files of 400. Hiding the total wouldn't help, since they can count. Drawing lots among tied officers would, but the brief asks for a fixed order.
3. **Who watches the supervisor?** Marking everyone else away sends the next file, or a waiting one, to whoever is left. The brief gives the supervisor that power, so we only make it visible: it's recorded for good, with a reason. But only supervisors read the record, an officer sees nothing of it once they're back, and disabling an account marks them away with a stock reason. A supervisor could also invite a second address of their own as a clerk. Other supervisors would see it under People, but the record doesn't say who invited a clerk or a supervisor, or who changed a role. Should it, and should an auditor be able to read it?
4. **What about a mistyped reference?** It can't be corrected or withdrawn, since either would be a way to swap files or try again. The clerk confirms each reference first. If one still slips through, its officer finishes it and it stays in their count.
5. **Do the office's references all have one format?** We take `HA-1-2` and `HA-12` for the same file, and refuse whichever comes second, so that leaving out a separator can't get a file dealt afresh. If real references can differ in just that way, the second can't be registered as it's written. One format with a fixed number of parts never clashes. Knowing the format would also let us refuse `12 Mill Lane`, or `HA-50 HA-51` on one line, each of which is now taken for a reference. And a clerk couldn't then get a file dealt afresh by adding a letter.
6. **May an officer make themselves next?** Stepping aside lowers their count at once, as the brief says. So one who expects a friend's application can step aside from other files just before it's registered, and be dealt it. The supervisor sees each reason and how often they've stepped aside, but nothing stops it. The alternative is to make up the difference a round later.
7. **Can someone who was retired come back?** Only under a new address and a name that differs, and the app then takes them for a newcomer. They start from 0, and can be dealt a file that they stepped aside from before, so they'd have to step aside again. For a long absence, mark them away instead. Should a supervisor be able to link the two accounts?
8. **Will tens of thousands of files ever wait at once,** as when a backlog is registered before anyone is available? They're all dealt in one change, which has a size limit. 60,000 were dealt among 20 officers, but with 25 the change was refused, and so nobody could be made available. More officers lower the limit. Make the officers available before registering a backlog. The alternative is to deal it in parts, with files waiting meanwhile.

## Rules that always hold
Each person has one role, and no role includes another.

| Who | May | May see |
|-|-|-|
| Clerk | Register files | Each reference, and whether it's waiting, with an officer or finished |
| Officer | Finish a file of their own, or step aside from it | Their own files, count, availability and reasons |
| Supervisor | Mark officers away or available, retire them, and manage accounts | Everything, including why each file went where it did |
| Anyone else | Nothing. People join by invitation | Nothing |

- Nobody can choose a file's officer. It goes to the available officer who has been dealt the fewest, and a tie goes to whoever is earlier in the fixed order.
- Nobody with a place in the turn has another role, and nobody is available who can't sign in.
- No two officers share a place in the fixed order, and nobody's place ever changes.
- A file never returns to someone who stepped aside from it, as long as they keep their account (question 7).
- Nobody steps aside, is marked away or is retired without a reason, and only they and the supervisors can read it.
- Stepping aside takes that file off the officer's count. Finishing it leaves the count as it was.
- Nobody can take a file from an officer, except by retiring them for good.
- A finished file stays finished.
- No file is registered twice, and none is lost or renamed.
- No file waits while someone could take it.
- Whatever happens to a file or to someone's availability is recorded as it happened, and the record is never changed. Nor is anyone's name, since the record shows it.
- Nobody is given a name that another account has, even a disabled one. Case, spacing and punctuation don't make it another name.

## Other rules
- The fixed order is the order in which people were made officers.
- A new officer starts as away, and can't be made available until they've accepted their invitation.
- Inviting an address again sends a new link, and is refused under another name. To correct a name before it's accepted, withdraw the invitation and invite them afresh.
- An invitation under someone else's name is refused, so a namesake needs an initial or the like. A supervisor who is added by the settings gets a number instead, as in `Sara Lindqvist (2)`.
- A reason has up to 500 characters, and a name up to 100. Each needs a letter or a digit, in any script.
- A file that nobody can take waits. Waiting files are dealt as soon as someone can take them, oldest first. Officers who come back together share them.
- An officer who is away keeps their open files, and can still finish them or step aside.
- Disabling an officer's account marks them away, and enabling it doesn't bring them back. Withdrawing their invitation retires them.
- Supervisors can demote or disable each other, but nobody can change their own account's role.
- Retiring an officer is for good. Their open files come off their count and are dealt again. An officer has to be retired before they're given another role.
- A reference has up to 30 characters: letters from A to Z, digits, spaces and `- / . _`, with at least one digit.
- References are the same file if they differ only in case, in leading zeros, in which separators they use, or in that one leaves some out. So `HA-2027/0012`, `ha 2027 12` and `HA20270012` are one file, and so are `H-A-12` and `HA-12`. Moving a separator between digits makes another, as with `2027/1-12` and `2027/11-2`.
- Up to 100 references can be registered together. They're dealt in order of reference, whichever line each is on, with letters in alphabetical order and numbers by value. If one is refused, none is registered.
