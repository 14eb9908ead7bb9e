# Notes

## Open questions
None.

The office has accepted the limits that README.md lists under "Limits", and wants to go on being told of them.

## Rules that always hold
Each person has one role, and no role includes another.

| Who | May | May see |
|-|-|-|
| Clerk | Register files | Each reference, and whether it's waiting, with an officer or finished |
| Officer | Finish a file of their own, or step aside from it | Their own files, count, credit, availability and reasons, and why a file that they finished was reopened, while it's back with them, but not the mark |
| Supervisor | Mark officers away or available, hand over their files in a long absence, retire them, reopen finished files, and manage accounts | Everything, including why each file went where it did |
| Anyone else | Nothing. People join by invitation | Nothing |

An officer's *count* is their open and finished files, and their *total* is their count plus their *credit*. The *mark* is the highest total that any officer has ever had.

- Nobody can name a file's officer. It goes to the available officer with the lowest total who hasn't stepped aside from it, and a tie goes to whoever is earlier in the fixed order.
- The mark and each credit start at 0, and never fall.
- An officer comes back exactly as far behind the mark as they left, plus one for each file that they stepped aside from while away. So every stepping aside is still made up, and so is however far behind the mark they were when they left.
- Nobody can set a credit, leave an open file out of a handover, or name who gets one.
- Nobody with a place in the turn has another role, and nobody is available who can't sign in.
- No two officers share a place in the fixed order, and nobody's place ever changes.
- A file never returns to someone who stepped aside from it, as long as they keep their account.
- Nobody steps aside, is marked away, has their files handed over or is retired without a reason, and only they and the supervisors can read it.
- Stepping aside takes that file off the officer's count. Finishing it leaves the count as it was, and so does getting it back when it's reopened.
- A file leaves its officer only when they step aside, have been retired, or are away and have been for seven full days (168 hours) without a break.
- No file is open with someone who has retired.
- A finished file stays finished until a supervisor reopens it, which needs a reason. Nobody but the supervisors and the officer who had finished it is ever shown that.
- No file is reopened for an officer who is away.
- No Finish closes a reopening that its screen hadn't shown. It's refused if the file has been reopened since that screen was drawn, even for another officer.
- No typed reason is on a file's printed explanation.
- No file is registered twice, and none is lost or renamed.
- No file waits while someone could take it.
- Whatever happens to a file, or to someone's availability or credit, is recorded as it happened, and the record is never changed. Nor is anyone's name, since the record shows it.
- Nobody is given a name that another account has, even a disabled one. Case, spacing and punctuation don't make it another name, apart from the case of the Turkish `ı` and `İ`.
- Nobody is given a name with an unseen character that sets the direction of text. One that was saved earlier stays as it is.

## Other rules
- The fixed order is the order in which people were made officers.
- A new officer starts as away, and can't be made available until they've accepted their invitation.
- Inviting an address again sends a new link, gives the role that's chosen, and is refused under another name. If the name differs only in case, spacing or punctuation, the saved name and the place stay as they were. To correct a name before it's accepted, withdraw the invitation and invite them afresh.
- An invitation under someone else's name is refused, so a namesake needs an initial or the like. A supervisor who is added by the settings gets a number instead, as in `Sara Lindqvist (2)`.
- The characters that set a direction are the twelve that Unicode calls Bidi_Control, and the refusal says to type the name afresh. If ADMIN_NAME has one, that supervisor isn't added, and the server's log says why.
- A reason has up to 500 characters, and a name up to 100. Each needs a letter or a digit, in any script.
- A file that nobody can take waits. Waiting files are dealt as soon as someone can take them, oldest first. Officers who come back together share them.
- An officer who is made available is credited as much as the mark has risen since they were marked away, or the whole mark if it's their first time. Everyone who comes back together is credited before any waiting file is dealt. The supervisor is shown each credit before confirming, but the one that's given is worked out when it's saved.
- An officer who is away keeps their open files until they're handed over, and can still finish them or step aside.
- A handover takes all of an officer's open files. Each comes off their count and adds one to their credit, and they're then dealt again, oldest first. The supervisor sees from when it's allowed, and how many files it will move.
- After a handover the officer is still away, and keeps their place and their finished files. They haven't stepped aside, so a file may reach them again in turn, and is then listed among their past files each time that it leaves them.
- A handover is refused for an officer who is available, retired, not yet away for seven full days, or without open files.
- A reopened file is open again with the officer who finished it, and uses no turn. It's then like any other open file, so a later absence can see it handed over.
- While that officer is away, however briefly, the file's page offers no Reopen, and says that it can be reopened once they're back or retired.
- If that officer has retired, the reopened file is at once taken back from them and dealt in turn, or waits.
- A file can be finished and reopened any number of times, with no time limit. Reopening is refused for a file that's open, waiting or unknown.
- An officer's open files are in order of when they were dealt or reopened, by the server's clock. A reopened one says when and why, until it's finished or leaves them. Whoever is dealt it after that sees an ordinary file.
- An officer whose Finish missed a reopening is told so, and shown the file as it now stands. Stepping aside goes through from any screen.
- An officer's past files list a file each time that they finished it.
- A file's printout says that reasons are left out, stock ones too. It keeps every step, who was away and who marked them so, who stepped aside, and the figures. The record and an officer's own screens print with their reasons.
- Disabling an officer's account marks them away, and enabling it doesn't bring them back. If they're already away, it's still the same absence. Withdrawing their invitation retires them.
- Supervisors can demote or disable each other, but nobody can change their own account's role.
- Retiring an officer is for good. Their open files come off their count and are dealt again. An officer has to be retired before they're given another role.
- A reference has up to 30 characters: letters from A to Z, digits, spaces and `- / . _`, with at least one digit.
- References are the same file if they differ only in case, in leading zeros, in which separators they use, or in that one leaves some out. So `HA-2027/0012`, `ha 2027 12` and `HA20270012` are one file, and so are `H-A-12` and `HA-12`. Moving a separator between digits makes another, as with `2027/1-12` and `2027/11-2`.
- Up to 100 references can be registered together. They're dealt in order of reference as it's spelled, whichever line each is on, with letters in alphabetical order and numbers by value. If one is refused, none is registered.
- Data that was saved before there were credits opens with every credit at 0, and the mark at the highest count, which may be a retired officer's. An absence that's under way earns credit only from then on, but its seven days run from when it began.
