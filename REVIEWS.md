# Reviews

## 2027-01-09, of ced94ca, after reopening was added
Two bugs, neither in the dealing. The examples begin with the supervisor Sara Lindqvist, the clerk Cleo, and the officers Zoe, Ann and Bo in that order, all available.

### Bugs, worst first
1. **A supervisor can make an account that the record shows under someone else's name.**
   - *Input.* Under People, invite x@example.com as a supervisor, pasting `\u{202e}tsivqdniL araS\u{202c}` as the name. That's "Sara Lindqvist" backward, between two unseen characters that make a browser draw it from right to left. Accept, sign in with it, reopen a finished HA-1, and mark Ann away.
   - *Right answer.* The invitation is refused, or the name is shown so that a reader can tell it from Sara's. NOTES.md says that nobody is given a name that another account has, and the ticket that the record says who reopened a file. The record is the only check on a supervisor who steers files, and it shows only names.
   - *What it did.* It accepted the name. In Chromium the record reads "Reopened by Sara Lindqvist" and "Sara Lindqvist marked Ann away", and looks just like Sara's own entries. People lists two of that name, but nothing says which of them acted. A second "Cleo" can be invited in the same way.
2. **Finish, pressed on a screen from before a reopening, closes the reopened file with no warning.** This needs a second device and a screen that's behind, so it should be rare.
   - *Input.* Register HA-1. Zoe has her desk open on a tablet, which loses its network. She finishes HA-1 on another device, and Sara reopens it with "New payslips". On the tablet, which still shows HA-1 as first dealt, Zoe presses Finish and confirms. The network comes back two seconds later.
   - *Right answer.* It's refused, and she's shown that HA-1 was reopened. The ticket says that the officer finds it among their open files, with when and why. Without the reopening, the same press is refused with "You've already finished HA-1."
   - *What it did.* It said "HA-1 is finished", and the record has finished, reopened and finished. None of Zoe's screens ever shows the reopening or its reason, so Sara takes the payslips for dealt with when nobody has looked at them.

### For the owner to decide
These follow the rules as they're written, or are gaps that README.md or NOTES.md names. Each was tried.
- **Reopening lets a supervisor pick both a file and its officer** (question 2 in NOTES.md). Zoe had finished HA-1 and HA-4, and had been away for a week with nothing open. Reopening HA-4 and handing over moved just that file and added 1 to her credit. It went to Bo or to Ann, whichever the turn showed as next at that moment. A retired officer's file could be timed in the same way. NOTES.md still says that nobody can choose a credit, which files are handed over, or who gets them.
- **A reason for reopening may reach no officer at all.** If the finisher has retired, or the file is handed over before they look, the next officer sees an ordinary new file, and nothing tells them that it was finished once. The finisher can't read the reason either, though the dialog says that they can. That's so even when the file is dealt back to them.
- **Names that only look alike are accepted,** such as `CIeo` with a capital i, `Сleo` with a Cyrillic С, and `Ｚoe`. They can mislead a reader of the record as bug 1 does.
- **A moment away earns a whole round's credit.** Bo was marked away only while someone else was next, and so never missed his turn. He was dealt 1 of 20 files. The office has accepted that time away lightens the load, but may not have had this in mind.
- **The limits that the office has accepted are still there.**
  - Stepping aside made Ann next, and marking the others away sent a file to Zoe.
  - `HA-12A`, `HA-50 HA-51` and `12 Mill Lane` were each dealt as a new file. After `HA-12/1`, the real `HA-121` was refused, along with the rest of its batch.
  - With 60,000 files waiting and 25 officers, not even one could be made available, and the refusal speaks only of `max_change_bytes`.

### Tried, with nothing wrong
- **On the built server:** 2,500 random steps against a model written from NOTES.md, with reopenings, absences and retirements, but no handovers. Twelve callers reopening and finishing at once through a kill, after which all 234 confirmed reopenings were saved once each. Two supervisors demoting each other. A stranger, a clerk and an officer calling what isn't theirs. Odd references, reasons, addresses, page numbers and cursors. Dealing 15,000 waiting files among 100 officers took under a second.
- **In scenes, with pictures from Chromium:** lost, late and repeated requests to finish and reopen, a restart during a reopening, handovers of reopened files, dialogs left open during someone else's change, an account disabled while typing, Back after signing out, an expired invitation, and a batch of 100 on a phone.
