# Reviews

## 2027-01-09, of ced94ca, after reopening was added
Two bugs, neither in the dealing. The examples begin with the supervisor Sara Lindqvist, the clerk Cleo, and the officers Zoe, Ann and Bo in that order, all available.

### Bugs, worst first
1. **A supervisor can make an account that the record shows under someone else's name.**
   - *Input.* Under People, invite x@example.com as a supervisor, pasting `\u{202e}tsivqdniL araS\u{202c}` as the name. That's "Sara Lindqvist" backward, between two unseen characters that make a browser draw it from right to left. Accept, sign in with it, reopen a finished HA-1, and mark Ann away.
   - *Right answer.* The invitation is refused, or the name is shown so that a reader can tell it from Sara's. NOTES.md says that nobody is given a name that another account has, and the ticket that the record says who reopened a file. The record is the only check on a supervisor who steers files, and it shows only names.
   - *What it did.* It accepted the name. In Chromium the record reads "Reopened by Sara Lindqvist" and "Sara Lindqvist marked Ann away", and looks just like Sara's own entries. People lists two of that name, but nothing says which of them acted. A second "Cleo" can be invited in the same way.
2. **Finish, pressed on a screen from before a reopening, closes the reopened file with no warning.** This needs a second device and a screen that's behind, so it should be rare.
   - *Input.* Register HA-1. Zoe has her desk open on a tablet, which loses its network. She finishes HA-1 on another device, and Sara reopens it with "New payslips". On the tablet, which still shows HA-1 as first dealt, Zoe presses Finish and confirms. The network comes back two seconds later.
   - *Right answer.* It's refused, and she's shown that HA-1 was reopened. The ticket says that the officer finds it among their open files, with when and why. Without the reopening, the same press is refused with "You've already finished HA-1."
   - *What it did.* It said "HA-1 is finished", and the record has finished, reopened and finished. None of Zoe's screens ever shows the reopening or its reason, so Sara takes the payslips for dealt with when nobody has looked at them.

### For the owner to decide
These follow the rules as they're written, or are gaps that README.md or NOTES.md names. Each was tried.
- **Reopening lets a supervisor pick both a file and its officer** (question 2 in NOTES.md). Zoe had finished HA-1 and HA-4, and had been away for a week with nothing open. Reopening HA-4 and handing over moved just that file and added 1 to her credit. It went to Bo or to Ann, whichever the turn showed as next at that moment. A retired officer's file could be timed in the same way. NOTES.md still says that nobody can choose a credit, which files are handed over, or who gets them.
- **A reason for reopening may reach no officer at all.** If the finisher has retired, or the file is handed over before they look, the next officer sees an ordinary new file, and nothing tells them that it was finished once. The finisher can't read the reason either, though the dialog says that they can. That's so even when the file is dealt back to them.
- **Names that only look alike are accepted,** such as `CIeo` with a capital i, `Сleo` with a Cyrillic С, and `Ｚoe`. They can mislead a reader of the record as bug 1 does.
- **A moment away earns a whole round's credit.** Bo was marked away only while someone else was next, and so never missed his turn. He was dealt 1 of 20 files. The office has accepted that time away lightens the load, but may not have had this in mind.
- **The limits that the office has accepted are still there.**
  - Stepping aside made Ann next, and marking the others away sent a file to Zoe.
  - `HA-12A`, `HA-50 HA-51` and `12 Mill Lane` were each dealt as a new file. After `HA-12/1`, the real `HA-121` was refused, along with the rest of its batch.
  - With 60,000 files waiting and 25 officers, not even one could be made available, and the refusal speaks only of `max_change_bytes`.

### Tried, with nothing wrong
- **On the built server:** 2,500 random steps against a model written from NOTES.md, with reopenings, absences and retirements, but no handovers. Twelve callers reopening and finishing at once through a kill, after which all 234 confirmed reopenings were saved once each. Two supervisors demoting each other. A stranger, a clerk and an officer calling what isn't theirs. Odd references, reasons, addresses, page numbers and cursors. Dealing 15,000 waiting files among 100 officers took under a second.
- **In scenes, with pictures from Chromium:** lost, late and repeated requests to finish and reopen, a restart during a reopening, handovers of reopened files, dialogs left open during someone else's change, an account disabled while typing, Back after signing out, an expired invitation, and a batch of 100 on a phone.

## 2027-01-09, of 8f8e406, looking where the first review didn't
Three small bugs, none of which loses data or deals a file out of turn. The first point for the owner matters more than any of them. The code hasn't changed, so the two bugs above are still open. The examples begin with the same office.

### Bugs, worst first
1. **An invitation can't be sent again if the name differs by a space or a capital.**
   - *Input.* Under People, invite di@example.com as the officer `Di Berg `, with the trailing space that a phone's keyboard adds. Invite Eva as an officer. To send Di a new link, invite her address again as `Di Berg`, which is how People shows her.
   - *Right answer.* A new link is sent. NOTES.md refuses a second invitation only under another name, and says that case, spacing and punctuation don't make it another.
   - *What it did.* It refused with "That address was invited as Di Berg . To change the name, withdraw that invitation first." Doing as it says moved Di behind Eva in the fixed order for good, and left "Sara Lindqvist retired Di Berg" in the record. `di berg` and `Di-Berg` are refused for `Di Berg` too.
2. **Two accounts can have one Turkish name, in different case.**
   - *Input.* Invite one address as `Işık` and another as `IŞIK`. Or use `İpek` and `ipek`.
   - *Right answer.* The second is refused, as it is for `Ann Berg` and `ann berg`. NOTES.md says that case doesn't make it another name, and the record shows only names.
   - *What it did.* It accepted all four.
3. **An officer's open files get out of order when the server's clock is set back.**
   - *Input.* In a scene, register HA-1 to HA-3 and mark Zoe away. Move the clock an hour forward and register HA-4 and HA-5. Put it right, and register HA-6 and HA-7.
   - *Right answer.* Ann's desk lists HA-2, HA-4 and HA-6. NOTES.md says that they're in the order in which they were dealt.
   - *What it did.* It listed HA-2, HA-6 and HA-4.

### For the owner to decide
Each was tried.
- **An officer can still have to catch up on a whole absence.** Time away earns no credit while the mark stands above everyone who is being dealt files, as it can after much stepping aside. That follows the office's formula, but NOTES.md says that "nobody catches up on an absence", and the Mark away dialog promises the same.
  - Register HA-1 to HA-9. Ann and Bo step aside from each that they get, so Zoe has all nine. She finishes them and is retired, which leaves Ann and Bo level at 0, and the mark at 9.
  - Mark Ann away, register HA-10 to HA-18, and make her available. She was credited nothing, and was dealt the next ten files in a row.
- **A printed explanation has other officers' private reasons on it.** With Bo away for "In hospital for chemotherapy", the print view of a file that went to Ann shows those words. Only a supervisor can print it, but nothing warns one who means to put it in the paper file or show it to an applicant.
- **Sending an invitation again can change its role, with no question.** The form starts at Officer, so filling in just the name and address of the invited clerk Eve gave her a place in the turn. Inviting her as a clerk was then refused with "Retire them from it first."
- **A supervisor's invitations outlast their own account.** Sam invited Pat as a supervisor, and Sara disabled Sam. Pat then accepted and disabled Sara, and the record showed none of it. README.md says that the record leaves out such changes, but not that whoever removes a supervisor should also look for their invitations.
- **A clerk can reorder a batch by spelling.** `HA-1`, `HA-2` and `HA-3` sent HA-3 to Bo. With the last typed as `H A-3`, which counts as the same file, it went to Zoe. Timing already gives a clerk as much.
- **The credit that's confirmed may not be the one that's given.** "Who is back?" said "No credit due" on a screen that had lost its network while 23 files were dealt. Confirming it credited Zoe 10 once the network was back, which is the right amount, with no second question.

### Tried, with nothing wrong
- **Releasing and saved data:** `stet release`, whose `--verify` couldn't run here. Data from the very first release, with namesakes, unseen reasons, two spellings of a reference and a retired officer. Going back to two earlier releases, and two servers on one folder, which were all refused. Each data file cut short, altered, emptied or removed, after which the server either had all 1,000 files or wouldn't start. In scenes, a full or failing disk during a batch, and a power cut after a handover.
- **Settings and mail:** missing and malformed settings, and a new, disabled or already used ADMIN_EMAIL. A relay that defers or refuses, with a kill while mail waited. That mail went five minutes after the restart, each link worked once, and a withdrawn invitation wasn't sent.
- **Size:** 300,000 files among 40 officers took 1.6 GB and 4 s to restart. No list, sort or search took over 0.2 s, and retiring an officer with 7,500 open files took 0.4 s.
- **In Chromium, against the built server:** a tab left open through an upgrade, demotion with the record open, and someone else signing in over a half-typed reason. Typing during a slow save, holding Enter or double-clicking on Finish, filters and paging, and the print view with 33 officers. A name of 48 characters makes the page scroll sideways on a tablet.
- **Handovers, in scenes:** the button appearing on time, a finish, a reopening and a stepping aside while its dialog was open, lost and repeated requests, and an absence that began again meanwhile.
- **Not tried:** `stet deploy docker` and `out/backup`, since this toolchain lacks the part that writes them.
