# Files Dealt in Turn

This web app deals a housing office's application files to its officers in turn, so that nobody can choose who handles which. A **clerk** registers each file by its reference number. The **officer** who is dealt it either finishes it or, if they know the applicant, steps aside with a reason and is later dealt another in its place. A **supervisor** says who is available, hands over the files of anyone who has been away for a week, and reopens finished files. They can look at any file to see why it went where it did, and print that without anyone's reasons.

Each file goes to the available officer with the lowest *total*, and a tie goes to the one with the earliest *place* in a fixed order. An officer's total is their *count*, which is their open and finished files, plus their *credit* for time away. The *mark* is the highest total that any officer has ever had, and someone who comes back is credited as much as it rose while they were away. [NOTES.md](NOTES.md) has the rules in full.

## Dealing a first file
You need Stet, and Node 22.15 or later. This starts an empty office, which is saved in the folder data/.

    ADMIN_NAME="Sara Lindqvist" ADMIN_EMAIL=sara@example.com ADMIN_PASSWORD=a-long-password stet run

1. Open http://127.0.0.1:8080, and sign in as the supervisor with that address and password.
2. Under **People**, invite Zoe (zoe@example.com) and then Ann (ann@example.com) as officers, and Cleo (cleo@example.com) as a clerk. No mail is sent, but `stet run` prints a link for each.
3. In a private window, open each of the three links and set a password, such as `a-long-password`.
4. As Sara, go to **The turn** and press **Make available** beside Zoe. Tick Ann too, and confirm.
5. In the private window, press **Sign in with it** and sign in as Cleo. Type `HA-1`, and press **Register** and then **Register and deal**.
6. As Sara, go to **Files** and open HA-1. Its page gives this explanation, with a table of how each officer stood.

       Registered by Cleo
       Dealt to Zoe
       Zoe tied with Ann for the lowest total, 0, and is earlier in the fixed order.

Zoe can now sign in to finish the file or step aside from it.

To check the program, run `stet prove --thorough` and then `stet test --thorough --scripts`, which needs Chromium and Python 3.

## What's proved
### Of every change
These hold for any change that a user can make, including one that's added later (src/rules.stet, src/steps.stet and src/fairness.stet).

**The turn.** A file only joins an officer's count by being dealt. It goes to the available officer with the lowest total who hasn't stepped aside from it, and a tie goes to the earliest place. No two officers share a place, and nobody's place changes. Only a supervisor changes who is available. No file is left waiting while someone could take it, or open with someone who has retired.

**Counts and credits.** An officer's count is exactly their open and finished files. Their credit changes in just two ways. Making them available adds what the mark has risen by since they were marked away, or the whole mark the first time, and handing over a file of theirs adds one. So they come back exactly as far behind the mark as they left, plus one for each file that they stepped aside from meanwhile. The mark only moves when a deal takes someone's total past it. Nobody is ever ahead of it, and neither it nor a credit ever falls.

**Files.** Only a clerk adds a file, and no file is lost or renamed. An open file stays with its officer until they finish it, step aside or are retired, or a supervisor takes it once they've been away for seven full days without a break, by the server's clock. Only a file's own officer can step aside from it, which always saves a reason, and the file never returns to them.

**Reopening.** Only a supervisor reopens a finished file, which always saves a reason. The file goes back to the officer who finished it, or if they've retired, it's dealt again or waits. No file is reopened for an officer who is away, and nothing else adds to their open files.

**The record.** Whatever happens to a file, or to an officer's availability or credit, is recorded truly: which account did it, when, who got the file, how every officer stood, how much was credited, and how many open files a handover found. Other changes to accounts aren't recorded. Each reason belongs to the officer that it's about, who for a reopening is the one who had finished the file. No entry, reason or name is ever changed or removed, and no new name has an unseen character that sets the direction of text.

### Of each action
These are about the function behind each action.

**Registering and dealing.** A reference passes the check for registering exactly when it's new and a clerk brings it. A file is dealt whenever someone is available who hasn't stepped aside from it (src/casework.stet and src/dealing.stet).

**Stepping aside and finishing.** An officer can step aside from any open file of theirs, which lowers their count by one. They can finish one exactly when it passes the check for a missed reopening, and that changes nobody's count. Given a file's steps, that check refuses exactly the screens that are older than its latest reopening (src/casework.stet and src/freshness.stet).

**Reopening and handing over.** A supervisor can reopen any finished file whose officer isn't away, and no other. That changes only that file, and moves no count, credit or mark unless its officer has retired. They can hand over an officer's files exactly when the officer has been away for seven full days and has an open file. That takes all of their open files, and changes no other file. If either is refused, nothing changes (src/reopening.stet and src/handover.stet).

### Of who sees what
These are about the functions that fetch data for the screens (src/access.stet).

Only one function can open a saved reason, and it answers only a supervisor or the officer that the reason belongs to. An officer is given their own count, all of their open files and no others, and only past files that were theirs. Someone who tries to finish or step aside from a file is refused as if it didn't exist, unless it's in their count or they've stepped aside from it. The clerk's row for a file says whether it's waiting, with an officer or finished, and nothing of who has it or who has stepped aside.

### Gaps in the proofs
- They're about accounts, so they can't tell if one person has two, or if two names look alike. Nor do they stop someone from steering a file by picking their moment (see "Limits").
- They take Stet's store on trust, and say nothing of a call that panics, which saves nothing.
- "Only a supervisor" is proved by comparing the office before and after a change, so it misses one that undoes itself, such as by reopening a file and finishing it again.
- They assume that the data was sound to begin with, which is proved only of a new office. In data from an earlier release, a start checks just the counts and the places. Giving that data its first mark is checked and tested, but not proved.
- A change that an action's function accepts must still pass the checks in the next section, and the size limit under "Limits". So it's only tested that the action then goes through.
- Nothing about the page is proved, and nor is what a screen is sent once its data has been fetched.

## What's checked on every change
These aren't proved, but a change that breaks one saves nothing.
- When one change deals several files, they go in turn from the oldest to the youngest.
- A change that takes one open file from an officer, without their stepping aside, takes all of their open ones.
- Only a supervisor's change records a reopening, even if it goes on to finish the file again.
- No new file is another spelling of an earlier one.
- Nobody with a place in the turn has another role, and nobody is available whose account is disabled or only invited.
- Only a supervisor gives someone else their name, and nobody is given one that another account has. One that only looks the same isn't noticed.
- Opening data from before credits happens once, sets the mark to the highest count, and changes no count, credit, file or entry.

The rules that are proved of every change are checked too. src/audit.stet and src/replay.stet work out the turn and the record again, with code of their own.

## What's only tested
**Secrets.** Scenes are played twice with different secrets, and the replies are compared. That tests that the clerk isn't told who has a file, and that an officer isn't told another's files, figures or reasons, or the mark. The turn is predictable, though, so either can often work out who is next. Chromium shows every file of two random days with its print styles, to test that a printout has no reason on it, and keeps its steps and figures.

**Actions.** It's only tested that marking an officer away, making them available or retiring them takes effect, and that a whole batch is saved in order of reference. So is refusing Finish from a tablet that missed a reopening, whatever else happened to the file meanwhile, since that rests on reading the file's steps from the record, and on the page saying truly what it showed.

**Words and screens.** The tests cover which spellings of a reference count as the same, and that inviting again sends a new link under any spelling of the same name. They compare the direction characters with Unicode's whole list. They show that a reason has a letter or a digit, and is saved and read back as it was typed. They also read how the record is put into words, the figures and lists on each screen, and the example above.

**Older data.** Three scripts open data that earlier releases saved. One tests that an absence from before credits is dated from the record, and earns credit only from the opening. Another reopens a file that was finished before there was reopening, and the third opens data with a reopening and a name that would now be refused.

**The whole office.** Random days are compared with a plain model, with newcomers, disabled accounts, credits, handovers, reopenings and every file's explanation. Other scenes have lost replies, crashes, and people acting at once. A script deals 20,000 files among 20 officers through the built server, which took about 70 MB of memory when it was measured by hand.

## Limits
The office has chosen to live with these, and wants to go on being told of them. Nobody can name a file's officer, but the first four are ways to steer a file.
- **A clerk can usually work out who is next,** from the fixed order and the number of files registered, and hold a file back until that's a friend. With five officers, a few absences and some stepping aside, that guess was right for 342 files of 400, before there were credits.
- **An officer can make themselves next,** by stepping aside from other files just before a friend's is registered. The supervisor sees each reason and how often they've stepped aside, but nothing stops it.
- **A supervisor who marks everyone else away** sends the next file, a waiting one or those of a handover to whoever is left. That's recorded for good, with a reason. But only supervisors read the record, an officer isn't shown the absence once they're back, and disabling an account gives a stock reason. A supervisor could also invite a second address of their own as a clerk. Other supervisors would see it under People, but the record doesn't say who invited a clerk or a supervisor, or who changed a role.
- **A supervisor picks the moment to reopen a retired officer's file,** and can see who would then be dealt it.
- **A mistyped reference can't be corrected or withdrawn,** since either would be a way to swap files or try again. The clerk confirms each reference first. If one still slips through, its officer finishes it and it stays in their count.
- **References have no fixed format.** `HA-1-2` and `HA-12` are taken for the same file, so whichever comes second is refused. `12 Mill Lane`, or `HA-50 HA-51` on one line, is taken for a reference, and a clerk could get a file dealt afresh by adding a letter.
- **Someone who was retired can only come back as a newcomer,** under a new address and a name that differs. They can then be dealt a file that they stepped aside from before, and would have to step aside again. For a long absence, mark them away and hand over their files instead.
- **An officer's own credit hints at the mark.** It tells them how much the mark rose while they were away, and a newcomer's is the mark itself.
- **Time away lightens an officer's load for good,** since the files that they missed aren't made up.
- **Waiting files are all dealt in one change, which has a size limit.** 60,000 were dealt among 20 officers, but with 25 the change was refused, and so nobody could be made available. More officers lower the limit. A handover has the same one: 20,000 files were handed over among 20 officers in under a second. Make the officers available before registering a backlog.
- **A file can't be reopened while the officer who finished it is away,** so it waits until they're back or retired. One that was reopened before the absence is handed over like any other.
- **Whoever is next dealt a reopened file isn't told of the reopening,** and the officer who finished it may never see the reason.
- **An officer who left far behind the mark still makes that up,** and a moment away can earn a round's credit.
- **Look-alike names count as different,** such as `CIeo` and `Cleo`, and so do Turkish ones in another case, such as `Işık` and `IŞIK`.
- **Inviting someone again can change their role,** and a disabled supervisor's invitations still work.
- **Respelling a reference can reorder a batch,** and setting the server's clock back can reorder a desk.
- **An outdated screen may show the wrong credit due.** The right one is given.

## Finding your way
| Where | What |
|-|-|
| src/turn.stet | Whose turn it is. Start here |
| src/state.stet | The saved data. The files in the next four rows are its parts |
| src/dealing, casework, reopening, joining, availability, handover, retiring, record and opening.stet | How the data changes |
| src/access.stet | Who may see it |
| src/rules.stet, src/rules/, src/audit.stet and src/replay.stet | The rules that every change has to pass |
| src/steps, fairness and counts.stet | What's proved of every change |
| src/intake, desk, officers, files, history and people.stet | What the screens call |
| src/freshness.stet | Whether a screen has missed a reopening |
| site/src/ | The screens, starting from app.stet |
| share/ | Roles, statuses, reference numbers and the checks on names and reasons, which both sides may use |
| test/ | Scripts that run the built server. The other tests are in the .tests files beside the code |

The page uses Stet's look, data tables, dialogs, toasts, tabs and tooltips. It leaves out sortable, since nobody may reorder the officers, and MultiSelect, since "Who is back?" should show everyone who is away without any typing. No row has enough buttons for a menu, and no screen has enough commands for shortcuts.

## Putting it online
Stet's pages are experimental, and `stet doc KNOWN.pages` lists their known bugs.

For a hosting service, run `stet release --verify --target x86_64-linux-gnu` and then `stet deploy docker`, which adds a Dockerfile and out/backup. Ship everything in out/, and give it these settings. `stet doc DEPLOY BACKUPS` has the rest.
- HOST=0.0.0.0 serves other machines, and PORT is 8080 by default. HOSTS lists the names that people call it by, separated by commas, such as files.example.com. The server refuses any other, apart from an address or a local name such as localhost.
- STET_BEHIND_PROXY=https says that a proxy in front of it handles TLS. With no proxy, as on a local network, set it to `none`. Passwords and cookies then travel unencrypted.
- DATA is the folder that it saves in, which has to be on a disk that lasts. After the first start, set DATA_THERE=1, so that it won't start empty if that disk is missing. Back it up with `out/backup --from FOLDER --to NEW_FOLDER`, and never with cp.
- ADMIN_EMAIL and ADMIN_PASSWORD add a supervisor, who is called ADMIN_NAME. Use an address that's theirs, since its mail can reset the password. If no supervisor can sign in, a new address adds another.
- SMTP is the mail relay's HOST:PORT, and SMTP_LOGIN is user:password@HOST if it needs a login. MAIL_FROM is the sender's address, and SITE_URL is where a mail's links lead. Nobody can be invited without these. To print the mail instead, on your own machine, set just SMTP=log.

## Upgrading
- **Back up the data first.** Once a release that has credits has started on it, an earlier release refuses it. A release from before reopening likewise refuses data in which a file has been reopened. NOTES.md says how data from before credits is opened.
- **Have everyone reload their tabs.** One that was left open on an earlier release may be unable to finish a reopened file, and may still print a file's reasons.
- **Look under People for two names that read the same.** One that was saved with unseen direction characters stays as it is.
