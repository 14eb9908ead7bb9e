# Files Dealt in Turn

A housing office's case dealer. The **clerk** registers applications by reference number, and each goes to the available **officer** who has been dealt the fewest. An officer finishes it, or steps aside with a reason and is dealt another in its place. The **supervisor** says who is available, and can open any file to see why it went where it did.

[NOTES.md](NOTES.md) has the rules, and the questions that the office should settle.

## Starting it
It needs Stet, and Node 22.15 or later.

    ADMIN_NAME="Sara Lindqvist" ADMIN_EMAIL=sara@example.com ADMIN_PASSWORD=a-long-password stet run

1. Open http://127.0.0.1:8080 and sign in as that supervisor.
2. Under People, invite a clerk and some officers. `stet run` prints each invitation's link, which you can open in a private window.
3. Under The turn, make the officers available. The clerk can then register files.

To check it, run `stet prove --thorough` and `stet test --thorough --scripts`, which needs Chromium and Python 3.

## What's proved
These take the store's own code on trust.

**Of every mutation,** including any that's added later (src/rules.stet):
- An officer's count is exactly their open and finished files.
- A file is only dealt to an officer who is available.
- A file stays with its officer until they finish it, step aside or are retired. A finished file stays finished.
- Only a file's own officer can step aside from it, and nobody is dropped from the list of those who have.
- Only a clerk adds a file, and no file is lost or renamed.
- Only a supervisor changes who is available, and nobody's place in the fixed order changes. No two officers share a place.
- No entry or reason in the record is ever changed or removed, and nor is anyone's name.
- A reason's owner is the officer who stepped aside, was marked away or was retired.

**Of the functions that do the work:**
- The dealer gives a file out whenever someone is available who hasn't stepped aside from it. Of those, it picks the one with the lowest count, and then the earliest place (src/dealing.stet).
- An officer can finish or step aside from any open file of theirs. Stepping aside lowers their count by one and puts them on that file's list. Finishing changes nobody's count (src/casework.stet).
- A registration is allowed exactly when a clerk brings a new key. Turning different spellings into the same key is only tested.
- One function alone can read a saved reason, and it only does so for the reason's owner or a supervisor (src/access.stet).

## What's checked on every change
These aren't proved of every mutation, but a change that breaks one saves nothing.
- Each file that was dealt went to whoever's turn it was, oldest first. src/audit.stet works that out again with code of its own.
- No file is held by someone who stepped aside from it.
- No file waits while someone could take it, or stays open with someone who has retired.
- Each change to a file or to someone's availability adds to the record, with a reason where one is needed.
- The new entries are true, and are all that happened. src/replay.stet plays them over the office as it was.

## What's only tested
- That the clerk can't tell who has a file, and that an officer sees only their own. Scenes are played twice with different secrets, and the replies compared.
- That the record and its explanations say what happened, and the figures and lists on each screen. Nothing about the page is proved.
- Lost replies, crashes, people acting at once, and random days at the office against a plain model.
- 20,000 files among 20 officers, through the built server. Measured by hand, that takes about 70 MB of memory.

No code here can stop a supervisor from steering a file by marking others away, or people from working together outside the app. NOTES.md says more.

## Finding your way
| Where | What |
|-|-|
| src/turn.stet | Whose turn it is. Start here |
| src/state.stet and its parts | The data, who may see it (access), how it changes (dealing, casework, roster, record), and the rules (rules, audit) |
| src/intake, desk, officers, files, history and people.stet | What the screens call |
| site/src/ | The screens, starting from app.stet |
| share/ | Roles, statuses and reference numbers, which both sides use |

The page uses Stet's look, data tables, dialogs, toasts, tabs and tooltips. It leaves out sortable, since nobody may reorder the officers, and MultiSelect, since "Who is back?" should show everyone who is away without any typing. No row has enough buttons for a menu, and no screen has enough commands for shortcuts.

## Putting it online
Stet's pages are experimental, and `stet doc KNOWN.pages` lists their known bugs.

For a hosting service, run `stet release --verify --target x86_64-linux-gnu` and then `stet deploy docker`, which adds a Dockerfile and out/backup. Ship everything in out/, and give it these settings. `stet doc DEPLOY BACKUPS` has the rest.
- HOST=0.0.0.0 serves other machines, and PORT is 8080 by default. HOSTS lists the names that people call it by, separated by commas, such as files.example.com. The server refuses any other, apart from an address or a local name such as localhost.
- STET_BEHIND_PROXY=https says that a proxy in front of it handles TLS. With no proxy, as on a local network, set it to `none`. Passwords and cookies then travel unencrypted.
- DATA is the folder that it saves in, which has to be on a disk that lasts. After the first start, set DATA_THERE=1, so that it won't start empty if that disk is missing. Back it up with `out/backup --from FOLDER --to NEW_FOLDER`, and never with cp.
- ADMIN_EMAIL and ADMIN_PASSWORD add a supervisor, who is called ADMIN_NAME. Use an address that's theirs, since its mail can reset the password. If no supervisor can sign in, a new address adds another.
- SMTP is the mail relay's HOST:PORT, and SMTP_LOGIN is user:password@HOST if it needs a login. MAIL_FROM is the sender's address, and SITE_URL is where a mail's links lead. Nobody can be invited without these. To print the mail instead, on your own machine, set just SMTP=log.
