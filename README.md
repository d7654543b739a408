# Fair Orders

A web app for a lab whose researchers share one testing session. Each researcher adds their tasks, and marks any that mustn't come before them. The lab manager builds the running orders, by dragging or from a balanced square, and plans how many sessions use each. The app counts how often every task takes each position and follows each other task, and suggests the swap that does most to even out the positions. When a volunteer arrives, it picks their order and gives the experimenter a run sheet, on which they record how each task went.

    ADMIN_EMAIL=you@example.com ADMIN_PASSWORD=choose-a-password stet run --watch

Open http://127.0.0.1:8081, sign in as that admin, and invite the lab from People. `stet run` prints the mail that it would send. Nobody can join without an invitation. Managers invite and disable researchers, and admins give roles, and can demote or disable each other. `stet test` runs the tests. Both commands need Node 22.15 or later, and the script in test/ that builds the largest study needs Python 3.10 or later.

NOTES.md has the open questions, the rules, and what the owner has decided. Start reading the code at src/state.stet, which has the data and lists its rules. The files in src/rules/ define them, src/access.stet says who may do what, and the page is in site/.

## What a restriction covers
**A restriction bars a task, and the app can't tell that two tasks show the same faces.** Only a researcher can, when they check their task against the others. So if a barred task is withdrawn, the study's releases wait for any check that's due from a researcher who barred it, until testing begins. If they confirm without barring a task that has the same faces, an order can run that one first. Every other check that's due only warns.

## What a session keeps
A session's run sheet keeps each task's name, minutes and notes as they were when it started, even if it's canceled. The other screens show the task as it is now, though an entry in the history keeps its words. Sessions that were saved by a version that didn't keep these have the words that their tasks had when this version took over, which may not be what the volunteer saw. That version won't open the data again once a task has been edited after a session, so take a backup first.

## How a session went
On the run sheet, the team marks each task Done, Failed (shown, but its data can't be used) or Skipped (never shown), and then ends the session. It's Complete if every task is Done, and otherwise Incomplete. After that, a task's researcher or a manager can correct its mark, and the sheet lists each correction. A manager can replace an Incomplete session, which frees its place for another volunteer and keeps its data. Canceling is for a session in which nothing was shown.

In an ended session, the tasks that weren't Skipped are numbered from 1. That gives each its *actual position* and the task that it actually followed, which may have Failed. "Usable data", on the Balance screen, counts the Done tasks by those. There are two limits:
- **Tasks are taken to have run in their order's sequence.** If an experimenter ran two the other way round, or came back to one, the app can't record it, and those actual positions and neighbors are wrong.
- **Everyone in the lab sees the usable data.** It has no codes or reasons, but someone who watches it change can work out how a session went.

Sessions that were saved by a version without marks are Open and unmarked, unless they were canceled, so they have no usable data until someone ends them. That version won't open the data again once this one has saved a session, so take a backup first.

## On a bad network
A mark, a move and a number of sessions show at once, and are saved afterwards. "End session", "Cancel session" and the release buttons wait for those saves, and the page says so. After about 30 seconds of an outage the page gives up on a change, shows what's saved, and names the task or the order in a notice. The buttons then stay disabled until the change is made again or the notice is dismissed. There are two limits:
- **Only that tab knows of the change.** A colleague, or another tab, can still end the session or release the order without it, and a reload loses the notice.
- **A press that has been sent can't be called back.** If an ending is waiting for the network, "Keep it open" only closes its dialog. A mark that's tapped after that is refused if the ending goes through, and the notice says so.

## A mistyped code
Anyone on the team can press "Correct code" on the run sheet of a session that isn't canceled. The session then has the new code everywhere, and the mistyped one is free for its real volunteer. The sheet lists each correction, on paper too, so the team can always see the earlier code. A file that was downloaded before then still has it, so download again.

A code is saved without its invisible characters, such as a pasted zero-width space. One that an earlier version saved keeps them, and won't join to its data until it's corrected to the same code, typed plainly.

A code that another session has is refused, unless that session was canceled. So to mend two codes that were swapped, first correct one of them to a spare code. Sessions that were saved by a version without this can be corrected too. That version won't open the data again once a code has been corrected, so take a backup first.

## The download
"Download for analysis", on a study's Sessions screen, gives a CSV in UTF-8 with a row for each task of each session that wasn't canceled. A program that reads it gets each volunteer's code as the session log shows it, and each task's name as it was when that session started. So a task that was renamed has more than one name in the file, and its `letter` is what identifies it. `position` and `follows` go by the session's order, and the last four columns say how it went:
- `outcome` is done, failed, skipped, or blank if the task is unmarked.
- `actual_position` and `actual_follows`, a letter, are blank for a Skipped task or an open session. The second is also blank for the first task shown.
- `replaced` is yes or no.

There are three limits:
- **Text that a spreadsheet could run as a formula gets an apostrophe,** so `=1+1` comes out as `'=1+1`, and `+/- valence` as `'+/- valence`. That's text that begins with `=`, `@`, `+` or `-`, in either width, unless it's written like a number, such as `-1`. It's also text that begins with a tab or a line break. A spreadsheet may split a cell at a comma, a semicolon, a tab or a line break, so a formula straight after one of those is marked too, as in `P1;'=1+1`.
- **Don't trim spaces on import.** A name with a space before a formula, such as ` =1+1`, stays as written, and a spreadsheet that trims it might run it.
- **A spreadsheet that opens the file directly may show 001 as 1,** or 3-1 as a date. So import the file, and set the `volunteer` column to text, and `task` too if a name looks like a number or a date. Do the same in R or pandas, which also guess a column's type.

## What's proved
The proofs are about the server. They trust Stet's store to keep the data and its sign-in to say who is calling, and they say nothing of a call that crashes. The page is only tested, so nothing proves that a tap reaches the server, or that a screen shows what the server sent.

A study's *team* is the managers, and the researchers who have a task in it. Anyone in the lab can join it by adding a task, until testing begins with the first session.

### For every change to the data, including any kind that's added later
These say what can't happen, and each is checked on every save too, unless it says otherwise. It's only tested that a valid request is accepted. That it saves what was asked for is only tested as well, unless the next list says otherwise. For example, it isn't proved that a move saves the sequence that was asked for.

- No released order has a barred task anywhere before the task that barred it.
- Until testing begins, no order is released while a task in its study bars a withdrawn task and is waiting for its researcher's check. That a change of notes makes a check due, and that confirming clears it, are only tested.
- No change releases an order that has fewer than two tasks. One that an earlier version released stays released.
- Only a task's researcher can add or lift a restriction on it. It isn't proved that their own other changes, such as editing the task, leave its restrictions in place.
- A task is never removed or handed to someone else, and all that a manager can do to another's is withdraw it.
- Every order has each task that's in its study exactly once, and no other.
- A session only starts on a released order, which is then used. Nothing else makes an order used.
- A used order is never deleted, and its sequence never changes. A released order has to be taken back before it's rearranged or deleted.
- Only a manager can create, change or delete a study, add, delete, rearrange, plan or release an order, or set someone else's name. A researcher's task can still join an order or leave it. That it joins in last place is only tested.
- A researcher's change takes an order back only if the order then breaks a restriction, or if a task joins or leaves its study.
- A study that has had a task is never deleted, and an order's number is never given out again.
- Only a study's team starts, marks, ends or cancels its sessions, or corrects their codes. A session, its order and its volunteer's code all belong to the same study.
- A session is never removed, and always keeps its order, who started it and when. One that has ended never reopens, and one that's canceled never changes at all.
- A session's code changes only with a new correction, which truly gives the earlier code, the new one, who and when. Nothing else about that session changes with it, and no such correction is ever altered or lost.
- No session is given a code that has an invisible character, which means one that Unicode calls ignorable, or a control character that isn't a space. A code that was saved before may keep one. This is proved, and not checked on each save.
- No session is canceled while it has a task marked Done or Failed. Anyone on the team can clear an open session's marks first, which leaves no record.
- Only a session's own tasks have marks. Ending it makes each unmarked one Done or Skipped, and overwrites no saved mark. That the page waits for a tap to be saved before it ends or cancels a session is only tested.
- Once a session has ended, a mark changes only with a new correction by that task's researcher or a manager, which truly gives the earlier mark, the new one, who and when. No mark is then cleared, and no correction is ever altered or lost.
- Only a manager replaces a session, and only one that has ended with a task that isn't Done. It never gets its place back. The team can still cancel it if all its tasks are Skipped, which frees its code and drops its rows from the download.
- An order's count of sessions run matches its sessions that are neither replaced nor canceled, so each gives up its place at most once.
- No change alters the tasks' names, minutes or notes that are saved for a session that has started.
- No entry in the history is changed or removed. That a change gets an entry, and what that says, are only tested.

The proofs begin from an empty server. Data that an earlier version saved is checked when this one opens it, but only against the few rules in `State.invariants`, in src/state.stet.

### For what the server works out
- **The counts.** There's one row for each task that's in the study. In "All planned" and "Run so far", each cell adds up the sessions, planned or run, of the orders that give its task that position or neighbor. The percentages, the cells that restrictions rule out and the warnings are only tested.
- **The usable data.** Each count is of the study's ended sessions, apart from canceled ones, in which that task is Done and had that actual position or neighbor. The tasks' totals, which the page adds up, and the download's columns are only tested.
- **Marks.** A mark or a correction that goes through saves the mark that was asked for, and changes no other in that session. An ending gives the unmarked tasks the mark that was chosen, and marks no task that isn't in the list that it's sent. The team's ending of an open session goes through just if it has a chosen mark for each unmarked task in that way, so a colleague's new mark doesn't stop it. That the list is what the dialog showed is only tested. A run sheet has the saved marks. It says Complete only if they're all Done, and Incomplete only if they aren't. The rest of a session's status, the log, and that a correction's reason is saved and listed are only tested.
- **A code.** If a start or a correction goes through, the session has the code that was typed, less just its invisible characters and then the spaces around it. A correction changes no other session, and no count. Three things are only tested: the refusals for a bad code, a taken one or a stale screen; the sheet's list of corrections; and that the log and the download show the new code.
- **The suggestion.** It's in one of the study's drafts, and breaks no restriction that's in force and that the order kept. It makes the planned positions more even, and no other such swap does more. If there's no suggestion, no such swap would help. Accepting one, if it goes through, swaps just those two tasks, and leaves the saved orders more even. The tie between equal swaps, the percentages beside a suggestion, and the reason that's given when there's none are only tested.
- **The next order.** There is one whenever a released order has a place left. It's the one that's furthest behind its plan, which means the least (run + ½) / planned, and the lowest number in a tie. A session that starts is given that order, and its run sheet has that order's tasks in their sequence.
- **What a session keeps.** When it starts, its tasks' names, minutes and notes are on record as they are then. That its run sheet and the download look up the right ones is only tested.
- **Restrictions.** If adding some goes through, each that was sent is saved, and none that was there is lost. That the dialog sends every task that it shows is only tested. Lifting one removes just that one.
- **The checks on a release** refuse an order only if it has fewer than two tasks, it breaks a restriction, or its study is waiting for a researcher's check, as above. It's only tested that a release from a stale screen is refused too, that the page waits for its own changes to be saved, and that each refusal gives the right reason.

### For volunteers' codes
- Only one function reads out saved codes, including those from before a correction, and it does so just for that study's team.
- Anyone else who asks for that study's log, a run sheet or the download, or tries to start, mark, end or cancel one of its sessions, or to correct a mark or a code, is refused in the same words whatever sessions there are. That covers the calls that are listed in src/privacy.stet, and not how long they take.

That doesn't prove that a code can't leak. A slip could still copy one to where everyone sees it, such as the history, or give one away through the search for repeated codes or by confirming a guess. That none does is only tested, by playing a scene with two different codes and comparing all that an outsider is sent. An open session's marks and a correction's reason are tested in the same way.

## What's only checked or tested
These are only checked on every save: no order has more sessions holding places than are planned, and no two of a study's sessions have the same code, whatever its case or width, unless one was canceled. The app knows a volunteer only by their code, so someone can sit twice under two codes. That a session or a correction is also refused for a code with another kind of dash, more spaces or an invisible character is only tested, on drawn spellings for a session and a few for a correction.

Everything else is tested, including all of the page. The counts, the swaps and the cells that restrictions rule out are compared with slow versions that try everything. Drawn marks, endings, corrections of marks and codes, replacements and cancellations are played on the server and on a plain model, which have to agree on what's refused, the log, the run sheets, the usable data and the download. The download is read back with drawn codes and names, to see that only a formula is changed and that none is left to run. That goes by how spreadsheets are known to read a cell, and no test opens one. Drawn taps, moves and outages are played on the page, to see that nothing is ended, canceled or released without them, and so is drawn typing in a restriction's dialog. The compiler checks that only site/src/saves.stet sends a mark, a move or a number of sessions. Scenes cover stale screens, races, lost replies, restarts, strangers, who may give out roles, and that work on one study changes nothing in another. slow/fullest_study.sh, which the gate doesn't run, starts and ends all 59,940 sessions of the largest study on the built server, and then tries every query and the whole download. slow/upgrade.py, also outside the gate, builds the last version that kept no past details, and checks that this one opens its data, empty orders included, and keeps its sessions' words. It does the same with the last version that had no marks, and ends one of its sessions; with the last whose codes were fixed, and corrects one; and with the last that saved invisible characters. A built set of orders is tested to keep the restrictions, and a full square to be perfectly even when there are none. With restrictions it comes from a search, so a more even set may exist.

## Parts that were left out
- The two grids of counts are plain tables, and not extra/data_table. They're matrices with a heading on each row, whose rows and columns have to stay in the same order, so there's nothing to sort, filter or turn into cards. The session log uses it. A run sheet's tasks and corrections are lists, since each has one fixed order.
- A study's sections are links, and not widgets/tabs, since each is a screen with its own address. The panel beside the orders uses tabs.

## Putting it online
Stet's pages are experimental.

For a hosting service, run `stet release --verify --target x86_64-linux-gnu` and then `stet deploy docker`, which adds a Dockerfile and out/backup. Ship everything in out/, and give it these settings. `stet doc DEPLOY BACKUPS` has the rest.
- HOST=0.0.0.0 serves other machines, and PORT is 8080 by default. HOSTS lists the names that people call it by, separated by commas, such as notes.example.com or a router's nas.lan or nas.fritz.box. The server refuses any other, apart from an address or a local name such as localhost.
- STET_BEHIND_PROXY=https says that a proxy in front of it handles TLS. With no proxy, as on a local network, set it to `none`. Passwords and cookies then travel unencrypted.
- DATA is the folder that it saves in, which has to be on a disk that lasts. After the first start, set DATA_THERE=1, so that it won't start empty if that disk is missing. Back it up with `out/backup --from FOLDER --to NEW_FOLDER`, and never with cp.
- ADMIN_EMAIL and ADMIN_PASSWORD add an admin. Use an address that's yours, since its mail can reset the password. If no admin can sign in, a new address adds another.
- SMTP is the mail relay's HOST:PORT, and SMTP_LOGIN is user:password@HOST if it needs a login. MAIL_FROM is the sender's address, and SITE_URL is where a mail's links lead.
