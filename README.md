# Fair Orders

Fair Orders is a web app for a lab whose researchers share one testing session. Each researcher adds their tasks to a study, and bars any that mustn't come before theirs. The lab manager builds and releases running orders, and the app counts how evenly they treat each task and suggests a swap that helps. When a volunteer arrives, it picks their order and gives the experimenter a run sheet.

## Running a study
You need Stet, and Node 22.15 or later. Start the server:

    ADMIN_EMAIL=you@example.com ADMIN_PASSWORD=choose-a-password stet run

1. Open http://127.0.0.1:8080 and sign in with those details. An admin is also a lab manager.
2. Under People, invite Aoi at aoi@example.com. The terminal prints her mail. Open its link in a private window, choose her password, and sign in there as her.
3. As the admin, go to Studies and create a study called Faces. With "Add my task", add Ratings and then Gaze, for 5 minutes each.
4. As Aoi, open Faces and add Memory. Press "Add a restriction" on its card, choose Ratings, and press "Add restriction".
5. As the admin, go to Orders. Press "Build a set", "Build orders" and "Release 6 ready orders". Each order has Memory before Ratings.
6. As Aoi, go to Sessions, enter the code P001, and press "Start session". Mark Gaze as Failed, and press "End session" and "End with the rest Done".
7. Go back to Sessions, and press "Download for analysis". Apart from the time, the file is this:

```csv
session,volunteer,started_utc,order,position,letter,task,follows,outcome,actual_position,actual_follows,replaced
1,P001,2027-01-09T08:45:05.067Z,1,1,C,Memory,,done,1,,no
1,P001,2027-01-09T08:45:05.067Z,1,2,B,Gaze,C,failed,2,C,no
1,P001,2027-01-09T08:45:05.067Z,1,3,A,Ratings,B,done,3,B,no
```

A Failed task was shown but its data can't be used, and a Skipped one was never shown. The run sheet is also where you correct a mark or a code, cancel a session that showed nothing, or replace an Incomplete one.

## Reading the download
The file is UTF-8, with a row for each task of each session that wasn't canceled.
- `task` is the name from when that session started, so identify a task by its `letter`.
- `position` and `follows` go by the session's order. `actual_position` and `actual_follows` leave out the Skipped tasks, and are blank for those and for an open session.
- `outcome` is done, failed, skipped, or blank if the task is unmarked. `replaced` is yes if a manager freed the session's place for another volunteer.
- Import `volunteer` and `task` as text, or a spreadsheet, R or pandas may turn 001 into 1.
- Text that could run as a formula gets an apostrophe, as in `'=1+1` and `P1;'=1+1`. That's text that begins with a tab or a line break, or has `=`, `@`, `+` or `-`, in either width, at its start or after a comma, a semicolon, a tab or a line break. A number such as `-1` gets none.
- Don't trim spaces on import. A name such as ` =1+1` stays as written, and might then run.
- Download again after a correction. A code that an earlier version saved may have invisible characters, and won't join to its data until it's corrected.

## Known limits
- The app can't tell that two tasks show the same faces. Only their researchers can, when they check their restrictions.
- A new name makes no check due, so editing a task into a withdrawn one gets round a restriction.
- Only its run sheet says that a session broke a later restriction.
- Orders that are added one at a time with 0 sessions can all be the same. With restrictions, a built set may not be the most even one.
- Tasks are taken to have run in their order's sequence, and the app can't record that they didn't.
- Anyone on the team can let a volunteer sit again, by clearing an open session's marks and canceling, or by correcting the code. Someone can also sit twice under two codes.
- `P〜1` and `P～1` are two volunteers, and the log's search doesn't find `P-18` by `Pー18`.
- Everyone in the lab sees "Usable data", and someone who watches it change can work out how a session went.
- Only the tab that made a change knows that it's unsaved, and a reload forgets that. A colleague can end the session or release the order without it.
- "Keep it open" doesn't call back an ending that's already waiting for the network.
- A download of over 500 sessions isn't of one moment.
- An invitation that can't be delivered looks sent.

## What's proved
The proofs are about the server. They trust Stet's store and its sign-in, begin from an empty server, and say nothing of a call that crashes. Data from an earlier version is only checked against `State.invariants`. A study's *team* is the managers, and the researchers who have a task in it.

These hold for every change to the data, including any kind that's added later:
- No released order has a barred task anywhere before the task that barred it, and only a task's researcher can add or lift a restriction on it.
- No release goes through with fewer than two tasks. Until testing begins, none does while a task that bars a withdrawn one is waiting for its researcher's check.
- Every order has each of its study's tasks once. A used order is never rearranged or deleted, and a released one is taken back first.
- Only a manager can change a study, or add, delete, rearrange, plan or release an order. All that they can do to someone else's task is withdraw it.
- A session starts only on a released order, is never removed, and never reopens. Only the team can change it, and it can't be canceled with a task that's Done or Failed.
- Ending a session overwrites no saved mark. After that, a mark changes only with a true, lasting record by that task's researcher or a manager.
- A session's code changes only with a true, lasting record, and no newly saved code has an invisible character.
- Only a manager replaces a session, and only an Incomplete one. An order's count of sessions run matches those that are neither replaced nor canceled.
- No change alters the tasks' details that are saved for a session, or an entry in the history.

These are proved of what the server works out:
- Each cell of "All planned", "Run so far" and "Usable data" has the right count of the saved orders or sessions.
- A suggested swap is in a draft, and breaks no restriction in force that the order kept. It makes the positions more even, and no other such swap does more. If there's no suggestion, no such swap would help.
- A new session gets the released order that's furthest behind its plan, and its run sheet has that order's tasks and the saved marks.
- A request that goes through saves the restrictions, the marks or the code that it asked for. A code loses just its invisible characters and the spaces around it.
- Only one function reads out saved codes, and only for the team. The calls in src/privacy.stet refuse anyone else in the same words, whatever sessions there are. That doesn't cover how long they take.

## What's only checked or tested
Two rules are only checked on every save. No order has more sessions run than planned, and no two of a study's sessions have the same code in any case or width, unless one was canceled.

The rest of the app is tested. That includes:
- All of the page, so nothing proves that a tap reaches the server, that a button waits for a save, or that a screen shows what the server sent.
- That a valid request is accepted, that a stale one is refused, and that other changes save what was asked for. It isn't proved that a move saves its sequence, or that editing a task leaves its restrictions alone.
- When a check falls due, how a set is built, and the percentages, warnings, totals and ruled-out cells.
- The log, the reasons that people give, the history's words, the download, and finding a session's past details. No test opens a real spreadsheet.
- That codes with another kind of dash or spacing are the same volunteer.
- That no code, open session's mark or correction's reason leaks in some other way.

## Putting it online
Stet's pages are experimental. Run `stet release --verify --target x86_64-linux-gnu` and then `stet deploy docker`, which adds a Dockerfile and out/backup. Ship everything in out/, and give it these settings. `stet doc DEPLOY BACKUPS` has the rest.
- HOST=0.0.0.0 serves other machines, and PORT is 8080 by default. HOSTS lists the names that people call it by, separated by commas. The server refuses any other, apart from an address or a local name.
- STET_BEHIND_PROXY=https says that a proxy in front of it handles TLS. With no proxy, set it to `none`, and passwords and cookies then travel unencrypted.
- DATA is the folder that it saves in, on a disk that lasts. After the first start, set DATA_THERE=1, so that it won't start empty if that disk is missing.
- ADMIN_EMAIL and ADMIN_PASSWORD add an admin. Use an address that's yours, since its mail can reset the password. If no admin can sign in, a new address adds another.
- SMTP is the mail relay's HOST:PORT, and SMTP_LOGIN is user:password@HOST if it needs a login. MAIL_FROM is the sender's address, and SITE_URL is where a mail's links lead.

Back up before an upgrade, since an earlier version may not open the data again. Use `out/backup --from FOLDER --to NEW_FOLDER`, and never cp.

## Working on it
NOTES.md has the rules, and AGENTS.md says how to change the code. Start reading at src/state.stet. `stet prove` proves the claims, and `stet test --scripts` runs the tests, which also need Chromium and Python 3.10 or later.

The grids of counts and a run sheet's lists don't use extra/data_table, since their order is fixed. A study's sections don't use widgets/tabs, since each has its own address.
