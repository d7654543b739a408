# Fair Orders

A web app for a lab whose researchers share one testing session. Each researcher adds their tasks, and marks any that mustn't come before them. The lab manager builds the running orders, by dragging or from a balanced square, and plans how many sessions use each. The app counts how often every task takes each position and follows each other task, and suggests the swap that does most to even out the positions. When a volunteer arrives, it picks their order and gives the experimenter a run sheet.

    ADMIN_EMAIL=you@example.com ADMIN_PASSWORD=choose-a-password stet run --watch

Open http://127.0.0.1:8081, sign in as that admin, and invite the lab from People. `stet run` prints the mail that it would send. Nobody can join without an invitation. Managers invite and disable researchers, and admins give roles, and can demote or disable each other. `stet test` runs the tests. Both commands need Node 22.15 or later, and the script in test/ that builds the largest study needs Python 3.

NOTES.md has the rules, and what the owner has decided. Start reading the code at src/state.stet, which has the data and lists its rules. src/rules.stet defines them, src/access.stet says who may do what, and the page is in site/.

## The download
"Download for analysis", on a study's Sessions screen, gives a CSV in UTF-8 with a row for each task of each session that wasn't canceled. A program that reads it gets each volunteer's code as the session log shows it, and each task's name as its researcher wrote it. There are two limits:
- **Text that a spreadsheet could run as a formula gets an apostrophe,** so `=1+1` comes out as `'=1+1`, and `+/- valence` as `'+/- valence`. That's text that begins with `=`, `@`, `+` or `-`, in either width, unless it's written like a number, such as `-1`. It's also text that begins with a tab or a line break. A spreadsheet may split a cell at a comma, a semicolon, a tab or a line break, so a formula straight after one of those is marked too, as in `P1;'=1+1`.
- **A spreadsheet that opens the file directly may show 001 as 1,** or 3-1 as a date. So import the file, and set the `volunteer` column to text, and `task` too if a name looks like a number or a date. Do the same in R or pandas, which also guess a column's type.

## What's proved
For every mutation, including any that's added later:
- No released order has a barred task anywhere before the task that barred it.
- Only a task's researcher can add or lift a restriction on it. A task is never removed or handed to someone else, and all that a manager can do to another's is withdraw it.
- A session only starts on a released order, and marks it as used. A used order is never deleted, and its sequence never changes. Nor does an order's while it stays released.
- Only a manager can change a study's title or notes, or add, delete, plan or release an order.
- A session's record can only be marked as canceled, and an order's count of sessions run matches those records.

For the functions that work things out:
- The release check refuses an order only if it breaks a restriction, and a next order is found whenever a released one has a place left. Which one is picked is only tested.
- Each count of a position or a neighbor is the sum of the sessions of the orders that have it. Reading those orders from the store, the percentages and the grids on the screen are only tested.
- A suggested swap breaks none of the restrictions that its order kept, and is scored as a gain. That the score is the real fall in unevenness, that no better swap exists, and that it's given the right drafts and restrictions, are only tested.
- One function reads a stored volunteer's code, and only for someone whom `is_on_team` accepts. Who is on a team is only tested, and so is the index that spots a repeated code.

## What's only checked or tested
These are checked on every save: each order has every task once, only a manager rearranges an order, only a study's team starts or cancels its sessions, no order runs more sessions than are planned, no volunteer sits a study twice, and the history is never rewritten.

Everything else is tested, including all of the page. The counts, the swaps and the cells that restrictions rule out are compared with slow versions that try everything. The download is read back with drawn codes and names, to see that only a formula is changed and that none is left to run. That goes by how spreadsheets are known to read a cell, and no test opens one. Scenes cover stale screens, races, lost replies, restarts and strangers. A built set of orders is tested to keep the restrictions, and to be perfectly even when there are none. With restrictions it comes from a search, so a more even set may exist.

## Parts that were left out
- The two grids of counts are plain tables, and not extra/data_table. They're matrices with a heading on each row, whose rows and columns have to stay in the same order, so there's nothing to sort, filter or turn into cards. The session log uses it.
- A study's sections are links, and not widgets/tabs, since each is a screen with its own address. The panel beside the orders uses tabs.

## Putting it online
Stet's pages are experimental.

For a hosting service, run `stet release --verify --target x86_64-linux-gnu` and then `stet deploy docker`, which adds a Dockerfile and out/backup. Ship everything in out/, and give it these settings. `stet doc DEPLOY BACKUPS` has the rest.
- HOST=0.0.0.0 serves other machines, and PORT is 8080 by default. HOSTS lists the names that people call it by, separated by commas, such as notes.example.com or a router's nas.lan or nas.fritz.box. The server refuses any other, apart from an address or a local name such as localhost.
- STET_BEHIND_PROXY=https says that a proxy in front of it handles TLS. With no proxy, as on a local network, set it to `none`. Passwords and cookies then travel unencrypted.
- DATA is the folder that it saves in, which has to be on a disk that lasts. After the first start, set DATA_THERE=1, so that it won't start empty if that disk is missing. Back it up with `out/backup --from FOLDER --to NEW_FOLDER`, and never with cp.
- ADMIN_EMAIL and ADMIN_PASSWORD add an admin. Use an address that's yours, since its mail can reset the password. If no admin can sign in, a new address adds another.
- SMTP is the mail relay's HOST:PORT, and SMTP_LOGIN is user:password@HOST if it needs a login. MAIL_FROM is the sender's address, and SITE_URL is where a mail's links lead.
