# Reviews

The three bugs below have since been fixed, and so have the first review's question 2 and the invisible characters in its question 4. The other questions stand.

## 2027-01-09, at 4fe5e5f
One bug was found.

### What was tried
All of it ran on the built server, by its calls or in Chromium.
- **Counts and orders:** 200 drawn studies against a separate model of the counts, the positions' percentage and ruled-out cells, the releases and the best swap with its ties. A full set is 100% even for every size from 2 to 26 tasks.
- **Codes:** about 80 odd ones, with wide forms, dashes, invisible characters and formulas, through a start and the download, and some through a correction and the log's search.
- **The server:** a visitor, an outsider, someone demoted or disabled with a screen open, and inviting an address that's taken. Also 100 rounds of five callers at once, a repeat after a restart, a kill while busy, a second server on the same data, and a data file cut short, which loses its end with a warning in the server's log.
- **The page:** double clicks, dragging, stale screens, Back with a dialog open, bad numbers, printing, a phone, and outages of 20 to 50 seconds.
- **The largest study:** with 26 tasks and 59,940 open sessions, Orders, Balance and the log each open within a second, and the download arrives whole in about 2.

### Bug: after an outage, a task that was marked Failed is saved as Done, and the session is Complete
**Input.** A study has Memory (Aoi's) and Ratings (Ben's). Aoi has the run sheet of an open, unmarked session.
1. Her network drops. She taps Failed on Ratings, and the button shows as pressed.
2. 20 seconds later, with Failed still pressed, she presses "End session" and "End with the rest Done". The page says "Waiting for the server. Please keep this page open."
3. The network comes back 40 seconds after her first tap. She presses nothing more.

**The right answer.** Either Ratings is Failed and the session is Incomplete, or the session stays open so that she can mark it again. She marked Ratings before she ended the session, so it wasn't one of "the rest", and NOTES.md says that ending "never overwrites a mark".

**What it did.** It dropped the mark and carried out the ending. Ratings is Done, the session is Complete, and the download has `done` for it, so the crashed task passes as usable data. The dialog did list Ratings as "Still unmarked", while the sheet behind it showed Failed. Afterwards the only notice is "The server can't be reached. Please try again.", which names no mark or task. Aoi can't try again, since the session never reopens and only Ben or a manager can correct Ratings. The manager is refused a replacement until then.

It also happened with the ending and the network's return at 5 and 33 seconds, 12 and 36, and 25 and 50. It happened too with a Skipped mark, and the server down in place of the network. At 12 and 20 both were saved, and at 12 and 50 neither was. This scene, on the three tasks of `lab_in_three_orders`, gets "done done done":

    stet eval src/outcomes.stet <<'END'
    play(() => { lab = lab_in_three_orders().0; tab = lab.open(lab.aoi, "/sessions/{lab.start("P1")}"); tab.set_network(:offline); tab.click("Mark Ratings Failed"); wait(20s); tab.click("End session"); tab.click("End with the rest Done"); wait(20s); tab.set_network(:ok); wait(1m); expect lab.marks(1) != "done done done" })
    END

### For the owner to decide
Each of these was seen. None breaks a written rule, and several look deliberate, but each could hurt someone.
1. **An edit can get round a restriction.** A bars B, and B's researcher also has C, which everyone has checked. They withdraw B and give C its name. No check falls due, so order CA is released with no warning. If they then change C's notes to B's faces, the checks fall due, but CA stays released and a session starts on it. Should a new name make a check due, and should a first session wait for one?
2. **An ending can make a task Done that its dialog didn't list.** Ratings is Failed, and Aoi's dialog says "Still unmarked: Memory". Ben clears Ratings just before her "End with the rest Done" arrives. Both become Done, with no warning. Should that be refused, as it is when the dialog listed none?
3. **A volunteer who has seen the faces can be let in again by any one member of the team.** In an open session, Ben clears Aoi's Done mark, cancels, and starts P1 again, and nothing records the cleared mark. Correcting an ended session's P1 to P1x also lets P1 start again, though that's listed on the sheet.
4. **A pasted code keeps its invisible characters.** `P17` with a zero-width space in it is saved and downloaded so, and wouldn't join to P17's data. The real P17 is refused as a repeat. The log's search doesn't find such a code as it reads, nor `P-18` by `Pー18`, nor `ﾀﾅｶ` by `タナカ`. A code that's only a direction mark, U+200E, is accepted and looks blank.
5. **`P〜1` and `P～1` count as two volunteers,** though Japanese keyboards give either for the same key.
6. **A download of over 500 sessions isn't of one moment.** If a code is moved from an early session to a late one between two of its parts, the file has that code on both.
7. **Someone outside the team can tell how a session went,** by comparing "Usable data" before and after it ends, as README.md says.

## 2027-01-09, at b97e198
A second look at the same code, where the first didn't go. Two more bugs were found, and the one above is still there.

### What was tried
All of it ran on the built server, by its calls or in Chromium.
- **Upgrades:** 25 drawn studies saved by each of four earlier versions, with look-alike codes among them. Nothing was lost going forward, back or forward again. Each earlier version refuses data that it can't keep.
- **Accounts and mail:** a manager acting on a higher role's invitation, links that were used, withdrawn or disabled, two admins demoting each other at once, and ADMIN_EMAIL naming an existing account. Also a relay that refuses one address, or is busy until after a restart.
- **Forms:** the restriction picker, Japanese input, wide digits, an edit that clashes or whose task is withdrawn, a sign-in that ends under a mark, and signing out with a second tab open.
- **The other screens:** markup in names, bad addresses, the log's filters and Tokyo's time, the downloaded file's first bytes, and a run sheet that prints on six pages. Orders opens in 3 seconds with 9,706 broken restrictions on it.
- **Calls:** every space and control character as a code, another study's download cursor, another person's idempotency key, the history's page edges, sets built an order at a time or on top of another, and a list of 404 studies.

Backups weren't tried, since `stet deploy docker` doesn't run here. Nor was a real spreadsheet, since there's none.

### Bug 1: a task that's typed into a restriction is left out with no warning, and can then run first
**Input.** A study has Memory (Aoi's), Ratings and Gaze. Its released order is Gaze, Memory, Ratings. Aoi presses "Add a restriction" on Memory, and its field says "Choose tasks, or type a name".
1. She types Ratings and presses Enter, which chooses it.
2. She types Gaze, tabs to Reason and fills that in. The field still shows both Ratings and Gaze.
3. She presses "Add restriction".

**The right answer.** Either both tasks are barred and the order is taken back, or the dialog stays open and says that Gaze hasn't been chosen. She named Gaze under "Tasks that mustn't come before it", in the way that the field invites. The dialog does stay open, with "Choose at least one task", if Gaze is all that she typed.

**What it did.** The dialog closed with no message, and only Ratings was barred. The order stayed released, and the next volunteer got Gaze before Memory, with no warning on the run sheet. The only sign is that Memory's card lists one task and not two.

It also happened with a click straight on the button, and with a misspelled name and Enter, which sent the form. With Japanese input it happened even though Enter was pressed after 視線, since that Enter only ends the conversion. In this scene, the dialog closes and the order stays released:

    stet eval src/restrictions.stet <<'END'
    play(() => { lab = lab_with_tasks(); id = lab.add_order([d, a, b, c]); lab.release(id); tab = lab.open(lab.aoi); box = "Tasks that mustn't come before it"; tab.click("Add a restriction to Memory"); tab.type(box, "Ratings"); tab.press("enter"); tab.type(box, "Emotion"); tab.click("Add restriction"); expect tab.is_visible(box) or not lab.order(id).is_released })
    END

### Bug 2: after an outage, an order is released in a sequence that wasn't the one on the screen
**Input.** Order 1 is a draft, ABC, and the manager has the Orders screen open.
1. Her network drops. She moves A one place to the right, and the card shows BAC.
2. 20 seconds later, with BAC still showing, she presses Release.
3. The network comes back 40 seconds after the move. She presses nothing more.

**The right answer.** Either BAC is released, or nothing is. She never asked to release ABC, and README.md says that a release from a stale screen is refused.

**What it did.** It dropped the move and released ABC. The card went back to ABC, and the only notice was "The server can't be reached. Please try again.", although the release had gone through. A session then started on ABC, after which the order could never be changed.

It also happened with the release and the network's return at 5 and 33 seconds. At 5 and 50 neither was saved. At 12 and 20, or on a working network with 1.5 seconds of delay, the move was saved and the release was refused as "changed since you saw it", although the change was her own. In this scene, the last `expect` fails, with ABCD released:

    stet eval src/orders.stet <<'END'
    play(() => { lab = lab_with_tasks(); id = lab.add_order([a, b, c, d]); tab = lab.open(lab.mori, "/orders"); tab.set_network(:offline); tab.press_in(css("#order-1 li:first-child button"), "enter"); tab.press("right"); tab.press("enter"); wait(20s); expect letters_of(tab, 1) == "BACD"; tab.click("Release order 1"); wait(20s); tab.set_network(:ok); wait(1m); expect not lab.order(id).is_released or letters_of(tab, 1) == "BACD" })
    END

This is like the first review's bug, but mending only the ending would leave it. Canceling has the gap too. With the same timing, "Cancel session" was still offered while Done showed as pressed, and the session was canceled with every task unmarked.

### For the owner to decide
Each of these was seen, and none breaks a written rule.
1. **Only a session's own run sheet says that it broke a later restriction.** A session runs BA, and A's researcher then bars B for showing the same faces. The log still says Complete, "Usable data" still counts A, and the download doesn't change. Should the log or the download point out such sessions?
2. **Orders that are added with 0 sessions can all be the same.** "Add an order" copies the last order's number of sessions. In a study whose one order had 0, three presses gave three more copies of ABCD, since orders with 0 sessions aren't counted when another is built.
3. **An invitation that can't be delivered looks as if it was sent.** An address that the relay refuses, or one with a full-width letter such as `ｙ@example.com`, is accepted. Only the server's log says that the mail was given up on.
