# Reviews

## 2027-01-09, at 4fe5e5f
One bug was found.

### What was tried
All of it ran on the built server, by its calls or in Chromium.
- **Counts and orders:** 200 drawn studies against a separate model of the counts, the positions' percentage and ruled-out cells, the releases and the best swap with its ties. A full set is 100% even for every size from 2 to 26 tasks.
- **Codes:** about 80 odd ones, with wide forms, dashes, invisible characters and formulas, through a start and the download, and some through a correction and the log's search.
- **The server:** a visitor, an outsider, someone demoted or disabled with a screen open, and inviting an address that's taken. Also 100 rounds of five callers at once, a repeat after a restart, a kill while busy, a second server on the same data, and a data file cut short, which loses its end with a warning in the server's log.
- **The page:** double clicks, dragging, stale screens, Back with a dialog open, bad numbers, printing, a phone, and outages of 20 to 50 seconds.
- **The largest study:** with 26 tasks and 59,940 open sessions, Orders, Balance and the log each open within a second, and the download arrives whole in about 2.

### Bug: after an outage, a task that was marked Failed is saved as Done, and the session is Complete
**Input.** A study has Memory (Aoi's) and Ratings (Ben's). Aoi has the run sheet of an open, unmarked session.
1. Her network drops. She taps Failed on Ratings, and the button shows as pressed.
2. 20 seconds later, with Failed still pressed, she presses "End session" and "End with the rest Done". The page says "Waiting for the server. Please keep this page open."
3. The network comes back 40 seconds after her first tap. She presses nothing more.

**The right answer.** Either Ratings is Failed and the session is Incomplete, or the session stays open so that she can mark it again. She marked Ratings before she ended the session, so it wasn't one of "the rest", and NOTES.md says that ending "never overwrites a mark".

**What it did.** It dropped the mark and carried out the ending. Ratings is Done, the session is Complete, and the download has `done` for it, so the crashed task passes as usable data. The dialog did list Ratings as "Still unmarked", while the sheet behind it showed Failed. Afterwards the only notice is "The server can't be reached. Please try again.", which names no mark or task. Aoi can't try again, since the session never reopens and only Ben or a manager can correct Ratings. The manager is refused a replacement until then.

It also happened with the ending and the network's return at 5 and 33 seconds, 12 and 36, and 25 and 50. It happened too with a Skipped mark, and the server down in place of the network. At 12 and 20 both were saved, and at 12 and 50 neither was. This scene, on the three tasks of `lab_in_three_orders`, gets "done done done":

    stet eval src/outcomes.stet <<'END'
    play(() => { lab = lab_in_three_orders().0; tab = lab.open(lab.aoi, "/sessions/{lab.start("P1")}"); tab.set_network(:offline); tab.click("Mark Ratings Failed"); wait(20s); tab.click("End session"); tab.click("End with the rest Done"); wait(20s); tab.set_network(:ok); wait(1m); expect lab.marks(1) != "done done done" })
    END

### For the owner to decide
Each of these was seen. None breaks a written rule, and several look deliberate, but each could hurt someone.
1. **An edit can get round a restriction.** A bars B, and B's researcher also has C, which everyone has checked. They withdraw B and give C its name. No check falls due, so order CA is released with no warning. If they then change C's notes to B's faces, the checks fall due, but CA stays released and a session starts on it. Should a new name make a check due, and should a first session wait for one?
2. **An ending can make a task Done that its dialog didn't list.** Ratings is Failed, and Aoi's dialog says "Still unmarked: Memory". Ben clears Ratings just before her "End with the rest Done" arrives. Both become Done, with no warning. Should that be refused, as it is when the dialog listed none?
3. **A volunteer who has seen the faces can be let in again by any one member of the team.** In an open session, Ben clears Aoi's Done mark, cancels, and starts P1 again, and nothing records the cleared mark. Correcting an ended session's P1 to P1x also lets P1 start again, though that's listed on the sheet.
4. **A pasted code keeps its invisible characters.** `P17` with a zero-width space in it is saved and downloaded so, and wouldn't join to P17's data. The real P17 is refused as a repeat. The log's search doesn't find such a code as it reads, nor `P-18` by `Pー18`, nor `ﾀﾅｶ` by `タナカ`. A code that's only a direction mark, U+200E, is accepted and looks blank.
5. **`P〜1` and `P～1` count as two volunteers,** though Japanese keyboards give either for the same key.
6. **A download of over 500 sessions isn't of one moment.** If a code is moved from an early session to a late one between two of its parts, the file has that code on both.
7. **Someone outside the team can tell how a session went,** by comparing "Usable data" before and after it ends, as README.md says.
