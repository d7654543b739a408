# Notes

There are no open questions about the spec.

A *study* is one shared testing session and everything planned for it. A *session* is one volunteer
sitting through it, in one of its *orders*. A *draft* is an order that's neither released nor used.
A task's *mark* in a session is Done, Failed or Skipped. A session *holds a place* in its order's plan
until it's replaced or canceled. A study's *team* is the managers, and the researchers who have a task
in it.

## Rules that must always hold
Who may see and do what:
- Only people whom the lab has invited can sign in, and a visitor sees nothing.
- Everyone in the lab sees every study's tasks, restrictions, orders, counts and history.
- Only a study's team sees its sessions' codes, marks and corrections, which stay out of the history. Only
  the team can start, mark, end or cancel a session, or correct its code.
- Anyone in the lab can put a task of their own into a study, and only they can edit it.
- Only a task's researcher can add or lift a restriction on it, even once they have left the lab.
- Only a manager can create a study, build its orders, set how many sessions use each, or release one.
- Only a manager can take an order back by hand. A researcher's change does so only by a restriction
  that the order breaks, or by a task that joins or leaves.
- A study can only be deleted if it has never had a task.
- Managers invite and disable researchers. An admin is a manager who can also give out roles, and demote or
  disable another admin.

Orders:
- No released order has a barred task anywhere before the task that barred it. A new restriction takes
  back at once any order that breaks it.
- No release goes through for an order with fewer than two tasks. Until testing begins, none goes through
  while a task that bars a withdrawn task is waiting for its researcher's check.
- Every order has each of the study's tasks exactly once, so no task joins or leaves once testing has begun.
- An order that's been used is never rearranged or deleted, and a released one is taken back first.
- An order's number is never given out again.

Sessions:
- A session only starts on a released order of its own study. Nothing else makes an order used.
- A session is never removed, and its order, and who started it and when never change.
- A session gives up its place at most once, and no order has more sessions holding places than are
  planned.
- Ending a session marks each unmarked task, and never overwrites a mark. It never reopens.
- Once a session has ended, its marks change only by a correction from that task's researcher or a
  manager, and none is cleared. No correction is ever altered or lost.
- No session with a task marked Done or Failed is canceled, and a canceled one accepts no change.
- Only a manager can replace a session, and only an Incomplete one. That's final, whatever is corrected
  later. It releases nothing, its order stays used, and it keeps its code and its rows in the download.
- No later edit changes the tasks' names, minutes or notes in a session's run sheet or its rows of the
  download.

Volunteers' codes:
- No volunteer sits the same study twice. A start or a correction is refused if another of the study's
  sessions has that code, unless that session was canceled.
- No newly saved code has an invisible character.
- A session's code changes only by a correction, which changes nothing else about the session and no
  count, and is never altered or lost.

Counts:
- Every count in "All planned" and "Run so far" is weighted by the number of sessions that use each order.
- "Usable data" counts just the Done tasks of ended sessions, replaced ones included, by their actual
  positions and neighbors.
- A suggested swap makes the positions more even, only touches a draft, and never breaks a
  restriction that the order kept.

What's saved is what the screen showed:
- "Add restriction" bars every task that its field shows, or saves nothing.
- No ending, cancellation or release goes through without the changes that its screen showed before it. An
  ending marks only tasks that its dialog listed, and an order is released only in the sequence that showed.

The download:
- A volunteer's code is the code in the session log, and a task's name is as its researcher had written
  it when that session started, unless it could run as a formula.
- No cell runs as a formula.

## Other rules that a user would notice
Tasks and restrictions:
- A study has up to 26 tasks, counting withdrawn ones, and 60 orders of up to 999 sessions each.
- A researcher can edit their task at any time, and it keeps its letter. The screens then show it as it is
  now, apart from earlier sessions' run sheets and entries in the history.
- A task's researcher or a manager can withdraw it, but only its researcher can put it back. Its
  restrictions, and those against it, lie dormant meanwhile and come back with it.
- A task that joins goes last in every order. When one joins or leaves, every released order goes
  back to draft.
- While a restriction's field has typed text that hasn't been chosen, other than spaces, its dialog stays
  open and says to choose that task or remove the text. It never guesses which task was meant.
- Restrictions that contradict each other are accepted, and shown with who can lift them. No order can
  be released until one is lifted. Lifting a restriction releases nothing by itself.
- A researcher is asked to check their restrictions, and asked again when a task joins or any task's notes
  change, including their own. The Orders screen lists who hasn't, and so does the Sessions screen while a
  session can start.
- A check that's due only warns, unless its task bars a withdrawn one. A release's refusal then names each
  such task and its researcher. That wait takes no order back and stops no session.

Orders and counts:
- The button that releases several orders counts only those that can be released, and leaves out a used
  order that has been stopped.
- A used order's number of sessions can change, but not to fewer than have been run.
- An order with fewer than two tasks that an earlier version released can still have sessions, until a
  manager takes it back.
- The planned counts include drafts, and blocked and stopped orders, until their sessions are set to 0
  or to the number run. Suggestions go by the planned counts.
- A set that's built with 0 sessions is arranged as if each of its orders had 1.
- Unevenness is the sum of the squares of the counts. A tie between swaps goes to the one that's better
  for the carry-over. A grid's percentage is 1 minus Cramér's V, rounded down.
- "All planned" and "Run so far" warn of a task that comes last, or follows the same task, in more than
  half of the sessions, with the half rounded up.
- "Usable data" gives each task's total, and has no percentages, warnings, shading or ruled-out cells.

Sessions:
- A new session gets the released order that's furthest behind its plan, and the lowest number in a tie.
  That's the least (run + ½) / planned, so one that has run 1 of 4 goes before one that has run 0 of 1.
  A session counts as run for as long as it holds its place.
- While a session is open, the last mark to arrive for a task stands. One that arrives after the end is
  refused, and so is a second ending.
- Whoever ends a session chooses whether its unmarked tasks become Done or Skipped, unless there are none.
  The ending is refused if a task that its dialog didn't list is unmarked when it arrives. A colleague's new
  mark stands, and doesn't stop it.
- An ended session is Complete if its latest marks are all Done, and otherwise Incomplete. Replaced takes
  the place of either, and Canceled takes the place of any other status.
- A mark's correction needs a reason of up to 200 characters that isn't blank. It's refused if it changes
  nothing, or if the mark is no longer the one that was on the screen.
- "Cancel session" is offered only while no task is marked Done or Failed, whether that's saved or only
  shows. Canceling frees the session's code and any place that it holds, and leaves it out of the counts
  and the download. Its order stays used, and its run sheet keeps its marks and corrections.
- A run sheet's corrections, and its warning of a broken restriction, use the tasks' names of that session.
  People's names needn't differ, and the sheet and the history show today's.
- A printed run sheet has a box for each of a task's three marks, with a tick in the one that's saved. It
  lists the corrections too.
- Sessions that were saved before there were marks are Open and unmarked, unless they were canceled. Those
  from before a session kept its tasks' words have the words from the day of that upgrade.

Volunteers' codes:
- A typed code loses its invisible characters and then the spaces around it. What's left has to have up to
  24 characters and not be blank. A tab or a line break counts as a space.
- Codes are compared without regard to case, full-width or half-width forms, the kind of dash (including
  ー), the kind or number of spaces in a gap, or invisible characters.
- A code can be corrected in any session that isn't canceled, and needs no reason. That's refused if it
  changes nothing, or if the code is no longer the one that was on the screen. A change of only case or
  width always goes through, and two codes that were swapped are mended by way of a spare one.
- A correction frees the earlier code, which then shows only in the run sheet's list of the code's
  corrections. That has the oldest first, each with the earlier code, the new one, who and when.
- In the download, text that begins with an apostrophe isn't a formula. So the codes `=1+1` and `'=1+1` both
  come out as `'=1+1`, and only their sessions' numbers tell them apart.

Waiting for a save:
- A mark, a move and a number of sessions show at once, and are saved afterwards. "End session" and "Cancel
  session" are disabled while a mark or a clearing from that tab is being saved. An order's Release is
  disabled while one of its tasks is lifted, or while a move, a swap or its deletion is being saved. If its
  number of sessions is being saved, the press is accepted and waits. The button that releases several does
  the same for every order on the screen.
- If a mark, a move or a number is refused, or lost after about 30 seconds of an outage, the page shows
  what's saved, and a notice names the task or the order. The buttons stay disabled until that tab makes the
  change again or the notice is dismissed, and a press that was waiting does nothing.

Every screen:
- The page is in English. Names and notes can be in any script.
- Cancel and Escape close a form's dialog, and a click outside it doesn't.
