# Notes

## Open questions
- Once a change has been lost, may its ending or release go through while the notice is still showing? The
  ticket doesn't say. It can't, so that a press that was meant for the lost change's screen does no harm.
  That costs one more press, to dismiss the notice.
- REVIEWS.md has the reviews' questions for the owner, which stay as they stand.

## Rules that must always hold
A *study* is one shared testing session and everything planned for it. A *session* is one volunteer
sitting through it, in one of its *orders*. A *draft* is an order that's neither released nor used.
A task's *mark* in a session is Done, Failed (shown, but its data can't be used) or Skipped (never
shown). A session *holds a place* in its order's plan until it's replaced or canceled.

Who may see what:
- Only people whom the lab has invited can sign in, and a visitor sees nothing.
- Everyone in the lab sees every study's tasks, restrictions, orders, counts and history.
- Only a study's team sees its volunteers' codes, including those that have been corrected. That's the
  lab managers, and the researchers who have a task in it.
- Only the team sees a session's marks and its corrections. They stay out of the history.

Who may do what:
- Anyone in the lab can put a task of their own into a study, and only they can edit it.
- Only a task's researcher can add or lift a restriction on it. A manager or an admin can't.
- Only a manager can create a study, build its orders, set how many sessions use each, or release one.
- Only a manager can take an order back by hand. A researcher's change does so only by a restriction
  that the order breaks, or by a task that joins or leaves.
- Only a study's team can start, mark, end or cancel its sessions, or correct their codes.
- Only a manager can replace a session, and only an Incomplete one.
- A study can only be deleted if it has never had a task.
- An admin is a manager who can also give out roles.

Orders:
- No order is released while it breaks a restriction.
- Until testing begins, no release goes through while a task that bars a withdrawn task is waiting for
  its researcher's check.
- No release of an order with fewer than two tasks goes through.
- Every order has each of the study's tasks exactly once.
- An order that's been used is never edited or deleted, and a released one is taken back first.
- An order's number is never given out again.

Sessions:
- A session only starts on a released order of its own study. Nothing else makes an order used.
- A session gives up its place at most once, and no order has more sessions holding places than are
  planned.
- No volunteer sits the same study twice, even if their session was replaced.
- A session is never removed, and its order, and who started it and when never change.
- A session's code changes only by a correction from its study's team, and no such correction is ever
  altered or lost.
- No newly saved code has an invisible character.
- Correcting a code changes nothing else about the session, and no count.
- No session with a task marked Done or Failed is canceled, and a canceled one accepts no change.
- Ending a session marks each unmarked task, and never overwrites a mark. It never reopens.
- Once a session has ended, its marks change only by a correction from that task's researcher or a
  manager, and none is cleared. No correction is ever altered or lost.
- Replacing a session is final, whatever is corrected later, and releases nothing.
- No later edit changes the tasks' names, minutes or notes in a session's run sheet or its rows of the
  download.

Counts:
- Every count in "All planned" and "Run so far" is weighted by the number of sessions that use each order.
- "Usable data" counts just the Done tasks of ended sessions, replaced ones included, by their actual
  positions and neighbors.
- A suggested swap makes the positions more even, only touches a draft, and never breaks a
  restriction that the order kept.

What's saved is what the screen showed:
- "Add restriction" bars every task that its field shows, or saves nothing.
- No ending, cancellation or release goes through without the changes that its screen showed before it.
- An ending marks only tasks that its dialog listed.
- An order is released in the sequence that showed when the button was pressed, or not at all.

The download:
- A volunteer's code is the code in the session log, and a task's name is as its researcher had written
  it when that session started, unless it could run as a formula.
- No cell runs as a formula.

## Other rules that a user would notice
- A study has up to 26 tasks, counting withdrawn ones, and 60 orders of up to 999 sessions each.
- A task keeps its letter.
- A researcher can edit their task at any time, and no order is taken back for it.
- A run sheet's corrections, and its warning of a broken restriction, use the tasks' names of that session
  too. People's names on the sheet are today's.
- A task's researcher or a manager can withdraw it, but only its researcher can put it back. Its
  restrictions, and those against it, lie dormant meanwhile and come back with it.
- A task that joins goes last in every order. When one joins or leaves, every released order goes
  back to draft.
- While a restriction's field has typed text that hasn't been chosen, other than spaces, its dialog stays
  open and says to choose that task or remove the text. It never guesses which task was meant.
- Restrictions that contradict each other are accepted, and shown with who can lift them. No order can
  be released until one is lifted.
- The button that releases several orders counts only those that can be released, and leaves out a used
  order that has been stopped.
- An order's Release is disabled while one of its tasks is lifted, or while a move, a swap or its deletion
  from that tab is being saved. If its number of sessions is being saved, the press is accepted and waits.
  The button that releases several does the same for every order on the screen.
- If a move or a number of sessions is lost or refused, a notice names the order until it's dismissed or that
  tab makes such a change again. Releasing that order is disabled until then, and a press that was waiting
  does nothing.
- Lifting a restriction doesn't release anything. A manager has to do that again.
- A researcher is asked to confirm their restrictions, and asked again when a task joins or any
  task's notes change, including their own. The Orders screen lists who hasn't, and so does the Sessions
  screen while a session can start. That doesn't stop one.
- A check that's due only holds up a study's releases if its task bars a withdrawn one, so that an absent
  researcher seldom can. The refusal names each such task and its researcher. The wait takes no order
  back, so a session can still start on one that was released before it.
- The planned counts include drafts, and blocked and stopped orders, until their sessions are set to 0
  or to the number run. Suggestions go by the planned counts.
- A set that's built with 0 sessions is arranged as if each of its orders had 1.
- Unevenness is the sum of the squares of the counts. A tie between swaps goes to the one that's better
  for the carry-over. A grid's percentage is 1 minus Cramér's V, rounded down.
- "All planned" and "Run so far" warn of a task that comes last, or follows the same task, in more than
  half of the sessions, with the half rounded up.
- "Usable data" gives each task's total, and has no percentages, warnings, shading or ruled-out cells.
  Everyone sees it, so someone who watches it change can work out how a session went, but not whose it was.
- A new session gets the released order that's furthest behind its plan, and the lowest number in a tie.
  That's the least (run + ½) / planned, so one that has run 1 of 4 goes before one that has run 0 of 1.
  A session counts as run for as long as it holds its place.
- While a session is open, the last mark to arrive for a task stands. One that arrives after the end is
  refused, and so is a second ending.
- Whoever ends a session chooses whether its unmarked tasks become Done or Skipped, unless there are none.
  The ending is refused if a task that its dialog didn't list is unmarked when it arrives. A colleague's new
  mark stands, and doesn't stop it.
- An ended session is Complete if its latest marks are all Done, and otherwise Incomplete. Replaced takes
  the place of either, and Canceled takes the place of any other status.
- A mark's correction needs a reason of up to 200 characters that isn't blank. It's refused if it changes
  nothing, or if the mark is no longer the one that was on the screen.
- At a start and in a correction, a code loses its invisible characters and then the spaces around it. What's
  left has to have up to 24 characters and not be blank. A tab or a line break counts as a space. A code
  that an earlier version saved stays as it is until it's corrected.
- A code can be corrected in any session that isn't canceled, and needs no reason. That's refused if it
  changes nothing, or if the code is no longer the one that was on the screen.
- A code's correction is refused if another session that isn't canceled has the new code, so two codes
  that were swapped are mended by way of a spare one. A change of only case or width always goes through.
- Correcting a code frees the earlier one, which then shows only in the run sheet's list of the code's
  corrections. That has the oldest first, each with the earlier code, the new one, who and when.
- "Cancel session" is offered only while no task is marked Done or Failed, whether that's saved or only shows.
- "End session" and "Cancel session" are disabled while a mark or a clearing from that tab is being saved.
  If one is lost or refused, the sheet shows the saved mark, and a notice names the task until it's dismissed
  or that tab marks the task again. Both buttons stay disabled until then.
- A replaced session keeps its volunteer's code and its rows in the download, and its order stays used.
  Replacing it again is refused.
- Canceling a session frees its volunteer's code and any place that it holds, and leaves it out of the
  counts and the spreadsheet. Its order stays used, and its run sheet keeps its marks and corrections.
- Sessions that were saved before there were marks are Open and unmarked, unless they were canceled.
- Volunteers' codes are compared without regard to case, full-width or half-width forms, the kind of
  dash (including ー), the kind or number of spaces in a gap, or invisible characters.
- In the download, a plain signed number such as `-1` isn't a formula, and nor is text that begins with
  an apostrophe. So the codes `=1+1` and `'=1+1` both come out as `'=1+1`, and only their sessions'
  numbers tell them apart.
- A printed run sheet has a box for each of a task's three marks, with a tick in the one that's saved.
- Cancel and Escape close a form's dialog, and a click outside it doesn't.

The owner has decided these:
- A code is never corrected to another session's, unless that session was canceled.
- If a researcher adds a restriction that a released order breaks, the restriction wins. The order is
  taken back at once, and no more sessions start on it.
- Changing a used order's number of sessions doesn't count as editing it, since a lab has to be able to
  recruit more or stop early. It can't go below the number that have been run.
- A task can't join or leave once testing has begun, since used orders can't be edited and the counts
  would mix sessions of different lengths. The lab starts a new study.
- An order with fewer than two tasks that an earlier version released stays released, and a session can
  start on it, until a manager takes it back.
- "Before" means anywhere earlier in the session, since a volunteer remembers a face for longer than
  one task.
- If a researcher leaves with a restriction in place, nobody else can lift it. A manager can withdraw
  their task until testing begins, and after that has to build orders that keep it.
- The page is in English. Names and notes can be in any script.
- Anyone in the lab can add a task without a manager's agreement.
- People's names needn't differ, and the history shows today's names.
- In the download, a name with a space before a formula stays as written.
- Accounts have no quota, since every member is invited and can be disabled.
