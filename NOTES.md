# Notes

A *study* is one shared testing session and everything planned for it. A *session* is one volunteer
sitting through it, in one of its *orders*.

## Open questions
1. **What if a researcher adds a restriction that a released order breaks?** The restriction wins.
   The order is taken back at once, and no more sessions start on it.
2. **Does changing a used order's number of sessions count as editing it?** We say no, since a lab
   has to be able to recruit more or stop early. It can't go below the number that have been run.
3. **Can a task join or leave once testing has begun?** We say no, since used orders can't be edited
   and the counts would mix sessions of different lengths. The lab starts a new study.
4. **Does "before" mean directly before?** We read it as anywhere earlier in the session, since a
   volunteer remembers a face for longer than one task.
5. **Does the lab want the page in Japanese?** It's in English. Names and notes can be in any script.

## Rules that must always hold
Who may see what:
- Only people whom the lab has invited can sign in, and a visitor sees nothing.
- Everyone in the lab sees every study's tasks, restrictions, orders and counts.
- Only a study's team sees its volunteers' codes. That's the lab managers, and the researchers who
  have a task in it.

Who may do what:
- Anyone in the lab can put a task of their own into a study, and only they can edit it.
- Only a task's researcher can add or lift a restriction on it. A manager or an admin can't.
- Only a manager can create a study, build its orders, set how many sessions use each, or release one.
- Only a study's team can start or cancel its sessions.
- An admin is a manager who can also give out roles.

Orders:
- No order is released while it breaks a restriction.
- Every order has each of the study's tasks exactly once.
- An order that's been used is never edited or deleted, and a released one is taken back first.
- A session only starts on a released order, and never beyond the number planned for it.
- No volunteer sits the same study twice.
- The record of a session is never removed or rewritten. It can only be marked as canceled.

Counts:
- Every count is weighted by the number of sessions that use each order.
- A suggested swap makes the positions more even, only touches an order that can be edited, and never
  breaks a restriction that the order kept.
