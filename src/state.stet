// What the server saves, and the rules that every change follows. Rows are held in memory, and each
// change is synced to a log on disk before the reply is sent.
import server/members
import server/private_rows { Private }
import server/saved_state
import server/store
import ../share/letters { max_tasks, TaskId }
import ../share/marks { Mark, Marks, Status }
import ./history
import ./roles { Role }
import ./rules/codes as code_rules
import ./rules/marks as mark_rules
import ./rules/orders as order_rules
import ./rules/sessions as session_rules
import ./rules/studies as study_rules
import ./rules/tasks as task_rules
import ./volunteer_codes { look_alike_key, volunteer_key, VolunteerCode }

// A form shows the message that follows each `where`.
pub type UserName = Text
  where not it.is_blank() and it.char_count() <= 100, "Enter a name of up to 100 characters."

pub type Title = Text
  where not it.is_blank() and it.char_count() <= 80, "Enter a title of up to 80 characters."

pub type Notes = Text where it.char_count() <= 1_000, "Keep this to 1,000 characters."

pub data StudyDetails { title: Title, notes: Notes }

// An order's number is never given out again, even once that order has been deleted.
pub data Study { details: StudyDetails, orders_made: Int = 0 }

pub type TaskName = Text
  where not it.is_blank() and it.char_count() <= 40, "Enter a name of up to 40 characters."

pub type Minutes = Int where 1 <= it <= 240, "Enter from 1 to 240 minutes."

pub data TaskDetails { name: TaskName, minutes: Minutes, notes: Notes }

pub data TaskVersion { task: TaskId, revision: Int }

// A task is withdrawn and never removed, so it comes back with the same restrictions around it.
pub data Task {
  owner_id: Text,
  details: TaskDetails,
  is_withdrawn: Bool = false,
  revision: Int = 1,  // This goes up when its notes on what volunteers see are changed.
  reviewed: List<TaskVersion> = [],  // Its researcher has reviewed these for restrictions.
}

// A task's details before an edit, for the sessions that had already started.
pub data PastDetails { details: TaskDetails }

pub type Reason = Text where it.char_count() <= 200, "Keep the reason to 200 characters."

// This leaves room for a balanced square of 25 tasks, which takes 50 orders.
pub const max_orders = 60

pub type Planned = Int where 0 <= it <= 999, "Plan from 0 to 999 sessions."

pub data Order {
  sequence: List<TaskId>,
  planned: Planned,
  is_released: Bool = false,
  is_used: Bool = false,  // A session has started on it, even if that was then canceled.
  run: Size = 0,          // This counts its sessions that hold a place.
} where run <= planned and (is_used or run == 0)

// Only a draft's tasks can be rearranged.
pub fn Order.is_draft(self) -> Bool { not @is_released and not @is_used }

// The volunteer's code belongs to the study, and only `access.volunteer` can read it.
pub data Session {
  study_id: Text,
  order_number: Int,
  volunteer: Private<VolunteerCode>,
  started_by: Text,
  started_at: Moment,
  is_canceled: Bool = false,
  marks: Marks = [none; max_tasks],
  is_ended: Bool = false,
  is_replaced: Bool = false,
}

// A session counts as run for its order until it gives up its place.
pub fn Session.holds_a_place(self) -> Bool { not @is_canceled and not @is_replaced }

// Once a session has ended, each of its tasks has a mark.
pub fn Session.status(self) -> Status {
  if @is_canceled { return :canceled }
  if @is_replaced { return :replaced }
  if not @is_ended { return :open }
  if @marks.any(mark => mark is some(:failed | :skipped)) { :incomplete } else { :complete }
}

pub fn Session.has_shown_a_task(self) -> Bool { @marks.any(mark => mark?.was_shown == true) }

pub type CorrectionReason = Text
  where not it.is_blank() and it.char_count() <= 200, "Give a reason of up to 200 characters."

// A change to a task's mark, after its session had ended.
pub data Correction {
  task: TaskId,
  was: Mark,
  now: Mark,
  by: Text,
  at: Moment,
  reason: CorrectionReason,
}

// A change to a session's code. A mistyped code may be someone else's, so it's private too.
pub data CodeCorrection {
  was: Private<VolunteerCode>,
  now: Private<VolunteerCode>,
  by: Text,
  at: Moment,
}

// `look_alike` isn't unique, since saved sessions may share a key, and the store then wouldn't
// open.
pub data SessionIndexes {
  volunteer: store.Index<(Text, Text)>,
  look_alike: store.Index<(Text, Text)>,
}

// No volunteer sits the same study twice.
pub SessionIndexes is store.Indexes<(Text, Int), Session> {
  fn add_keys(edit self, _key: (Text, Int), session: Session) {
    if session.is_canceled { return }
    code = session.volunteer.read_for_index(@volunteer)
    @volunteer.add_unique((session.study_id, volunteer_key(code)))
    @look_alike.add((session.study_id, look_alike_key(code)))
  }
}

// What one change did to a study, in the words that were true then.
pub data Entry { by: Text, at: Moment, deeds: List<Text> }

// The key has a study's id, a task, and then the task that mustn't come before it.
pub type Restrictions = store.Table<(Text, TaskId, TaskId), Reason>

// The key has a study's id, and the order's number.
pub type Orders = store.Table<(Text, Int), Order>

pub type State {
  // By user id. Show these to others, and not email addresses.
  pub names: store.Table<Text, UserName> = store.Table(),
  pub studies: store.Table<Text, Study> = store.Table(),  // by id

  // Each key from here on begins with the study's id.
  pub tasks: store.Table<(Text, TaskId), Task> = store.Table(),
  pub restrictions: Restrictions = store.Table(),
  pub orders: Orders = store.Table(),
  pub sessions: store.Table<(Text, Int), Session, store.InMemory, SessionIndexes> = store.Table(),
  pub history: store.Table<(Text, Int), Entry> = store.Table(),

  // The key has the task, and then the number of the last session that started before the edit.
  pub past_details: store.Table<(Text, TaskId, Int), PastDetails> = store.Table(),

  // Each key has the session's number, and then counts its corrections of that kind from 1.
  pub corrections: store.Table<(Text, Int, Int), Correction> = store.Table(),
  pub code_corrections: store.Table<(Text, Int, Int), CodeCorrection> = store.Table(),
}

pub State is store.Tables

pub const database = saved_state.Database<State>.new()

// Users sign in with an email address that they've shown is theirs. Their session is in a cookie.
pub const store_options: saved_state.Options = saved_state.Options {
  members: members.Options {
    token_transport: :cookie,
    names: :confirmed_emails,
    // So that an admin who leaves can be removed by another.
    top_role: Role.admin.rank(),
  },
}

pub State is saved_state.Stored {
  keeps_members = true
  keeps_jobs = true
  staff_role = Role.manager.rank()  // The lowest rank for an export that takes `Staff`.

  fn add_to_change(before: State, edit after: State, edit tx: saved_state.Tx) {
    history.record(before, edit after, tx)
  }

  // This runs after every change, whichever mutation or job made it. If a rule is broken, nothing
  // is saved, and `stet prove` shows that no change breaks one. Each subject's rules are in one
  // file of rules/, in the order that they have here.
  fn rules(before: State, after: State, edit tx: saved_state.Tx) {
    // A new table won't compile until it's listed here. Give it a rule.
    State {
      names: _,
      studies: _,
      tasks: _,
      restrictions: _,
      orders: _,
      sessions: _,
      history: _,
      past_details: _,
      corrections: _,
      code_corrections: _,
    } = after

    study_rules.names_are_own(before, after, edit tx)
    study_rules.studies_are_managed(before, after, edit tx)
    study_rules.history_is_fixed(before, after, edit tx)

    task_rules.tasks_are_own(before, after, edit tx)
    task_rules.restrictions_are_own(before, after, edit tx)
    task_rules.past_details_are_kept(before, after, edit tx)

    order_rules.orders_are_managed(before, after, edit tx)
    order_rules.take_backs_have_a_cause(before, after, edit tx)
    order_rules.order_numbers_are_new(before, after, edit tx)
    order_rules.used_orders_are_fixed(before, after, edit tx)
    order_rules.released_orders_are_fixed(before, after, edit tx)
    order_rules.releases_wait_for_reviews(before, after, edit tx)
    order_rules.releases_have_two_tasks(before, after, edit tx)
    is_in_sequence = order_rules.sequences_are_managed(before, after, edit tx)

    session_rules.sessions_use_released_orders(before, after, edit tx)
    session_rules.only_sessions_use_orders(before, after, edit tx)
    session_rules.sessions_are_fixed(before, after, edit tx)
    session_rules.replacements_are_managed(before, after, edit tx)
    session_rules.sessions_are_by_team(before, after, edit tx)

    mark_rules.marks_are_of_own_tasks(before, after, edit tx)
    mark_rules.endings_fill_the_gaps(before, after, edit tx)
    mark_rules.ended_marks_are_corrected(before, after, edit tx)
    mark_rules.corrections_are_fixed(before, after, edit tx)
    mark_rules.corrections_are_true(before, after, edit tx)
    mark_rules.corrections_are_own(before, after, edit tx)

    code_rules.codes_are_corrected(before, after, edit tx)
    code_rules.codes_change_alone(before, after, edit tx)
    code_rules.code_corrections_are_fixed(before, after, edit tx)
    code_rules.code_corrections_are_true(before, after, edit tx)

    // The rules look only at the rows that changed, so this shows that they're enough for all of
    // them. The `if` leaves out the tests that break a rule on purpose.
    if not tx.skips_proof {
      proved require if task_rules.keeps_only_the_past(before) {
        task_rules.keeps_only_the_past(after)
      }

      proved require if task_rules.keeps_only_the_past(before) {
        task_rules.keeps_what_was_seen(before, after)
      }

      proved require if order_rules.spoils_no_task(before) { order_rules.spoils_no_task(after) }
      proved require if order_rules.runs_each_task_once(before) {
        order_rules.runs_each_task_once(after)
      }

      // This rests on the line above, since a task that joins mustn't be in an order already.
      proved require if order_rules.runs_each_task_once(before) { is_in_sequence }

      proved require if mark_rules.marks_fit_their_orders(before) {
        mark_rules.marks_fit_their_orders(after)
      }

      proved require mark_rules.changes_no_result_quietly(before, after, tx)

      proved require code_rules.changes_no_code_quietly(before, after, tx)
      proved require code_rules.saves_no_invisible_character(before, after)
    }
  }

  // These are tested after every change too, and on all the rows when a new release starts.
  fn invariants(before: State, after: State, edit checks: saved_state.Checks) {
    // This one is written out, since the others only pass their proofs on to each change through a
    // function that has a `proved require` of its own.
    holds = study_rules.tasks_have_a_study(before, after)
    kept = checks.keeps_rule("a study that has had a task is never deleted", holds)
    proved require kept

    order_rules.releases_keep_restrictions(before, after, edit checks)
    order_rules.orders_are_complete(before, after, edit checks)

    session_rules.runs_add_up(before, after, edit checks)
    session_rules.sessions_have_one_study(before, after, edit checks)
    session_rules.canceled_sessions_showed_nothing(before, after, edit checks)
  }
}
