// What the server saves, and the rules that every change follows. Rows are held in memory, and each
// change is synced to a log on disk before the reply is sent.
import unicode
import server/members
import server/private_rows { Private }
import server/saved_state
import server/store
import ../share/letters { max_tasks, TaskId }
import ../share/marks { Mark, Marks, Status }
import ./history
import ./roles { Role }
import ./rules

// A form shows the message that follows each `where`.
pub type UserName = Text
  where not it.is_blank() and it.char_count() <= 100, "Enter a name of up to 100 characters."

pub type Title = Text
  where not it.is_blank() and it.char_count() <= 80, "Enter a title of up to 80 characters."

pub type Notes = Text where it.char_count() <= 1_000, "Keep this to 1,000 characters."

pub data StudyDetails { title: Title, notes: Notes }

// An order's number is never given out again, even once that order has been deleted.
pub data Study { details: StudyDetails, orders_made: Int = 0 }

pub type TaskName = Text
  where not it.is_blank() and it.char_count() <= 40, "Enter a name of up to 40 characters."

pub type Minutes = Int where 1 <= it <= 240, "Enter from 1 to 240 minutes."

pub data TaskDetails { name: TaskName, minutes: Minutes, notes: Notes }

pub data TaskVersion { task: TaskId, revision: Int }

// A task is withdrawn and never removed, so it comes back with the same restrictions around it.
pub data Task {
  owner_id: Text,
  details: TaskDetails,
  is_withdrawn: Bool = false,
  revision: Int = 1,  // This goes up when its notes on what volunteers see are changed.
  reviewed: List<TaskVersion> = [],  // Its researcher has checked these for restrictions.
}

// What an edit to a task replaced, for the sessions that had already started.
pub data Replaced { details: TaskDetails }

pub type Reason = Text where it.char_count() <= 200, "Keep the reason to 200 characters."

// This leaves room for a balanced square of 25 tasks, which takes 50 orders.
pub const max_orders = 60

pub type Planned = Int where 0 <= it <= 999, "Plan from 0 to 999 sessions."

pub data Order {
  sequence: List<TaskId>,
  planned: Planned,
  is_released: Bool = false,
  is_used: Bool = false,  // A session has started on it, even if that was then canceled.
  run: Size = 0,          // This counts its sessions that hold a place.
} where run <= planned and (is_used or run == 0)

// Only a draft's tasks can be rearranged.
pub fn Order.is_draft(self) -> Bool { not @is_released and not @is_used }

pub type VolunteerCode = Text
  where not it.is_blank() and it.char_count() <= 24, "Enter a code of up to 24 characters."

// A Japanese keyboard may give Ｐ０１７ for P017, and those have to be the same volunteer.
pub fn volunteer_key(code: Str) -> Text { unicode.name_key(unicode.nfkc(code)) }

// A pasted code may have characters that don't show. A tab or a line break counts as a space.
pub fn visible_part(code: Str) -> Text {
  claim utf8_chars(result) == rules.seen_in(code)

  var visible = Text()
  for c in code.chars {
    invariant utf8_chars(visible) + rules.seen_in(_rest) == rules.seen_in(code)

    is_control = c is '\u{0}'..='\u{1f}' | '\u{7f}'..='\u{9f}'
    if c.is_space() or not (is_control or unicode.is_default_ignorable(c)) { visible.push_char(c) }
  }

  visible
}

// Codes that read the same have the same key. A Japanese keyboard may give − or ー for a hyphen.
pub fn look_alike_key(code: Str) -> Text {
  var shown = Text()
  for c in volunteer_key(visible_part(code)).chars {
    is_dash = unicode.category(c) is :dash_punctuation or c is '−' | 'ー'
    shown.push_char(if is_dash { '-' } else { c })
  }

  unicode.words(shown).join(" ")
}

// The volunteer's code belongs to the study, and only `access.volunteer` can read it.
pub data Session {
  study_id: Text,
  order_number: Int,
  volunteer: Private<VolunteerCode>,
  started_by: Text,
  started_at: Moment,
  is_canceled: Bool = false,
  marks: Marks = [none; max_tasks],
  is_ended: Bool = false,
  is_replaced: Bool = false,
}

// A session counts as run for its order until it gives up its place.
pub fn Session.holds_a_place(self) -> Bool { not @is_canceled and not @is_replaced }

// Once a session has ended, each of its tasks has a mark.
pub fn Session.status(self) -> Status {
  if @is_canceled { return :canceled }
  if @is_replaced { return :replaced }
  if not @is_ended { return :open }
  if @marks.any(mark => mark is some(:failed | :skipped)) { :incomplete } else { :complete }
}

pub fn Session.has_shown_a_task(self) -> Bool { @marks.any(mark => mark?.was_shown == true) }

pub type CorrectionReason = Text
  where not it.is_blank() and it.char_count() <= 200, "Give a reason of up to 200 characters."

// A change to a task's mark, after its session had ended.
pub data Correction {
  task: TaskId,
  was: Mark,
  now: Mark,
  by: Text,
  at: Moment,
  reason: CorrectionReason,
}

// A change to a session's code. A mistyped code may be someone else's, so it's private too.
pub data CodeCorrection {
  was: Private<VolunteerCode>,
  now: Private<VolunteerCode>,
  by: Text,
  at: Moment,
}

// `look_alike` isn't unique, since saved sessions may share a key, and the store then wouldn't
// open.
pub data SessionIndexes {
  volunteer: store.Index<(Text, Text)>,
  look_alike: store.Index<(Text, Text)>,
}

// No volunteer sits the same study twice.
pub SessionIndexes is store.Indexes<(Text, Int), Session> {
  fn add_keys(edit self, _key: (Text, Int), session: Session) {
    if session.is_canceled { return }
    code = session.volunteer.read_for_index(@volunteer)
    @volunteer.add_unique((session.study_id, volunteer_key(code)))
    @look_alike.add((session.study_id, look_alike_key(code)))
  }
}

// What one change did to a study, in the words that were true then.
pub data Entry { by: Text, at: Moment, deeds: List<Text> }

// The key has a study's id, a task, and then the task that mustn't come before it.
pub type Restrictions = store.Table<(Text, TaskId, TaskId), Reason>

// The key has a study's id, and the order's number.
pub type Orders = store.Table<(Text, Int), Order>

pub type State {
  // By user id. Show these to others, and not email addresses.
  pub names: store.Table<Text, UserName> = store.Table(),
  pub studies: store.Table<Text, Study> = store.Table(),  // by id

  // Each key from here on begins with the study's id.
  pub tasks: store.Table<(Text, TaskId), Task> = store.Table(),
  pub restrictions: Restrictions = store.Table(),
  pub orders: Orders = store.Table(),
  pub sessions: store.Table<(Text, Int), Session, store.InMemory, SessionIndexes> = store.Table(),
  pub history: store.Table<(Text, Int), Entry> = store.Table(),

  // The key has the task, and then the number of the last session that started before the edit.
  pub past_details: store.Table<(Text, TaskId, Int), Replaced> = store.Table(),

  // Each key has the session's number, and then counts its corrections of that kind from 1.
  pub corrections: store.Table<(Text, Int, Int), Correction> = store.Table(),
  pub code_corrections: store.Table<(Text, Int, Int), CodeCorrection> = store.Table(),
}

pub State is store.Tables

pub const database = saved_state.Database<State>.new()

// Users sign in with an email address that they've shown is theirs. Their session is in a cookie.
pub const store_options: saved_state.Options = saved_state.Options {
  members: members.Options {
    token_transport: :cookie,
    names: :confirmed_emails,
    // So that an admin who leaves can be removed by another.
    top_role: Role.admin.rank(),
  },
}

pub State is saved_state.Stored {
  keeps_members = true
  keeps_jobs = true
  staff_role = Role.manager.rank()  // The lowest rank for an export that takes `Staff`.

  fn add_to_change(before: State, edit after: State, edit tx: saved_state.Tx) {
    history.record(before, edit after, tx)
  }

  // This runs after every change, whichever mutation or job made it. If a rule is broken, nothing
  // is saved. `stet prove` shows that no mutation breaks one that has a `proved require`.
  fn rules(before: State, after: State, edit tx: saved_state.Tx) {
    // A new table won't compile until it's listed here. Give it a rule.
    State {
      names: _,
      studies: _,
      tasks: _,
      restrictions: _,
      orders: _,
      sessions: _,
      history: _,
      past_details: _,
      corrections: _,
      code_corrections: _,
    } = after

    kept_names = tx.keeps_rule(
      "only a manager can set someone else's name",
      rules.names_are_own(before, after, tx),
    )
    proved require kept_names

    kept_studies = tx.keeps_rule(
      "only a manager can change a study",
      rules.studies_are_managed(before, after, tx),
    )
    proved require kept_studies

    kept_tasks =
      tx.keeps_rule("a task stays its researcher's own", rules.tasks_are_own(before, after, tx))
    proved require kept_tasks

    kept_restrictions = tx.keeps_rule(
      "only a task's researcher can add or lift a restriction on it",
      rules.restrictions_are_own(before, after, tx),
    )
    proved require kept_restrictions

    kept_managed = tx.keeps_rule(
      "only a manager can add, delete, plan or release an order",
      rules.orders_are_managed(before, after, tx),
    )
    proved require kept_managed

    kept_take_backs = tx.keeps_rule(
      "a researcher only takes back an order by a restriction, or a task that joins or leaves",
      rules.take_backs_have_a_cause(before, after, tx),
    )
    proved require kept_take_backs

    kept_numbers = tx.keeps_rule(
      "an order's number is never given out again",
      rules.order_numbers_are_new(before, after),
    )
    proved require kept_numbers

    kept_used = tx.keeps_rule(
      "an order that's been used is never edited or deleted",
      rules.used_orders_are_fixed(before, after),
    )
    proved require kept_used

    kept_released = tx.keeps_rule(
      "a released order is taken back before it's edited or deleted",
      rules.released_orders_are_fixed(before, after),
    )
    proved require kept_released

    kept_waits = tx.keeps_rule(
      "a release waits for the check of a task that bars a withdrawn one",
      rules.releases_wait_for_checks(before, after),
    )
    proved require kept_waits

    kept_lengths = tx.keeps_rule(
      "an order needs two tasks to be released",
      rules.releases_have_two_tasks(before, after),
    )
    proved require kept_lengths

    kept_starts = tx.keeps_rule(
      "a session starts on a released order, and uses it",
      rules.sessions_use_released_orders(before, after),
    )
    proved require kept_starts

    kept_uses = tx.keeps_rule(
      "only a session marks an order as used",
      rules.only_sessions_use_orders(before, after),
    )
    proved require kept_uses

    kept_records = tx.keeps_rule(
      "a session's record is never removed or rewritten",
      rules.sessions_are_fixed(before, after),
    )
    proved require kept_records

    kept_marks = tx.keeps_rule(
      "only a session's own tasks are marked",
      rules.marks_are_of_own_tasks(before, after),
    )
    proved require kept_marks

    kept_endings = tx.keeps_rule(
      "ending a session marks every task, and overwrites no mark",
      rules.endings_fill_the_gaps(before, after),
    )
    proved require kept_endings

    kept_ended_marks = tx.keeps_rule(
      "an ended session's marks change only by a correction",
      rules.ended_marks_are_corrected(before, after),
    )
    proved require kept_ended_marks

    kept_corrections = tx.keeps_rule(
      "a correction is never altered or lost",
      rules.corrections_are_fixed(before, after),
    )
    proved require kept_corrections

    kept_accounts = tx.keeps_rule(
      "a correction says what changed, who changed it and when",
      rules.corrections_are_true(before, after, tx),
    )
    proved require kept_accounts

    kept_correctors = tx.keeps_rule(
      "only a task's researcher or a manager can correct its mark",
      rules.corrections_are_own(before, after, tx),
    )
    proved require kept_correctors

    kept_codes = tx.keeps_rule(
      "a session's code changes only by a correction",
      rules.codes_are_corrected(before, after),
    )
    proved require kept_codes

    kept_rest = tx.keeps_rule(
      "correcting a code changes nothing else about the session",
      rules.codes_change_alone(before, after),
    )
    proved require kept_rest

    kept_code_corrections = tx.keeps_rule(
      "a code's correction is never altered or lost",
      rules.code_corrections_are_fixed(before, after),
    )
    proved require kept_code_corrections

    kept_code_accounts = tx.keeps_rule(
      "a code's correction says what changed, who changed it and when",
      rules.code_corrections_are_true(before, after, tx),
    )
    proved require kept_code_accounts

    kept_replacements = tx.keeps_rule(
      "only a manager can replace a session, and only an Incomplete one",
      rules.replacements_are_managed(before, after, tx),
    )
    proved require kept_replacements

    kept_details = tx.keeps_rule(
      "a session keeps its tasks' details",
      rules.replaced_details_are_kept(before, after),
    )
    proved require kept_details

    kept_team =
      tx.keeps_rule("only its team can run a study", rules.sessions_are_by_team(before, after, tx))
    proved require kept_team

    kept_history =
      tx.keeps_rule("the history is never rewritten", rules.history_is_fixed(before, after))
    proved require kept_history

    is_in_sequence = rules.sequences_are_managed(before, after, tx)
    tx.guard_rule("only a manager can rearrange an order", is_in_sequence)

    // The rules look only at the rows that changed, so this shows that they're enough for all of
    // them. The `if` leaves out the tests that break a rule on purpose.
    if not tx.skips_proof {
      proved require if rules.spoils_no_task(before) { rules.spoils_no_task(after) }
      proved require if rules.runs_each_task_once(before) { rules.runs_each_task_once(after) }

      // This rests on the line above, since a task that joins mustn't be in an order already.
      proved require if rules.runs_each_task_once(before) { is_in_sequence }

      proved require if rules.keeps_only_the_past(before) { rules.keeps_only_the_past(after) }
      proved require if rules.keeps_only_the_past(before) {
        rules.keeps_what_was_seen(before, after)
      }

      proved require rules.changes_no_result_quietly(before, after, tx)
      proved require rules.changes_no_code_quietly(before, after, tx)
      proved require rules.saves_no_invisible_character(before, after)
      proved require if rules.marks_fit_their_orders(before) { rules.marks_fit_their_orders(after) }
    }
  }

  // These are tested after every change too, and on all the rows when a new release starts.
  fn invariants(before: State, after: State, edit checks: saved_state.Checks) {
    kept_homes = checks.keeps_rule(
      "a study that has had a task is never deleted",
      rules.tasks_have_a_study(before, after),
    )
    proved require kept_homes

    kept_releases = checks.keeps_rule(
      "no order is released while it breaks a restriction",
      rules.releases_keep_restrictions(before, after),
    )
    proved require kept_releases

    kept_runs =
      checks.keeps_rule("an order's count of sessions is right", rules.runs_add_up(before, after))
    proved require kept_runs

    kept_filing = checks.keeps_rule(
      "a session, its order and its volunteer's code belong to one study",
      rules.sessions_have_one_study(before, after),
    )
    proved require kept_filing

    kept_data = checks.keeps_rule(
      "no session with a task that's Done or Failed is canceled",
      rules.canceled_sessions_showed_nothing(before, after),
    )
    proved require kept_data

    checks.guard_rule("an order has each task once", rules.orders_are_complete(before, after))
  }
}
