// What each rule in `State.rules` and `State.invariants` means. Each function is given the data as
// it was before a change and as it is after, and says whether the change keeps the rule.
// They're inline so that the prover can follow them through a mutation's loops.
import unicode
import server/private_rows { Private }
import server/saved_state { Tx }
import ../share/letters { all_tasks, TaskId }
import ./past_details
import ./plan
import ./precedence { Restriction }
import ./reviews
import ./roles { Role }
import ./sessions
import ./state { Order, Orders, Session, State, Task, TaskDetails, VolunteerCode }

fn is_by_manager(tx: Tx) -> Bool { tx.role >= Role.manager.rank() }

pub inline fn names_are_own(before: State, after: State, tx: Tx) -> Bool {
  is_by_manager(tx) or after.names.all_changes(before.names, (id, _, _) => id == tx.user_id)
}

pub inline fn studies_are_managed(before: State, after: State, tx: Tx) -> Bool {
  is_by_manager(tx) or after.studies.all_changes(before.studies, (_, _, _) => false)
}

// A task is never removed, so this also keeps every study that has ever had one.
pub inline fn tasks_have_a_study(before: State, after: State) -> Bool {
  after.tasks.all_changes(before.tasks, (key, old_task, _) => {
    old_task is not none or after.studies.has(key.0)
  })
    and after.studies.all_changes(before.studies, (id, _, new_study) => {
      new_study is not none or after.tasks.count_under(id) == 0
    })
}

// All that a manager can do to someone else's task is withdraw it.
pub inline fn tasks_are_own(before: State, after: State, tx: Tx) -> Bool {
  after.tasks.all_changes(before.tasks, (_, old_task, new_task) => {
    task = new_task else return false
    previous = old_task else return task.owner_id == tx.user_id
    if task.owner_id != previous.owner_id { return false }
    task.owner_id == tx.user_id
      or (is_by_manager(tx) and task == Task { ..previous, is_withdrawn: true })
  })
}

pub inline fn restrictions_are_own(before: State, after: State, tx: Tx) -> Bool {
  after.restrictions.all_changes(before.restrictions, (key, _, _) => {
    before.tasks.get((key.0, key.1)) is some(task) and task.owner_id == tx.user_id
  })
}

pub inline fn orders_are_managed(before: State, after: State, tx: Tx) -> Bool {
  is_by_manager(tx) or after.orders.all_changes(before.orders, (_, old_order, new_order) => {
    new_order?.planned == old_order?.planned
      and (new_order?.is_released != true or old_order?.is_released == true)
  })
}

// A researcher's change takes an order back only by barring its sequence, or by having a task join
// or leave its study.
pub inline fn take_backs_have_a_cause(before: State, after: State, tx: Tx) -> Bool {
  is_by_manager(tx) or after.orders.all_changes(before.orders, (key, old_order, new_order) => {
    (some(previous), some(order)) = (old_order, new_order) else return true
    not previous.is_released
      or order.is_released
      or plan.first_broken(after.restrictions, key.0, previous.sequence) is not none
      or not has_same_tasks(before, after, key.0)
  })
}

inline fn has_same_tasks(before: State, after: State, study_id: Str) -> Bool {
  after.tasks.all_changes(before.tasks, (key, old_task, new_task) => {
    key.0 != study_id or (old_task?.is_withdrawn else true) == (new_task?.is_withdrawn else true)
  })
}

// A study's count of the orders that it has made never goes down, and a new order's number is one
// that the count has just passed.
pub inline fn order_numbers_are_new(before: State, after: State) -> Bool {
  after.studies.all_changes(before.studies, (_, old_study, new_study) => {
    (old_study?.orders_made else 0) <= (new_study?.orders_made else 0)
  })
    and after.orders.all_changes(before.orders, (key, old_order, _) => {
      old_order is not none or orders_made(before, key.0) < key.1 <= orders_made(after, key.0)
    })
}

fn orders_made(db: State, study_id: Str) -> Int { db.studies.get(study_id)?.orders_made else 0 }

// A researcher's task may join an order or leave it, but the tasks that stay don't change places.
pub inline fn sequences_are_managed(before: State, after: State, tx: Tx) -> Bool {
  is_by_manager(tx) or after.orders.all_changes(before.orders, (_, old_order, new_order) => {
    (some(previous), some(order)) = (old_order, new_order) else return true
    keeps_places(previous.sequence, order.sequence)
  })
}

pub fn keeps_places(before: [TaskId], after: [TaskId]) -> Bool {
  claim if before == after { result }

  after.filter(task => before.has(task)) == before.filter(task => after.has(task))
}

pub inline fn used_orders_are_fixed(before: State, after: State) -> Bool {
  after.orders.all_changes(before.orders, (_, old_order, new_order) => {
    previous = old_order else return true
    not previous.is_used
      or (new_order is some(order) and order.is_used and order.sequence == previous.sequence)
  })
}

// `runs_add_up` ties `run` to the sessions' records, so this takes a record too.
pub inline fn only_sessions_use_orders(before: State, after: State) -> Bool {
  after.orders.all_changes(before.orders, (_, old_order, new_order) => {
    order = new_order else return true
    not order.is_used or old_order?.is_used == true or order.run > 0
  })
}

pub inline fn released_orders_are_fixed(before: State, after: State) -> Bool {
  after.orders.all_changes(before.orders, (_, old_order, new_order) => {
    previous = old_order else return true
    not previous.is_released
      or (new_order is some(order)
        and (not order.is_released or order.sequence == previous.sequence))
  })
}

pub inline fn releases_wait_for_checks(before: State, after: State) -> Bool {
  after.orders.all_changes(before.orders, (key, old_order, new_order) => {
    not is_release(old_order, new_order) or reviews.holding_up(before, key.0).is_empty()
  })
}

// This isn't an invariant, since saved data may have such an order, and still has to open.
pub inline fn releases_have_two_tasks(before: State, after: State) -> Bool {
  after.orders.all_changes(before.orders, (_, old_order, new_order) => {
    order = new_order else return true
    not is_release(old_order, new_order) or order.sequence.size >= 2
  })
}

fn is_release(old_order: Order?, new_order: Order?) -> Bool {
  new_order?.is_released == true and old_order?.is_released != true
}

pub inline fn sessions_use_released_orders(before: State, after: State) -> Bool {
  after.sessions.all_new_values(
    before.sessions,
    session => (copy session.study_id, session.order_number),
    key => after.orders.get(key) is some(order) and order.is_released and order.is_used,
  )
}

// What's recorded at a session's start stays, apart from its code, which has its own rules. Ending
// it and replacing it are final, and nothing changes once it has been canceled.
pub inline fn sessions_are_fixed(before: State, after: State) -> Bool {
  after.sessions.all_changes(before.sessions, (_, old_session, new_session) => {
    previous = old_session else return true
    session = new_session else return false
    not previous.is_canceled
      and session == Session {
        ..previous,
        volunteer: session.volunteer,
        marks: session.marks,
        is_ended: previous.is_ended or session.is_ended,
        is_replaced: previous.is_replaced or session.is_replaced,
        is_canceled: session.is_canceled,
      }
  })
}

pub inline fn marks_are_of_own_tasks(before: State, after: State) -> Bool {
  after.sessions.all_changes(before.sessions, (_, old_session, new_session) => {
    session = new_session else return true
    order = after.orders.get((session.study_id, session.order_number))
    all_tasks.all(task => {
      session.marks[task] == old_session?.marks[task] or order?.sequence.has(task) == true
    })
  })
}

pub inline fn endings_fill_the_gaps(before: State, after: State) -> Bool {
  after.sessions.all_changes(before.sessions, (_, old_session, new_session) => {
    session = new_session else return true
    if not session.is_ended or old_session?.is_ended == true { return true }
    order = after.orders.get((session.study_id, session.order_number)) else return false
    order.sequence.all(task => match old_session?.marks[task] {
      some(mark) => session.marks[task] == mark
      none => session.marks[task] is some(:done | :skipped)
    })
  })
}

pub inline fn ended_marks_are_corrected(before: State, after: State) -> Bool {
  after.sessions.all_changes(before.sessions, (key, old_session, new_session) => {
    (some(previous), some(session)) = (old_session, new_session) else return true
    if not previous.is_ended { return true }
    next = (copy key.0, key.1, before.corrections.count_under(key) + 1)
    corrected = if before.corrections.has(next) { none } else { after.corrections.get(next)?.task }
    all_tasks.all(task => session.marks[task] == previous.marks[task] or corrected == task)
  })
}

pub inline fn corrections_are_fixed(before: State, after: State) -> Bool {
  after.corrections.all_old_rows(before.corrections, _ => false)
}

pub inline fn corrections_are_true(before: State, after: State, tx: Tx) -> Bool {
  after.corrections.all_changes(before.corrections, (key, _, new_row) => {
    correction = new_row else return true
    previous = before.sessions.get((key.0, key.1)) else return false
    previous.is_ended
      and previous.marks[correction.task] == correction.was
      and after.sessions.get((key.0, key.1))?.marks[correction.task] == correction.now
      and correction.by == tx.user_id
      and correction.at == tx.now
  })
}

pub inline fn corrections_are_own(before: State, after: State, tx: Tx) -> Bool {
  is_by_manager(tx) or after.corrections.all_changes(before.corrections, (key, _, new_row) => {
    correction = new_row else return true
    before.tasks.get((key.0, correction.task))?.owner_id == tx.user_id
  })
}

pub inline fn codes_are_corrected(before: State, after: State) -> Bool {
  after.sessions.all_changes(before.sessions, (key, old_session, new_session) => {
    (some(previous), some(session)) = (old_session, new_session) else return true
    next = (copy key.0, key.1, before.code_corrections.count_under(key) + 1)
    session.volunteer == previous.volunteer
      or (not before.code_corrections.has(next) and after.code_corrections.has(next))
  })
}

pub inline fn codes_change_alone(before: State, after: State) -> Bool {
  after.sessions.all_changes(before.sessions, (_, old_session, new_session) => {
    (some(previous), some(session)) = (old_session, new_session) else return true
    session.volunteer == previous.volunteer
      or session == Session { ..previous, volunteer: session.volunteer }
  })
}

pub inline fn code_corrections_are_fixed(before: State, after: State) -> Bool {
  after.code_corrections.all_old_rows(before.code_corrections, _ => false)
}

// The session has to change, so `sessions_are_by_team` says who may add one of these.
pub inline fn code_corrections_are_true(before: State, after: State, tx: Tx) -> Bool {
  after.code_corrections.all_changes(before.code_corrections, (key, _, new_row) => {
    correction = new_row else return true
    before.sessions.get((key.0, key.1))?.volunteer == correction.was
      and after.sessions.get((key.0, key.1))?.volunteer == correction.now
      and correction.was != correction.now
      and correction.by == tx.user_id
      and correction.at == tx.now
  })
}

pub inline fn replacements_are_managed(before: State, after: State, tx: Tx) -> Bool {
  after.sessions.all_changes(before.sessions, (_, old_session, new_session) => {
    if new_session?.is_replaced != true or old_session?.is_replaced == true { return true }
    previous = old_session else return false
    is_by_manager(tx)
      and previous.is_ended
      and previous.marks.any(mark => mark is not none and mark != :done)
  })
}

pub inline fn canceled_sessions_showed_nothing(before: State, after: State) -> Bool {
  after.sessions.all_changes(before.sessions, (_, _, new_session) => {
    session = new_session else return true
    not session.is_canceled or session.marks.all(mark => mark is none | some(:skipped))
  })
}

// An edit leaves what it replaced for the sessions so far, and nothing else is written there.
pub inline fn replaced_details_are_kept(before: State, after: State) -> Bool {
  after.tasks.all_changes(before.tasks, (key, old_task, new_task) => {
    previous = old_task else return true
    last_session = sessions.last_number(before, key.0) else return true
    new_task?.details == previous.details or after.past_details.has((key.0, key.1, last_session))
  })
    and after.past_details.all_changes(before.past_details, (key, old_row, new_row) => {
      old_row is none
        and sessions.last_number(before, key.0) == key.2
        and new_row?.details == before.tasks.get((key.0, key.1))?.details
    })
}

// The team rule reads a session's key, the rules about orders read its `study_id`, and
// `access.volunteer` reads its code's owner. They only add up if those name the same study. A
// proof starts from any rows at all, so this lets off one that was wrong already. A start doesn't,
// since every row is new then.
pub inline fn sessions_have_one_study(before: State, after: State) -> Bool {
  after.sessions.all_changes(before.sessions, (key, old_session, new_session) => {
    session = new_session else return true
    is_filed_under(session, key.0)
      or (old_session is some(previous) and not is_filed_under(previous, key.0))
  })
}

fn is_filed_under(session: Session, study_id: Str) -> Bool {
  session.study_id == study_id and session.volunteer.owner == study_id
}

pub inline fn sessions_are_by_team(before: State, after: State, tx: Tx) -> Bool {
  is_by_manager(tx) or after.sessions.all_changes(before.sessions, (key, _, _) => {
    plan.has_task_of(before, key.0, tx.user_id)
  })
}

pub inline fn history_is_fixed(before: State, after: State) -> Bool {
  after.history.all_old_rows(before.history, _ => false)
}

// This can be broken from either side: by a change to an order, or by a new restriction.
pub inline fn releases_keep_restrictions(before: State, after: State) -> Bool {
  after.orders.all_changes(before.orders, (key, old_order, new_order) => {
    order = new_order else return true
    not order.is_released
      or was_released_as(old_order, order.sequence)
      or plan.first_broken(after.restrictions, key.0, order.sequence) is none
  })
    and after.restrictions.all_changes(before.restrictions, (key, _, reason) => {
      reason is none
        or released_orders_keep(after.orders, key.0, Restriction { task: key.1, barred: key.2 })
    })
}

fn was_released_as(old_order: Order?, sequence: [TaskId]) -> Bool {
  old_order is some(order) and order.is_released and order.sequence == sequence
}

fn released_orders_keep(orders: Orders, study_id: Str, restriction: Restriction) -> Bool {
  claim result == every number: Int {
    if orders.row((study_id, number)) is some(order) and order.is_released {
      not restriction.is_broken_by(order.sequence)
    }
  }

  not orders.all().under(study_id).keys().any(key => {
    orders.get(key) is some(order)
      and order.is_released
      and restriction.is_broken_by(order.sequence)
  })
}

pub inline fn runs_add_up(before: State, after: State) -> Bool {
  after.sessions.totals_match(
    before.sessions,
    key: session => (copy session.study_id, session.order_number),
    amount: session => if session.is_canceled or session.is_replaced { 0 } else { 1 },
    totals: after.orders,
    totals_before: before.orders,
    total: order => order.run,
  )
}

pub inline fn orders_are_complete(before: State, after: State) -> Bool {
  after.orders.all_changes(before.orders, (key, _, new_order) => {
    order = new_order else return true
    is_complete(after, key.0, order)
  })
    and after.tasks.all_changes(before.tasks, (key, _, _) => {
      after.orders.all().under(key.0).values().all(order => is_complete(after, key.0, order))
    })
}

fn is_complete(db: State, study_id: Str, order: Order) -> Bool {
  order.sequence.sorted() == plan.active_tasks(db, study_id)
}

// The harm that the restrictions are there to prevent, said of all the rows and with none of the
// code above: no released order has a task that its researcher has barred anywhere before theirs.
pub spec fn spoils_no_task(db: State) -> Bool {
  every key: (Text, Int) {
    if db.orders.row(key) is some(order) and order.is_released {
      every later in 0..order.sequence.size {
        every earlier in 0..later {
          db.restrictions.row((key.0, order.sequence[later], order.sequence[earlier])) is none
        }
      }
    }
  }
}

// What `orders_are_complete` is there for, said in the same way: every order has each task that's
// in its study once, and no other.
pub spec fn runs_each_task_once(db: State) -> Bool {
  every key: (Text, Int) {
    if db.orders.row(key) is some(order) {
      order.sequence.all_distinct(task => task) and every task: TaskId {
        order.sequence.has(task) == (db.tasks.row((key.0, task))?.is_withdrawn == false)
      }
    }
  }
}

// Details are only kept for sessions that have started, so a later one gets today's.
pub spec fn keeps_only_the_past(db: State) -> Bool {
  every key: (Text, TaskId, Int) {
    if db.past_details.row(key) is not none { db.sessions.row((key.0, key.2)) is not none }
  }
}

// The harm that `replaced_details_are_kept` is there to prevent: a session that has started keeps
// what's on record for it.
pub spec fn keeps_what_was_seen(before: State, after: State) -> Bool {
  every key: (Text, TaskId, Int) {
    every seen: TaskDetails {
      if before.sessions.row((key.0, key.2)) is not none
          and past_details.is_on_record(before, key.0, key.2, key.1, seen) {
        past_details.is_on_record(after, key.0, key.2, key.1, seen)
      }
    }
  }
}

// Only a session's own tasks have marks, and once it has ended they all do.
pub spec fn marks_fit_their_orders(db: State) -> Bool {
  every key: (Text, Int) {
    if db.sessions.row(key) is some(session) {
      session.study_id == key.0
        and db.orders.row((key.0, session.order_number)) is some(order)
        and order.is_used
        and every task: TaskId {
          if session.marks[task] is none {
            not (session.is_ended and order.sequence.has(task))
          } else {
            order.sequence.has(task)
          }
        }
    }
  }
}

// The harm that the rules about corrections are there to prevent: a task's result is changed behind
// its researcher's back. Each change leaves a new, true record, by them or by a manager.
pub spec fn changes_no_result_quietly(before: State, after: State, tx: Tx) -> Bool {
  every key: (Text, Int) {
    if before.sessions.row(key) is some(was) and was.is_ended {
      after.sessions.row(key) is some(now) and now.is_ended and every task: TaskId {
        now.marks[task] == was.marks[task] or any count: Int {
          before.corrections.row((key.0, key.1, count)) is none
            and after.corrections.row((key.0, key.1, count)) is some(record)
            and record.task == task
            and record.was == was.marks[task]
            and record.now == now.marks[task]
            and record.by == tx.user_id
            and (tx.role >= Role.manager.rank()
              or before.tasks.row((key.0, task))?.owner_id == tx.user_id)
        }
      }
    }
  }
}

// The harm that the rules about codes are there to prevent: a session's data is put under another
// code with no trace, or by a stranger.
pub spec fn changes_no_code_quietly(before: State, after: State, tx: Tx) -> Bool {
  every key: (Text, Int) {
    if before.sessions.row(key) is some(was) {
      after.sessions.row(key) is some(now)
        and if now.volunteer != was.volunteer {
          (tx.role >= Role.manager.rank() or any id: TaskId {
            before.tasks.row((key.0, id)) is some(task)
              and task.owner_id == tx.user_id
              and not task.is_withdrawn
          })
            and any count: Int {
              before.code_corrections.row((key.0, key.1, count)) is none
                and after.code_corrections.row((key.0, key.1, count)) is some(record)
                and record.was == was.volunteer
                and record.now == now.volunteer
                and record.by == tx.user_id
            }
        }
    }
  }
}

// The harm that tidying a code is there to prevent: one is saved that doesn't join to the data that
// it looks as if it should. A code that was saved already may stay as it is.
pub spec fn saves_no_invisible_character(before: State, after: State) -> Bool {
  every key: (Text, Int) {
    every code: VolunteerCode {
      if after.sessions.row(key) is some(now)
          and before.sessions.row(key)?.volunteer != now.volunteer
          and now.volunteer == Private(now.volunteer.owner, code) {
        has_nothing_unseen(code)
      }
    }
  }
}

pub spec fn has_nothing_unseen(code: Str) -> Bool {
  every n in utf8_chars(code) { not is_unseen(n) }
}

pub spec fn seen_in(code: Str) -> [Int] { utf8_chars(code).filter(n => not is_unseen(n)) }

// Those are the control characters that aren't spaces, and Unicode's ignorable ones.
pub spec fn is_unseen(n: Int) -> Bool {
  n <= 8
    or 14 <= n <= 31
    or 127 <= n <= 132
    or 134 <= n <= 159
    or unicode.is_default_ignorable_spec(n)
}

pub proof fn a_new_server_is_sound() {
  claim spoils_no_task(State {}) and runs_each_task_once(State {})
  claim keeps_only_the_past(State {}) and marks_fit_their_orders(State {})
}
