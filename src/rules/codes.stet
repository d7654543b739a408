// The rules about a session's code and its corrections. That no volunteer sits a study twice is
// kept by `SessionIndexes`, in src/state.stet.
import server/private_rows { Private }
import server/saved_state { Tx }
import ../../share/letters { TaskId }
import ../roles { Role }
import ../state { Session, State }
import ../volunteer_codes { has_nothing_invisible, VolunteerCode }

pub inline fn codes_are_corrected(before: State, after: State, edit tx: Tx) {
  holds = after.sessions.all_changes(before.sessions, (key, old_session, new_session) => {
    (some(previous), some(session)) = (old_session, new_session) else return true
    next = (copy key.0, key.1, before.code_corrections.count_under(key) + 1)
    session.volunteer == previous.volunteer
      or (not before.code_corrections.has(next) and after.code_corrections.has(next))
  })

  kept = tx.keeps_rule("a session's code changes only by a correction", holds)
  proved require kept
}

pub inline fn codes_change_alone(before: State, after: State, edit tx: Tx) {
  holds = after.sessions.all_changes(before.sessions, (_, old_session, new_session) => {
    (some(previous), some(session)) = (old_session, new_session) else return true
    session.volunteer == previous.volunteer
      or session == Session { ..previous, volunteer: session.volunteer }
  })

  kept = tx.keeps_rule("correcting a code changes nothing else about the session", holds)
  proved require kept
}

pub inline fn code_corrections_are_fixed(before: State, after: State, edit tx: Tx) {
  holds = after.code_corrections.all_old_rows(before.code_corrections, _ => false)
  kept = tx.keeps_rule("a code's correction is never altered or lost", holds)
  proved require kept
}

// The session has to change, so `sessions_are_by_team` says who may add one of these.
pub inline fn code_corrections_are_true(before: State, after: State, edit tx: Tx) {
  holds = after.code_corrections.all_changes(before.code_corrections, (key, _, new_row) => {
    correction = new_row else return true
    before.sessions.get((key.0, key.1))?.volunteer == correction.was
      and after.sessions.get((key.0, key.1))?.volunteer == correction.now
      and correction.was != correction.now
      and correction.by == tx.user_id
      and correction.at == tx.now
  })

  kept = tx.keeps_rule("a code's correction says what changed, who changed it and when", holds)
  proved require kept
}

// The harm that the rules about codes are there to prevent: a session's data is put under another
// code with no trace, or by a stranger.
pub spec fn changes_no_code_quietly(before: State, after: State, tx: Tx) -> Bool {
  every key: (Text, Int) {
    if before.sessions.row(key) is some(was) {
      after.sessions.row(key) is some(now)
        and if now.volunteer != was.volunteer {
          (tx.role >= Role.manager.rank() or any id: TaskId {
            before.tasks.row((key.0, id)) is some(task)
              and task.owner_id == tx.user_id
              and not task.is_withdrawn
          })
            and any count: Int {
              before.code_corrections.row((key.0, key.1, count)) is none
                and after.code_corrections.row((key.0, key.1, count)) is some(record)
                and record.was == was.volunteer
                and record.now == now.volunteer
                and record.by == tx.user_id
            }
        }
    }
  }
}

// The harm that tidying a code is there to prevent: one is saved that doesn't join to the data that
// it looks as if it should. A code that was saved already may stay as it is.
pub spec fn saves_no_invisible_character(before: State, after: State) -> Bool {
  every key: (Text, Int) {
    every code: VolunteerCode {
      if after.sessions.row(key) is some(now)
          and before.sessions.row(key)?.volunteer != now.volunteer
          and now.volunteer == Private(now.volunteer.owner, code) {
        has_nothing_invisible(code)
      }
    }
  }
}
