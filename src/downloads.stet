// A study's sessions as a spreadsheet, to join to each researcher's own data.
import server/backend { User }
import ../share/letters { letter, TaskId }
import ./access
import ./orders { OrderId }
import ./outcomes
import ./past_details
import ./session_log { ListedSession }
import ./spreadsheet
import ./state { State }

// The largest study's file is hundreds of megabytes, which is too much for one request.
const sessions_per_part = 500

// `next` is what to pass as `after` for the following part, if there is one.
pub data Part { text: Text, next: Text? }

// It has a row for each task of each session that wasn't canceled, so that a task's position and
// what it followed can go straight into a model.
export query sessions(user: User, db: State, study_id: Text, after: Text?) -> Part {
  page = session_log.page(db, user, study_id, after else "", sessions_per_part)
  var text = if after is none { heading() } else { Text() }
  for session in page.items {
    if session.status is not :canceled { write_session(edit text, db, study_id, session) }
  }

  Part { text, next: page.next }
}

// Without the mark at its start, Excel garbles Japanese.
fn heading() -> Text {
  "\u{feff}" + spreadsheet.line([
    "session", "volunteer", "started_utc", "order", "position", "letter", "task", "follows",
    "outcome", "actual_position", "actual_follows", "replaced",
  ])
}

fn write_session(edit sheet: Text, db: State, study_id: Str, session: ListedSession) {
  sequence = access.order(db, OrderId { study_id, number: session.order_number }).sequence
  saved = db.sessions.get((study_id, session.number)) else panic("it was just listed")
  met = outcomes.tasks_met(saved, sequence)
  for index, task in sequence {
    actual_index = met.find(task)
    sheet += spreadsheet.line([
      "{session.number}",
      session.volunteer,
      "{session.started_at}",
      "{session.order_number}",
      "{index + 1}",
      letter(task),
      past_details.in_session(db, study_id, session.number, task).name,
      letter_before(sequence, index),
      saved.marks[task]?.name else "",
      if actual_index is some(at) { "{at + 1}" } else { "" },
      if actual_index is some(at) { letter_before(met, at) } else { "" },
      if saved.is_replaced { "yes" } else { "no" },
    ])
  }
}

fn letter_before(tasks: [TaskId], index: Int) -> Text {
  if index == 0 { "" } else { letter(tasks[index - 1]) }
}
