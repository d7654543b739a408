// A study's sessions as a spreadsheet, to join to each researcher's own data.
import server/backend { User }
import ../share/letters { letter }
import ./access
import ./orders { OrderId }
import ./session_log { ListedSession }
import ./spreadsheet
import ./state { State }
import ./tasks

// It has a row for each task of each session that wasn't canceled, so that a task's position and
// what it followed can go straight into a model.
export query sessions(user: User, db: State, study_id: Text) -> Text {
  var sheet: Text = "\u{feff}"  // Without this mark, Excel garbles Japanese.
  sheet += spreadsheet.line([
    "session", "volunteer", "started_utc", "order", "position", "letter", "task", "follows",
  ])
  for session in session_log.all(db, user, study_id) {
    if not session.is_canceled { write_session(edit sheet, db, study_id, session) }
  }

  sheet
}

fn write_session(edit sheet: Text, db: State, study_id: Str, session: ListedSession) {
  sequence = access.order(db, OrderId { study_id, number: session.order_number }).sequence
  for index, task in sequence {
    sheet += spreadsheet.line([
      "{session.number}",
      session.volunteer,
      "{session.started_at}",
      "{session.order_number}",
      "{index + 1}",
      letter(task),
      tasks.saved(db, study_id, task).details.name,
      if index == 0 { "" } else { letter(sequence[index - 1]) },
    ])
  }
}
