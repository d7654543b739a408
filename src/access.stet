// Who may see and do what. Queries and mutations get their rows from these functions, and don't
// test the user themselves. An export that's only for managers takes `Staff`.
import calls { CallError }
import server/backend { Staff, User }
import server/private_rows { Private }
import ../share/letters { TaskId }
import ./account
import ./orders { OrderId }
import ./plan
import ./roles { Role }
import ./state { Order, Session, State, Study, Task }
import ./volunteer_codes { VolunteerCode }

pub fn is_manager(user: User) -> Bool { user.role >= Role.manager.rank() }

// Everyone in the lab may see every study.
pub fn study(db: State, study_id: Str) -> Study {
  db.studies.get(study_id) else fail no_such_study()
}

pub fn no_such_study() -> CallError { calls.not_found("There's no such study.") }

pub fn order(db: State, id: OrderId) -> Order {
  db.orders.get((id.study_id, id.number)) else fail calls.not_found("That order has been deleted.")
}

pub fn order_to_edit(db: State, id: OrderId) -> Order {
  saved = order(db, id)
  if saved.is_used {
    fail calls.invalid("Order {id.number} has been used, so it can't be changed.")
  }

  if saved.is_released {
    fail calls.invalid("Order {id.number} is released. Take it back first.")
  }

  saved
}

pub type TaskAction = update | restrict | withdraw | put_back | correct

// The first row that matches wins.
table task_rules(action: TaskAction, is_owner: Bool, by_manager: Bool) -> Bool {
  _         | true | _    => true
  :withdraw | _    | true => true
  :correct  | _    | true => true
  _         | _    | _    => false
}

// The lists ask this too, so the page offers only what the server would allow.
pub fn may(user: User, saved: Task, action: TaskAction) -> Bool {
  task_rules(action, is_owner: saved.owner_id == user.id, by_manager: is_manager(user))
}

// Returns the task if `user` may do `action` to it.
pub fn task(db: State, user: User, study_id: Str, id: TaskId, action: TaskAction) -> Task {
  saved = db.tasks.get((study_id, id)) else fail calls.not_found("There's no such task.")
  if not may(user, saved, action) {
    owner = account.name_of(db, saved.owner_id)
    fail calls.forbidden("Only {owner} can do that, since {saved.details.name} is their task.")
  }

  saved
}

// A study's team is the managers, and the researchers who have a task in it.
pub spec fn belongs_to_team(db: State, user: User, study_id: Str) -> Bool {
  user.role >= Role.manager.rank() or any id: TaskId {
    db.tasks.row((study_id, id)) is some(saved)
      and saved.owner_id == user.id
      and not saved.is_withdrawn
  }
}

pub fn is_on_team(db: State, user: User, study_id: Str) -> Bool {
  claim result == belongs_to_team(db, user, study_id)

  is_manager(user) or plan.has_task_of(db, study_id, user.id)
}

pub fn check_on_team(db: State, user: User, study_id: Str) {
  _ = study(db, study_id)
  if not is_on_team(db, user, study_id) { fail not_on_team() }
}

pub fn not_on_team() -> CallError {
  calls.forbidden("Sessions are only for managers, and researchers with a task in this study.")
}

pub fn session(db: State, user: User, study_id: Str, number: Int) -> Session {
  check_on_team(db, user, study_id)
  saved_session(db, study_id, number)
}

// A manager is on every team.
pub fn session_to_manage(db: State, _: Staff, study_id: Str, number: Int) -> Session {
  saved_session(db, study_id, number)
}

fn saved_session(db: State, study_id: Str, number: Int) -> Session {
  db.sessions.get((study_id, number)) else fail calls.not_found("There's no such session.")
}

pub fn session_to_edit(db: State, user: User, study_id: Str, number: Int) -> Session {
  saved = session(db, user, study_id, number)
  if saved.is_canceled { fail calls.invalid("Session {number} has been canceled.") }
  saved
}

// This is the only way to read a volunteer's code, as a claim in main.stet says.
pub fn volunteer(db: State, user: User, code: Private<VolunteerCode>) -> Text? {
  claim (result is not none) == belongs_to_team(db, user, code.owner)

  study_id = code.owner
  if not is_on_team(db, user, study_id) { return none }
  Text(try code.read(private_rows.read_as(study_id)))
}
