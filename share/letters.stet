// A study's tasks are lettered from A in the order that they're added, as in a Latin square. A task
// keeps its letter for good, so the letters also limit how many a study can have.
pub const max_tasks = 26

pub type TaskId = Int where 0 <= it < max_tasks

pub const all_tasks: List<TaskId> = List.filled_by(max_tasks, id => TaskId(id))

pub fn letter(task: TaskId) -> Text { "{Char(u8(65 + task))}" }

expect letter(0) == "A" and letter(25) == "Z"
