import ./letters { max_tasks }

// How a task went in one session. A failed task was shown, but its data can't be used.
pub table Mark | label: Str | was_shown: Bool {
  done         | "Done"     | true
  failed       | "Failed"   | true
  skipped      | "Skipped"  | false
}

pub type Marks = [Mark?; max_tasks]  // by task

pub table Status | label: Str {
  open           | "Open"
  complete       | "Complete"
  incomplete     | "Incomplete"
  replaced       | "Replaced"
  canceled       | "Canceled"
}
