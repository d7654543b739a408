// These tests break each rule on purpose. The mutations never do, so nothing else would notice if a
// rule were weakened or removed.
import server/saved_state
import ./state { Study, StudyDetails, Task, TaskDetails }

fn sample_state() -> State {
  var sample = State {}
  sample.studies.insert("faces", Study { details: StudyDetails { title: "Faces", notes: "" } })
  sample.tasks.insert(("faces", 0), task_of("aoi"))
  sample.tasks.insert(("faces", 1), task_of("ben"))
  sample.restrictions.insert(("faces", 0, 1), "Same faces")
  sample
}

fn task_of(owner_id: Str, name: Str = "Memory", is_withdrawn: Bool = false) -> Task {
  Task { owner_id, details: TaskDetails { name, minutes: 5, notes: "" }, is_withdrawn }
}

// Returns the rule that stops `user_id` from making this edit, or "" if none does. Mori is the only
// manager.
fn broken_rule(user_id: Str, make_edit: fn(edit State)) -> Text {
  before = sample_state()
  role: Role = if user_id == "mori" { :manager } else { :researcher }
  var after = copy before, tx = saved_state.fake_tx(user_id, Moment.epoch(), role.rank())
  make_edit(edit after)
  saved_state.run_rules(before, after, edit tx)
  if tx.broken_rule is some(rule) { "{rule.text()}" } else { "" }
}

test "only a manager can set someone else's name" {
  expect broken_rule(each("aoi", "mori"), db => db.names.put("aoi", "Aoi")) == ""
  expect broken_rule("ben", db => db.names.put("aoi", "Aoi"))
    == "only a manager can set someone else's name"
}

test "only a manager can change a study" {
  expect broken_rule("mori", db => db.studies.remove("faces")) == ""
  expect broken_rule("aoi", db => db.studies.remove("faces")) == "only a manager can change a study"
}

test "a task stays its researcher's own" {
  rule = "a task stays its researcher's own"
  renamed = task_of("aoi", name: "Recall")
  expect broken_rule("aoi", db => db.tasks.put(("faces", 0), renamed)) == ""
  expect broken_rule(each("ben", "mori"), db => db.tasks.put(("faces", 0), renamed)) == rule
  expect broken_rule("mori", db => db.tasks.put(("faces", 0), task_of("mori"))) == rule
  expect broken_rule("mori", db => db.tasks.put(("faces", 2), task_of("aoi"))) == rule
  expect broken_rule("aoi", db => db.tasks.remove(("faces", 0))) == rule

  withdrawn = task_of("aoi", is_withdrawn: true)
  expect broken_rule("mori", db => db.tasks.put(("faces", 0), withdrawn)) == ""
  expect broken_rule("ben", db => db.tasks.put(("faces", 0), withdrawn)) == rule
}

test "only a task's researcher can add or lift a restriction on it" {
  rule = "only a task's researcher can add or lift a restriction on it"
  expect broken_rule("aoi", db => db.restrictions.remove(("faces", 0, 1))) == ""
  expect broken_rule(each("ben", "mori"), db => db.restrictions.remove(("faces", 0, 1))) == rule
  expect broken_rule(each("aoi", "mori"), db => db.restrictions.put(("faces", 1, 0), "")) == rule
}
