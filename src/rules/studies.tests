import ./sample { broken_rule, sample_state, task_of }

test "only a manager can set someone else's name" {
  expect broken_rule(each("aoi", "mori"), db => db.names.put("aoi", "Aoi")) == ""
  expect broken_rule("ben", db => db.names.put("aoi", "Aoi"))
    == "only a manager can set someone else's name"
}

test "only a manager can change a study" {
  expect broken_rule("mori", db => db.studies.remove("voices")) == ""
  expect broken_rule("aoi", db => db.studies.remove("voices"))
    == "only a manager can change a study"
}

test "the history is never rewritten" {
  var before = sample_state()
  before.history.insert(("faces", 1), state.Entry {
    by: "aoi",
    at: Moment.epoch(),
    deeds: ["Added Memory"],
  })

  expect broken_rule("mori", before: before, db => db.history.remove(("faces", 1)))
    == "the history is never rewritten"
}

test "a study that has had a task is never deleted" {
  rule = "a study that has had a task is never deleted"
  var before = sample_state()
  before.tasks.insert(("voices", 0), task_of("aoi", is_withdrawn: each(false, true)))
  expect broken_rule("mori", before: before, db => db.studies.remove("voices")) == rule
  expect broken_rule("aoi", db => db.tasks.put(("voices", 0), task_of("aoi"))) == ""
  expect broken_rule("aoi", db => db.tasks.put(("gone", 0), task_of("aoi"))) == rule
}
