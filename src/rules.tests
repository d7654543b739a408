// These tests break each rule on purpose. The mutations never do, so nothing else would notice if a
// rule were weakened or removed.
import server/saved_state
import ./state { Study, StudyDetails }

fn sample_state() -> State {
  var sample = State {}
  sample.studies.insert("faces", Study { details: StudyDetails { title: "Faces", notes: "" } })
  sample
}

// Returns the rule that stops `user_id` from making this edit, or "" if none does. Mori is the only
// manager.
fn broken_rule(user_id: Str, make_edit: fn(edit State)) -> Text {
  before = sample_state()
  role: Role = if user_id == "mori" { :manager } else { :researcher }
  var after = copy before, tx = saved_state.fake_tx(user_id, Moment.epoch(), role.rank())
  make_edit(edit after)
  saved_state.run_rules(before, after, edit tx)
  if tx.broken_rule is some(rule) { "{rule.text()}" } else { "" }
}

test "only a manager can set someone else's name" {
  expect broken_rule(each("aoi", "mori"), db => db.names.put("aoi", "Aoi")) == ""
  expect broken_rule("ben", db => db.names.put("aoi", "Aoi"))
    == "only a manager can set someone else's name"
}

test "only a manager can change a study" {
  expect broken_rule("mori", db => db.studies.remove("faces")) == ""
  expect broken_rule("aoi", db => db.studies.remove("faces")) == "only a manager can change a study"
}
