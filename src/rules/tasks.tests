import ../orders
import ../state { PastDetails }
import ./sample { broken_rule, once_used, task_of }

test "a task stays its researcher's own" {
  rule = "a task stays its researcher's own"
  renamed = task_of("aoi", name: "Recall")
  expect broken_rule("aoi", db => db.tasks.put(("faces", 0), renamed)) == ""
  expect broken_rule(each("ben", "mori"), db => db.tasks.put(("faces", 0), renamed)) == rule
  expect broken_rule("mori", db => db.tasks.put(("faces", 0), task_of("mori"))) == rule
  expect broken_rule("mori", db => db.tasks.put(("other", 0), task_of("aoi"))) == rule
  expect broken_rule("aoi", db => db.tasks.remove(("faces", 0))) == rule

  withdrawn = task_of("aoi", is_withdrawn: true)
  expect broken_rule("mori", db => {
    db.tasks.put(("faces", 0), withdrawn)
    orders.refit(edit db, "faces", 0)
  }) == ""

  expect broken_rule("ben", db => db.tasks.put(("faces", 0), withdrawn)) == rule
}

test "only a task's researcher can add or lift a restriction on it" {
  rule = "only a task's researcher can add or lift a restriction on it"
  expect broken_rule("aoi", db => db.restrictions.remove(("faces", 0, 1))) == ""
  expect broken_rule(each("ben", "mori"), db => db.restrictions.remove(("faces", 0, 1))) == rule
  expect broken_rule(each("aoi", "mori"), db => db.restrictions.put(("faces", 1, 0), "")) == rule
}

test "a session keeps its tasks' details" {
  rule = "a session keeps its tasks' details"
  (memory, recall) = (task_of("aoi"), task_of("aoi", name: "Recall"))
  expect broken_rule("aoi", before: once_used(), db => db.tasks.put(("faces", 0), recall)) == rule

  (last_session, kept, expected) = each(
    (1, copy memory, ""),
    (1, copy recall, rule),
    (0, copy memory, rule),
    (2, copy memory, rule),
  )
  expect broken_rule("aoi", before: once_used(), db => {
    db.past_details.put(("faces", 0, last_session), PastDetails { details: kept.details })
    db.tasks.put(("faces", 0), recall)
  }) == expected

  var edited = once_used()
  edited.past_details.put(("faces", 0, 1), PastDetails { details: recall.details })
  expect broken_rule("aoi", before: edited, db => db.past_details.remove(("faces", 0, 1))) == rule
  expect broken_rule("aoi", before: edited, db => {
    db.past_details.put(("faces", 0, 1), PastDetails { details: memory.details })
  }) == rule
}
