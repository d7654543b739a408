import ../orders
import ./sample {
  blocked, broken_rule, force_order, once_used, ready, released, rule_for_order, sample_state,
  study_with, task_of,
}

test "only a manager can add, delete, plan or release an order" {
  user = each("mori", "aoi")
  rule = if user == "mori" {
    ""
  } else {
    "only a manager can add, delete, plan or release an order"
  }

  expect rule_for_order(user, blocked, order => { order.planned = 9 }) == rule
  expect broken_rule(user, db => db.orders.remove(blocked)) == rule
  expect rule_for_order(user, ready, order => { order.is_released = true }) == rule
  expect broken_rule("mori", db => force_order(edit db, 5, orders_made: 5)) == ""
  expect broken_rule("aoi", db => force_order(edit db, 5, orders_made: 4))
    == "only a manager can add, delete, plan or release an order"
}

fn force_take_back(edit db: State) {
  _ = db.orders.update(released, order => { order.is_released = false })
}

test "a researcher only takes back an order by a restriction, or a task that joins or leaves" {
  rule = "a researcher only takes back an order by a restriction, or a task that joins or leaves"
  expect broken_rule("mori", force_take_back) == ""
  expect broken_rule("aoi", force_take_back) == rule

  // The order is CAB, so it breaks only the first of these restrictions.
  (user, key, expected) = each(("aoi", ("faces", 0, 2), ""), ("ben", ("faces", 2, 0), rule))
  expect broken_rule(user, db => {
    db.restrictions.put(key, "")
    force_take_back(edit db)
  }) == expected

  expect broken_rule("cho", db => {
    db.tasks.put(("faces", 3), task_of("cho"))
    orders.refit(edit db, "faces", 3)
  }) == ""

  // Neither renaming a task nor joining another study is a cause.
  expect broken_rule("aoi", db => {
    db.tasks.put((each("faces", "voices"), 0), task_of("aoi", name: "Recall"))
    force_take_back(edit db)
  }) == rule
}

test "an order's number is never given out again" {
  rule = "an order's number is never given out again"
  expect broken_rule("mori", db => force_order(edit db, 4, orders_made: each(4, 5))) == rule

  // Each of these would let a later change reuse a number.
  expect broken_rule("mori", db => force_order(edit db, 5, orders_made: 4)) == rule
  expect broken_rule("mori", db => db.studies.put("faces", study_with(orders_made: 3))) == rule
  expect broken_rule("mori", db => db.studies.remove("faces")) == rule
}

test "an order that's been used is never edited or deleted" {
  rule = "an order that's been used is never edited or deleted"
  expect rule_for_order("mori", released, before: once_used(), order => order.sequence.swap(0, 1))
    == rule
  expect rule_for_order("mori", released, before: once_used(), order => {
    order = Order { ..order, is_used: false, run: 0 }
  }) == rule

  expect broken_rule("mori", before: once_used(), db => db.orders.remove(released)) == rule
}

test "a released order is taken back before it's edited or deleted" {
  rule = "a released order is taken back before it's edited or deleted"
  expect rule_for_order("mori", released, order => order.sequence.swap(0, 1)) == rule
  expect broken_rule("mori", db => db.orders.remove(released)) == rule
}

// Returns the rule that stops the manager from releasing an order once these tasks are withdrawn.
fn rule_for_release(withdrawn: [TaskId], take before: State = sample_state()) -> Text {
  for id in withdrawn {
    _ = before.tasks.update(("faces", id), task => { task.is_withdrawn = true })
    orders.refit(edit before, "faces", id)
  }

  rule_for_order("mori", ready, before: before, order => { order.is_released = true })
}

test "a release waits for the check of a task that bars a withdrawn one" {
  expect rule_for_release([1])
    == "a release waits for the check of a task that bars a withdrawn one"
  expect rule_for_release([each(0, 2)]) == ""

  var checked = sample_state()
  _ = checked.tasks.update(("faces", 0), task => {
    task.reviewed = [state.TaskVersion { task: 2, revision: 1 }]
  })

  expect rule_for_release([1], before: checked) == ""
}

test "an order needs two tasks to be released" {
  rule = "an order needs two tasks to be released"
  expect rule_for_release([2]) == ""
  expect rule_for_release([1, 2]) == rule and rule_for_release([0, 1, 2]) == rule
}

test "only a manager can rearrange an order" {
  expect rule_for_order("mori", blocked, order => order.sequence.reverse()) == ""
  expect rule_for_order("aoi", blocked, order => order.sequence.reverse())
    == "only a manager can rearrange an order"
}

test "no order is released while it breaks a restriction" {
  rule = "no order is released while it breaks a restriction"
  expect rule_for_order("mori", blocked, order => { order.is_released = true }) == rule
  expect rule_for_order("mori", ready, order => {
    order.sequence.reverse()
    order.is_released = true
  }) == rule

  expect broken_rule("aoi", db => db.restrictions.put(("faces", 0, 2), "")) == rule
  expect broken_rule("ben", db => db.restrictions.put(("faces", 2, 0), "")) == ""
}

test "an order has each task once" {
  rule = "an order has each task once"
  expect rule_for_order("mori", blocked, order => order.sequence.truncate(2)) == rule
  expect rule_for_order("mori", blocked, order => { order.sequence[0] = 2 }) == rule
  expect broken_rule("aoi", db => db.tasks.put(("faces", 3), task_of("aoi"))) == rule
}
