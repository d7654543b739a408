import test_tabs { becomes_true, css, wait }
import server/scenarios
import ./lab { a, b, c, d, empty_lab, Lab, lab_with_tasks, lab_with_two_tasks, letters_of }
import ./main { play }
import ./releases

test "a manager adds an order, moves a task and plans its sessions" with scenarios, test_tabs {
  play(() => {
    lab = lab_with_tasks()
    (mori, aoi) = (lab.open(lab.mori, "/orders"), lab.open(lab.aoi, "/orders"))
    mori.click("Add an order")
    expect letters_of(mori, 1) == "ABCD"

    mori.press_in(css("#order-1 li:first-child button"), "enter")
    for key in ["right", "right", "enter"] { mori.press(key) }
    mori.type("Sessions for order 1", "7")
    mori.press("tab")
    expect becomes_true(2s, () => letters_of(aoi, 1) == "BCAD" and aoi.is_visible("7 sessions"))
    expect not aoi.is_visible("Add an order") and aoi.count(css("#order-1 button")) == 0

    mori.click("Delete order 1")
    mori.click("Delete")
    mori.click("Add an order")
    expect mori.texts(css(".order h3")) == ["Order 2"]
  })
}

test "an order shows each restriction that it breaks, and whose it is" with scenarios, test_tabs {
  play(() => {
    lab = lab_with_tasks()
    _ = lab.add_order([b, c, a, d])
    lab.restrict(lab.aoi, a, barred: b)
    lab.restrict(lab.aoi, c, barred: d)
    expect lab.open(lab.ben, "/orders").texts(css(".broken li"))
      == ["Ratings mustn't come before Memory (aoi: Same faces)"]
  })
}

test "an order has each task exactly once" with scenarios {
  play(() => {
    lab = lab_with_tasks()
    id = lab.add_order([a, b, c, d])
    wrongs: List<List<TaskId>> = [[], [a, b, c], [a, a, c, d], [a, b, c, d, d], [a, b, c, 9]]
    for wrong in wrongs {
      expect lab.mori.send(Server.orders.rearrange(id, [a, b, c, d], wrong)) fails e
        and e.message.contains("each of the study's tasks once")
    }
  })
}

test "the orders follow the tasks as they join and leave" with scenarios {
  play(() => {
    lab = lab_with_tasks()
    id = lab.add_order([d, b, a, c])
    late = lab.add_task(lab.ben, "Late")
    lab.ben.send(Server.tasks.set_withdrawn(lab.study, b, true))
    expect lab.order(id).arrangement.sequence == [d, a, c, late]
    lab.ben.send(Server.tasks.set_withdrawn(lab.study, b, false))
    expect lab.order(id).arrangement.sequence == [d, a, c, late, b]
  })
}

test "a screen that's out of date can't rearrange or delete an order" with scenarios {
  play(() => {
    lab = lab_with_tasks()
    id = lab.add_order([a, b, c, d])
    seen = lab.seen(id)
    lab.mori.send(Server.orders.rearrange(id, [a, b, c, d], [d, c, b, a]))
    expect lab.mori.send(Server.orders.rearrange(id, [a, b, c, d], [b, a, c, d])) fails e
      and e.message.contains("changed by someone else")
    expect lab.mori.send(Server.orders.delete(seen)) fails e and e.code == "changed_elsewhere"
    expect lab.order(id).arrangement.sequence == [d, c, b, a]
  })
}

test "a study needs two tasks for an order, and has up to 60 orders" with scenarios {
  play(() => {
    lab = empty_lab()
    adding = Server.orders.add(lab.study, 1, 1)
    _ = lab.add_task(lab.aoi, "Memory")
    expect lab.mori.send(adding) fails e and e.message.contains("needs two tasks")
    _ = lab.add_task(lab.ben, "Ratings")
    lab.mori.send(Server.orders.add(lab.study, 59, 1))
    expect lab.mori.send(Server.orders.add(lab.study, 2, 1)) fails e
      and e.message.contains("room for 1 more")
    lab.mori.send(adding)
    expect lab.mori.send(adding) fails e and e.message.contains("up to 60 orders")
  })
}

test "a manager builds a whole set, which keeps the restrictions" with scenarios, test_tabs {
  play(() => {
    lab = lab_with_tasks()
    _ = lab.add_task(lab.aoi, "Ages")
    lab.restrict(lab.aoi, a, barred: b)
    lab.restrict(lab.ben, d, barred: a)
    mori = lab.open(lab.mori, "/orders")
    mori.click("Build a set")
    expect mori.value("Orders to add") == "10"
    mori.type("Sessions for each", "3")
    mori.click("Build orders")
    expect mori.is_visible("10 orders for 30 sessions")
      and mori.is_visible("Release 10 ready orders")
    for number in 1..=10 {
      expect letters_of(mori, number).replace("C", "").replace("E", "") == "DAB"
    }

    // One more is planned like the last.
    mori.click("Add an order")
    expect mori.is_visible("11 orders for 33 sessions")
  })
}

test "a number of sessions that doesn't fit is explained, and isn't saved"
    with scenarios, test_tabs {
  play(() => {
    lab = lab_with_tasks()
    id = lab.add_order([a, b, c, d], planned: 5)
    mori = lab.open(lab.mori, "/orders")
    for wrong in ["1000", "-1", "", "2.5"] {
      mori.type("Sessions for order 1", wrong)
      mori.press("tab")
      expect mori.has_text(css("body"), "Plan from 0 to 999 sessions.")
        and lab.order(id).planned == 5
      expect mori.value("Sessions for order 1") == "5"
    }
  })
}

test "a manager drags twice on a slow network, and then makes the new suggestion"
    with scenarios, test_tabs {
  play(() => {
    lab = lab_with_tasks()
    (id, _) = (lab.add_order([a, b, c, d]), lab.add_order([a, b, c, d]))
    mori = lab.open(lab.mori, "/orders")
    mori.set_network(:late_request(3s))
    for _ in 0..2 {
      mori.press_in(css("#order-1 li:first-child button"), "enter")
      for key in ["right", "right", "enter"] { mori.press(key) }
    }

    expect letters_of(mori, 1) == "CABD"
    mori.set_network(:ok)
    wait(20s)
    expect lab.order(id).arrangement.sequence == [c, a, b, d]
    mori.click("Make this swap")
    expect not lab.orders().all(order => order.arrangement.sequence[3] == d)
  })
}

test "a new order evens out the sessions that are planned" with scenarios {
  play(() => {
    lab = lab_with_two_tasks()
    _ = lab.add_order([a, b], planned: 3)
    lab.mori.send(Server.orders.add(lab.study, 1, 3))
    expect lab.orders()[1].arrangement.sequence == [b, a]
  })
}

test "a spare set with no sessions yet is a balanced square too" with scenarios {
  play(() => {
    lab = lab_with_tasks()
    for planned in [4, 0] { lab.mori.send(Server.orders.add(lab.study, 4, planned)) }
    spare = lab.orders()[4..].map(order => copy order.arrangement.sequence)
    for position in 0..4 {
      expect spare.map(sequence => sequence[position]).sorted() == [a, b, c, d]
    }
  })
}

test "a late press of Plan no more doesn't end an order that's running again"
    with scenarios, test_tabs {
  play(() => {
    lab = lab_with_two_tasks()
    id = lab.add_order([a, b], planned: 30)
    lab.run_once_and_stop(id, "P1")
    mori = lab.open(lab.mori, "/orders")
    mori.set_network(:late_request(1s))
    mori.click("Plan no more on order 1")
    lab.release(id)
    wait(20s)
    expect lab.order(id).planned == 30
  })
}

type Meanwhile = nothing | release | plan_more | cancel | stop | rearrange

// Order 1 has been run once and stopped, and order 2 is a draft.
test "a late press does nothing if what it was decided on has changed" with scenarios, test_tabs {
  set_time_limit(120s)
  cases: [(Str, Meanwhile)] = [
    ("Plan no more on order 1", :nothing),
    ("Plan no more on order 1", :release),
    ("Plan no more on order 1", :plan_more),
    ("Plan no more on order 1", :cancel),
    ("Release 1 ready order", :nothing),
    ("Release 1 ready order", :stop),
    ("Release 1 ready order", :rearrange),
    ("Release order 2", :nothing),
    ("Release order 2", :stop),
    ("Release order 2", :rearrange),
  ]
  (button, meanwhile) = cases[each(0..cases.size)]
  play(() => {
    lab = lab_with_two_tasks()
    (stopped, draft) = (lab.add_order([a, b], planned: 9), lab.add_order([b, a], planned: 9))
    lab.run_once_and_stop(stopped, "P1")
    mori = lab.open(lab.mori, "/orders")
    mori.set_network(:late_request(1s))
    mori.click(button)
    match meanwhile {
      :nothing => {}
      :release => lab.release(stopped)
      :plan_more => lab.mori.send(Server.orders.set_planned(stopped, 30))
      :cancel => lab.cancel(1)
      :stop => lab.run_once_and_stop(draft, "P2")
      :rearrange => lab.mori.send(Server.orders.rearrange(draft, [b, a], [a, b]))
    }

    before_it_arrives = lab.orders()
    wait(20s)
    expect (lab.orders() != before_it_arrives) == (meanwhile is :nothing)
  })
}

test "a manager who watches an order being used can stop it and release it again"
    with scenarios, test_tabs {
  play(() => {
    lab = lab_with_two_tasks()
    id = lab.add_order([a, b], planned: 9)
    mori = lab.open(lab.mori, "/orders")
    mori.click("Release order 1")
    _ = lab.start("P1")
    wait(2s)
    mori.click("Take back order 1")
    wait(1s)
    mori.click("Release order 1")
    expect lab.order(id).is_released
  })
}

fn Lab.run_once_and_stop(self, id: OrderId, volunteer: Str) {
  @release(id)
  _ = @start(volunteer)
  @mori.send(Server.releases.take_back(id))
}
