import tasks as concurrent
import test_tabs { becomes_true, css, wait }
import server/scenarios { TestClient }
import ./lab { a, b, c, d, Lab, lab_with_tasks, lab_with_two_tasks }
import ./main { play }
import ./people { invited }
import ./restrictions
import ./state { TaskDetails }

test "an order can't be released until its researcher lifts the restriction" with scenarios {
  play(() => {
    lab = lab_with_tasks()
    id = lab.add_order([b, c, a, d])
    lab.restrict(lab.aoi, a, barred: b)
    expect lab.release(id) fails e
      and e.message
        == "Order 1 can't be released, since Ratings comes before Memory. Only aoi can lift that restriction."
    lab.aoi.send(Server.restrictions.lift(lab.study, a, b))
    lab.release(id)
    expect lab.order(id).is_released
  })
}

test "a new restriction takes back just the released orders that break it" with scenarios {
  play(() => {
    lab = lab_with_tasks()
    for id in [lab.add_order([a, b, c, d]), lab.add_order([b, c, d, a])] { lab.release(id) }
    lab.restrict(lab.aoi, a, barred: b)
    expect lab.orders().map(order => order.is_released) == [true, false]
    lab.aoi.send(Server.restrictions.lift(lab.study, a, b))
    expect lab.orders().map(order => order.is_released) == [true, false]
  })
}

test "a released order is taken back before it's changed" with scenarios {
  play(() => {
    lab = lab_with_tasks()
    id = lab.add_order([a, b, c, d])
    lab.release(id)
    rearranging = Server.orders.rearrange(id, [a, b, c, d], [d, c, b, a])
    expect lab.mori.send(rearranging) fails e and e.message.contains("Take it back first")
    expect lab.mori.send(Server.orders.delete(lab.seen(id))) fails e
      and e.message.contains("Take it back first")
    lab.mori.send(Server.releases.take_back(id))
    lab.mori.send(rearranging)

    lab.release(id)
    _ = lab.add_task(lab.ben, "Late")
    expect not lab.order(id).is_released
  })
}

test "nothing is released if one of the orders has changed, or breaks a restriction"
    with scenarios {
  play(() => {
    lab = lab_with_tasks()
    (_, second) = (lab.add_order([a, b, c, d]), lab.add_order([a, b, d, c]))
    releasing = Server.releases.release_all(Seen.of(lab.orders().map(it => copy it.arrangement)))
    releasing_second = Server.releases.release(lab.seen(second))
    lab.restrict(lab.aoi, c, barred: d)
    expect lab.mori.send(releasing) fails e and e.message.contains("Order 2 can't be released")
    lab.mori.send(Server.orders.rearrange(second, [a, b, d, c], [b, a, c, d]))
    expect lab.mori.send(releasing) fails e and e.code == "changed_elsewhere"
    expect lab.mori.send(releasing_second) fails e and e.code == "changed_elsewhere"
    expect not lab.orders().any(order => order.is_released)
  })
}

test "a release that races a restriction never ends up standing" with scenarios {
  play(() => {
    simulate(only: [], () => {
      lab = lab_with_tasks()
      id = lab.add_order([b, a, c, d])
      releasing = Server.releases.release(lab.seen(id))
      restricting = Server.restrictions.add(lab.study, a, [b], "")
      (_, restricted) =
        concurrent.all(() => lab.mori.post_call(releasing), () => lab.aoi.post_call(restricting))
      expect restricted.status() == 200 and not lab.order(id).is_released
    })
  })
}

test "a manager releases what's ready, and sees a restriction take one back"
    with scenarios, test_tabs {
  play(() => {
    lab = lab_with_tasks()
    sequences: List<List<TaskId>> = [[a, b, c, d], [b, a, c, d], [a, b, d, c]]
    for sequence in sequences { _ = lab.add_order(sequence) }
    lab.restrict(lab.aoi, a, barred: b)
    (mori, badges) = (lab.open(lab.mori, "/orders"), css(".order .badge"))
    expect mori.texts(badges) == ["Draft", "Blocked", "Draft"]
      and mori.is_disabled("Release order 2")

    mori.click("Release 2 ready orders")
    expect mori.texts(badges) == ["Released", "Blocked", "Released"]
    expect mori.count(css("#order-1 .sequence button")) == 0
      and not mori.is_visible("Delete order 1")
    lab.restrict(lab.aoi, c, barred: d)
    expect becomes_true(2s, () => mori.texts(badges) == ["Released", "Blocked", "Blocked"])
    wait(1s)
    mori.click("Take back order 1")
    expect mori.texts(badges) == ["Draft", "Blocked", "Blocked"]
  })
}

// Memory bars Ratings, and both were confirmed. Ben has withdrawn Ratings, and added it again as C.
fn lab_with_task_added_again() -> Lab {
  lab = lab_with_two_tasks()
  lab.restrict(lab.aoi, a, barred: b)
  lab.confirm_all(lab.aoi)
  lab.confirm_all(lab.ben)
  lab.ben.send(Server.tasks.set_withdrawn(lab.study, b, true))
  _ = lab.add_task(lab.ben, "Ratings again")
  lab
}

test "a barred task that's added again waits for the check of whoever barred it" with scenarios {
  play(() => {
    lab = lab_with_task_added_again()
    (ac, ca) = (lab.add_order([a, c]), lab.add_order([c, a]))
    refusal = "No order can be released yet. A task that bars a withdrawn one is waiting for its "
      + "researcher's check: Memory (aoi)."
    expect lab.release(ca) fails e and e.message == refusal
    expect lab.release(ac) fails e and e.message == refusal
    expect lab.release_all([ac, ca]) fails e and e.message == refusal

    lab.restrict(lab.aoi, a, barred: c)
    lab.confirm_all(lab.aoi)
    lab.release(ac)
    expect lab.release(ca) fails e and e.message.contains("Ratings again comes before Memory")
    expect lab.orders().map(order => order.is_released) == [true, false]
  })
}

test "the wait ends once the task is checked, or no longer bars a withdrawn one" with scenarios {
  ending = each("confirm", "lift", "put back")
  play(() => {
    lab = lab_with_task_added_again()
    ids = [lab.add_order([a, c]), lab.add_order([c, a])]
    match ending {
      "confirm" => lab.confirm_all(lab.aoi)
      "lift" => lab.aoi.send(Server.restrictions.lift(lab.study, a, b))
      else => lab.ben.send(Server.tasks.set_withdrawn(lab.study, b, false))
    }

    lab.release_all(ids)
    expect lab.orders().all(order => order.is_released)
  })
}

test "a check that's due only warns while nothing is withdrawn" with scenarios, test_tabs {
  play(() => {
    lab = lab_with_two_tasks()
    lab.restrict(lab.aoi, a, barred: b)
    _ = lab.add_order([a, b])
    mori = lab.open(lab.mori, "/orders")
    expect mori.texts(css(".waiting li")) == ["aoi, for Memory", "ben, for Ratings"]
    mori.click("Release order 1")
    expect mori.texts(css(".order .badge")) == ["Released"]
  })
}

// Memory bars Ratings, which was withdrawn once everyone had confirmed. Cho has Gaze.
fn lab_with_barred_task_gone() -> (Lab, TestClient) {
  (lab, (cho, _)) = (lab_with_two_tasks(), invited("cho"))
  _ = lab.add_task(cho, "Gaze")
  lab.restrict(lab.aoi, a, barred: b)
  for researcher in [copy lab.aoi, copy lab.ben, copy cho] { lab.confirm_all(researcher) }
  lab.withdraw(b)
  (lab, cho)
}

test "nothing waits when no check is due, or once testing has begun" with scenarios, test_tabs {
  play(() => {
    (lab, cho) = lab_with_barred_task_gone()
    ac = lab.add_order([a, c], planned: 4)
    lab.release(ac)
    _ = lab.start("P1")
    mori = lab.open(lab.mori, "/sessions")
    expect mori.count(css(".waiting")) == 0
    mori.type("Volunteer's code", "P2")

    lab.edit_task(cho, c, details => TaskDetails { ..details, notes: "Other faces" })
    expect lab.order(ac).is_released
    expect becomes_true(
      2s,
      () => mori.texts(css(".waiting li")) == ["aoi, for Memory", "cho, for Gaze"],
    )
    wait(1s)
    mori.click("Start session")
    expect mori.is_visible("Session 2: P2")
    lab.release(lab.add_order([c, a]))
  })
}

test "the wait takes no order back, and names each task that it's for" with scenarios {
  play(() => {
    (lab, cho) = lab_with_barred_task_gone()
    (ac, ca) = (lab.add_order([a, c]), lab.add_order([c, a]))
    lab.release(ac)
    lab.restrict(cho, c, barred: b)
    lab.edit_task(cho, c, details => TaskDetails { ..details, notes: "Other faces" })
    expect lab.release(ca) fails e and e.message.ends_with(": Memory (aoi), Gaze (cho).")
    expect lab.order(ac).is_released

    other = lab.another_study()
    other.release(other.add_order([a, b]))
  })
}

test "a release that races a barred task's withdrawal never ends up standing" with scenarios {
  play(() => {
    simulate(only: [], () => {
      lab = lab_with_two_tasks()
      lab.restrict(lab.aoi, a, barred: b)
      _ = lab.add_task(lab.ben, "Ratings again")
      id = lab.add_order([c, a, b])
      shortened = Arrangement { id, sequence: [c, a], is_used: false }
      _ = concurrent.all(
        () => lab.mori.post_call(Server.releases.release(lab.seen(id))),
        () => lab.ben.post_call(Server.tasks.set_withdrawn(lab.study, b, true)),
        () => lab.mori.post_call(Server.releases.release(Seen.of(shortened))),
      )
      expect lab.order(id).arrangement == shortened and not lab.order(id).is_released
    })
  })
}

test "the Orders screen says who the releases are waiting for, and tells that researcher"
    with scenarios, test_tabs {
  play(() => {
    lab = lab_with_task_added_again()
    _ = (lab.add_order([a, c]), lab.add_order([c, a]))
    (mori, aoi, ben) =
      (lab.open(lab.mori, "/orders"), lab.open(lab.aoi, "/orders"), lab.open(lab.ben, "/orders"))
    for tab in [copy mori, copy aoi, copy ben] {
      expect tab.texts(css(".held-up li")) == ["Memory (aoi)"]
    }

    expect mori.is_disabled("Release order 1") and mori.is_disabled("Release order 2")
    expect not mori.screen().contains("ready order")
    waiting_for_you = "This study is waiting for you."
    expect aoi.screen().contains(waiting_for_you)
    expect not mori.screen().contains(waiting_for_you)
      and not ben.screen().contains(waiting_for_you)

    lab.restrict(lab.aoi, a, barred: c)
    aoi.click("Check the restrictions on Memory")
    aoi.click("The restrictions on Memory are complete")
    expect becomes_true(2s, () => mori.count(css(".held-up")) == 0)
    expect mori.texts(css(".waiting li")) == ["ben, for Ratings again"]
    wait(1s)
    mori.click("Release 1 ready order")
    expect mori.texts(css(".order .badge")) == ["Released", "Blocked"]
  })
}

test "an order with fewer than two tasks can't be released" with scenarios, test_tabs {
  play(() => {
    lab = lab_with_two_tasks()
    ids = [lab.add_order([a, b]), lab.add_order([b, a])]
    mori = lab.open(lab.mori, "/orders")
    reason = "These orders can't be released, since they have fewer than two tasks."
    for task in [b, a] {
      lab.withdraw(task)
      for id in ids {
        expect lab.release(id) fails e
          and e.message == "Order {id.number} can't be released, since it has fewer than two tasks."
      }

      expect lab.release_all(ids) fails e and e.message.contains("fewer than two tasks")
      mori.reload()
      expect mori.is_visible(reason) and mori.is_disabled("Release order 1")
      expect not mori.screen().contains("ready order")
    }

    lab.aoi.send(Server.tasks.set_withdrawn(lab.study, a, false))
    lab.ben.send(Server.tasks.set_withdrawn(lab.study, b, false))
    mori.reload()
    expect not mori.is_visible(reason)
    mori.click("Release 2 ready orders")
    expect lab.orders().all(order => order.is_released)
  })
}

type Deed = withdraw | put_back | bar | lift | confirm | change_notes

test "the page offers to release just the orders that the server would" (steps: [(Deed, u8); 30])
    with scenarios {
  set_time_limit(120s)
  play(() => {
    lab = lab_with_tasks()
    ids = [lab.add_order([a, b, c, d]), lab.add_order([d, c, b, a])]
    for index, (deed, pick) in steps {
      (task, other) = (TaskId(Int(pick) % 4), TaskId((Int(pick) + 1 + Int(pick) / 4 % 3) % 4))
      owner = if task == a or task == c { copy lab.aoi } else { copy lab.ben }
      match deed {
        :withdraw => lab.withdraw(task)
        :put_back => owner.send(Server.tasks.set_withdrawn(lab.study, task, false))
        :bar => lab.restrict(owner, task, barred: other)
        :lift => owner.send(Server.restrictions.lift(lab.study, task, other))
        :confirm => lab.confirm_all(owner)
        :change_notes =>
          lab.edit_task(owner, task, it => TaskDetails { ..it, notes: "Set {index}" })
      }

      for id in ids {
        is_offered = lab.order(id).can_be_released
        reply = lab.mori.post_call(Server.releases.release(lab.seen(id)))
        expect reply.status() == if is_offered { 200 } else { 400 }
        lab.mori.send(Server.releases.take_back(id))
      }
    }
  })
}
