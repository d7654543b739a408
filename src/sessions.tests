import tasks as concurrent
import test_tabs { css }
import server/scenarios
import ./lab { a, b, c, d, Lab, lab_with_ended_sessions, lab_with_tasks }
import ./main { play }
import ./people { invited }
import ./releases
import ./tasks
import ./restrictions

test "sessions use the released orders in proportion to their plans, and then stop" with scenarios {
  play(() => {
    lab = lab_with_tasks()
    _ = lab.add_order([a, b, c, d], planned: 5)
    expect lab.start("P0") fails e and e.message.contains("No released order")
    lab.release(lab.add_order([b, c, d, a], planned: 1))
    lab.release(lab.add_order([c, d, a, b], planned: 4))
    lab.release(lab.add_order([d, a, b, c], planned: 0))

    var history = List<List<Int>>()
    for number in 1..=5 {
      expect lab.start("P{number}") == number
      history.push(lab.orders().map(order => order.run))
    }

    expect history == [[0, 0, 1, 0], [0, 0, 2, 0], [0, 1, 2, 0], [0, 1, 3, 0], [0, 1, 4, 0]]
    expect lab.start("P6") fails e and e.message.contains("No released order")
  })
}

test "a used order can't be edited, even once it's taken back and its session is canceled"
    with scenarios {
  play(() => {
    lab = lab_with_tasks()
    id = lab.add_order([a, b, c, d])
    lab.release(id)
    lab.ben.send(Server.sessions.cancel(lab.study, lab.start("P1")))
    lab.mori.send(Server.releases.take_back(id))
    scenarios.kill()
    scenarios.start([])

    expect lab.mori.send(Server.orders.rearrange(id, [a, b, c, d], [b, a, c, d])) fails e
      and e.message == "Order 1 has been used, so it can't be changed."
    expect lab.mori.send(Server.orders.delete(lab.seen(id))) fails e
      and e.message.contains("been used")
    expect lab.add_task(lab.ben, "Late") fails e and e.message.contains("Testing has begun")
    expect lab.ben.send(Server.tasks.set_withdrawn(lab.study, b, true)) fails e
      and e.message.contains("Testing has begun")
  })
}

test "a used order's plan can change, but not to fewer than have been run" with scenarios {
  play(() => {
    lab = lab_with_tasks()
    id = lab.add_order([a, b, c, d], planned: 5)
    lab.release(id)
    _ = (lab.start("P1"), lab.start("P2"))
    expect lab.mori.send(Server.orders.set_planned(id, 1)) fails e
      and e.message == "Order 1 has already been run 2 times."
    lab.mori.send(Server.orders.set_planned(id, 2))
  })
}

test "a restriction stops a used order, until it's lifted and the order released" with scenarios {
  play(() => {
    lab = lab_with_tasks()
    id = lab.add_order([b, a, c, d], planned: 5)
    lab.release(id)
    _ = lab.start("P1")
    lab.restrict(lab.aoi, a, barred: b)
    expect lab.start("P2") fails e and e.message.contains("No released order")
    lab.aoi.send(Server.restrictions.lift(lab.study, a, b))
    lab.release(id)
    expect lab.start("P2") == 2
  })
}

test "only the study's team can start or cancel a session" with scenarios {
  play(() => {
    (lab, (cho, _)) = (lab_with_tasks(), invited("cho"))
    cho.send(Server.tasks.set_withdrawn(lab.study, lab.add_task(cho, "Gone"), true))
    lab.release(lab.add_order([a, b, c, d], planned: 5))
    number = lab.mori.send(Server.sessions.start(lab.study, "P1"))
    expect cho.send(Server.sessions.start(lab.study, "P1")) fails e and e.kind is :forbidden
    expect cho.send(Server.sessions.cancel(lab.study, number)) fails e and e.kind is :forbidden
  })
}

test "five sessions race for three places, and exactly three start" with scenarios {
  play(() => {
    simulate(only: [], () => {
      lab = lab_with_tasks()
      lab.release(lab.add_order([a, b, c, d], planned: 2))
      lab.release(lab.add_order([d, c, b, a], planned: 1))
      people = [copy lab.aoi, copy lab.ben, copy lab.mori]
      replies = concurrent.map_index(
        5,
        i => people[i % 3].post_call(Server.sessions.start(lab.study, "P{i}")),
      )
      expect replies.map(reply => reply.status()).sorted() == [200, 200, 200, 400, 400]
      expect lab.orders().map(order => order.run) == [2, 1]
    })
  })
}

fn Lab.runs(self) -> List<Int> { @orders().map(order => order.run) }

test "a manager replaces an Incomplete session, which frees its place and not its code"
    with scenarios {
  play(() => {
    (lab, _) = lab_with_ended_sessions()
    expect lab.start("P4") fails e and e.message.contains("No released order")
    expect lab.ben.send(Server.sessions.replace(lab.study, 2)) fails e and e.kind is :forbidden
    expect lab.replace(3) fails e and e.message.starts_with("Session 3 is Complete.")

    lab.replace(2)
    expect lab.statuses() == "Incomplete Replaced Complete" and lab.runs() == [1, 0, 1]
    expect lab.start("ｐ２") fails e and e.message.contains("already took part, in session 2")
    expect lab.start("P4") == 4 and lab.sheet(lab.aoi, 4).session.order_number == 2

    lab.mark(lab.aoi, 4, b, :failed)
    expect lab.replace(2) fails e and e.message.starts_with("Session 2 is Replaced.")
    expect lab.replace(4) fails e and e.message.starts_with("Session 4 is Open.")
    expect lab.runs() == [1, 1, 1]
  })
}

test "a replaced session stays so when it's corrected, and frees no second place if it's canceled"
    with scenarios, test_tabs {
  play(() => {
    (lab, _) = lab_with_ended_sessions()
    expect not lab.open(lab.ben, "/sessions/2").is_visible("Replace session")
    tab = lab.open(lab.mori, "/sessions/2")
    tab.click("Replace session")
    tab.click("Replace it")
    _ = lab.start("P4")

    for task in [c, a] { lab.correct(lab.mori, 2, task, :done) }
    expect lab.statuses() == "Incomplete Replaced Complete Open" and lab.runs() == [1, 1, 1]
    expect lab.cancel(2) fails e and e.message.contains("marked Done or Failed")

    for task in [a, b, c] { lab.correct(lab.mori, 2, task, :skipped) }
    lab.cancel(2)
    expect lab.statuses() == "Incomplete Canceled Complete Open" and lab.runs() == [1, 1, 1]
    tab.reload()
    expect tab.count(css(".corrections li")) == 5 and tab.count(css(".sheet button")) == 0

    expect lab.start("P2") fails e and e.message.contains("No released order")
    lab.mori.send(Server.orders.set_planned(lab.orders()[1].arrangement.id, 2))
    expect lab.start("P2") == 5
  })
}

test "replacing a session releases nothing, and its order stays used" with scenarios {
  play(() => {
    (lab, _) = lab_with_ended_sessions()
    id = copy lab.orders()[1].arrangement.id
    lab.restrict(lab.aoi, a, barred: b)
    lab.replace(2)
    expect lab.start("P4") fails e and e.message.contains("No released order")
    expect lab.release(id) fails e and e.kind is :invalid
    expect lab.mori.send(Server.orders.rearrange(id, [b, c, a], [a, c, b])) fails e
      and e.message.contains("been used")
    expect lab.mori.send(Server.orders.delete(lab.seen(id))) fails e
      and e.message.contains("been used")

    lab.aoi.send(Server.restrictions.lift(lab.study, a, b))
    expect lab.start("P4") fails e and e.message.contains("No released order")
    lab.release(id)
    expect lab.start("P4") == 4
  })
}

test "two replacements and a cancellation race for one session, and free one place" with scenarios {
  play(() => {
    simulate(only: [], () => {
      lab = lab_with_tasks()
      lab.release(lab.add_order([a, b, c, d], planned: 3))
      for code in ["P1", "P2", "P3"] { _ = lab.start(code) }
      lab.end(1, :skipped)
      replies = concurrent.map_index(3, i => if i == 1 {
        lab.aoi.post_call(Server.sessions.cancel(lab.study, 1))
      } else {
        lab.mori.post_call(Server.sessions.replace(lab.study, 1))
      })

      expect replies.map(reply => reply.status()) is [200, 200, 400]
        | [400, 200, 200]
        | [400, 200, 400]
      expect lab.statuses() == "Canceled Open Open" and lab.runs() == [2]
    })
  })
}
