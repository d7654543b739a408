import tasks as concurrent
import server/scenarios
import server/two_worlds
import ./lab { a, b, c, d, lab_in_three_orders, lab_with_tasks }
import ./main { play }
import ./people { invited }
import ./sessions

test "a mark is saved for the whole team, and stops a cancellation until it's cleared"
    with scenarios {
  mark = each(Mark.done, Mark.failed)
  play(() => {
    (lab, cho) = lab_in_three_orders()
    number = lab.start("P1")
    lab.mark(lab.ben, number, a, mark)
    scenarios.kill()
    scenarios.start([])
    expect lab.sheet(cho, number).steps.map(step => step.mark) == [some(mark), none, none]
    expect lab.cancel(number) fails e and e.message.contains("marked Done or Failed")
    expect lab.start("P1") fails e and e.message.contains("already took part")

    lab.mark(cho, number, a, none)
    lab.mark(lab.mori, number, b, :skipped)
    lab.cancel(number)
    expect lab.mark(lab.aoi, number, a, mark) fails e and e.message.contains("been canceled")
    expect lab.mark(lab.aoi, number, b, none) fails e and e.message.contains("been canceled")
    expect lab.marks(number) == "- skipped -" and lab.start("P1") == 2
  })
}

test "only the team can set a mark, and only on one of the session's tasks" with scenarios {
  play(() => {
    (lab, (dai, _)) = (lab_with_tasks(), invited("dai"))
    lab.withdraw(d)
    lab.release(lab.add_order([c, a, b]))
    number = lab.start("P1")
    expect lab.mark(dai, number, a, :done) fails e and e.kind is :forbidden
    expect lab.mark(lab.ben, number, d, :done) fails e and e.kind is :not_found
    expect lab.mark(lab.ben, number + 1, a, :done) fails e and e.kind is :not_found
    expect lab.marks(number) == "- - -"
  })
}

test "of a Done mark and a cancellation that are sent at once, exactly one goes through"
    with scenarios {
  first = each(0, 1)
  play(() => {
    simulate(only: [], () => {
      (lab, _) = lab_in_three_orders()
      number = lab.start("P1")
      replies = concurrent.map_index(2, i => if i == first {
        lab.aoi.post_call(Server.outcomes.mark(lab.step(number, a), :done))
      } else {
        lab.ben.post_call(Server.sessions.cancel(lab.study, number))
      })

      expect replies.map(reply => reply.status()).sorted() == [200, 400]
      is_marked = replies[first].status() == 200
      expect lab.marks(number) == if is_marked { "done - -" } else { "- - -" }
      expect lab.orders()[0].run == if is_marked { 1 } else { 0 }
    })
  })
}

test "someone outside the team can't tell how an open session is marked" with scenarios {
  set_time_limit(5m)
  two_worlds.run(play, worlds => {
    ((lab, _), (dai, _)) = (lab_in_three_orders(), invited("dai"))
    step = lab.step(lab.start("P1"), a)
    _ = worlds.secretly_either(
      owner: lab.aoi,
      outsiders: [dai],
      () => lab.aoi.post_call(Server.outcomes.mark(step, :done)),
      () => lab.aoi.post_call(Server.outcomes.mark(step, :skipped)),
    )
  })
}
