import tasks as concurrent
import test_tabs { becomes_true, BrowserTab, css, wait }
import server/scenarios
import server/two_worlds
import ./lab { a, b, c, d, lab_in_three_orders, lab_with_tasks }
import ./main { play }
import ./people { invited }
import ./sessions

test "a mark is saved for the whole team, and stops a cancellation until it's cleared"
    with scenarios {
  mark = each(Mark.done, Mark.failed)
  play(() => {
    (lab, cho) = lab_in_three_orders()
    number = lab.start("P1")
    lab.mark(lab.ben, number, a, mark)
    scenarios.kill()
    scenarios.start([])
    expect lab.sheet(cho, number).steps.map(step => step.mark) == [some(mark), none, none]
    expect lab.cancel(number) fails e and e.message.contains("marked Done or Failed")
    expect lab.start("P1") fails e and e.message.contains("already took part")

    lab.mark(cho, number, a, none)
    lab.mark(lab.mori, number, b, :skipped)
    lab.cancel(number)
    expect lab.mark(lab.aoi, number, a, mark) fails e and e.message.contains("been canceled")
    expect lab.mark(lab.aoi, number, b, none) fails e and e.message.contains("been canceled")
    expect lab.marks(number) == "- skipped -" and lab.start("P1") == 2
  })
}

test "only the team can set a mark, and only on one of the session's tasks" with scenarios {
  play(() => {
    (lab, (dai, _)) = (lab_with_tasks(), invited("dai"))
    lab.withdraw(d)
    lab.release(lab.add_order([c, a, b]))
    number = lab.start("P1")
    expect lab.mark(dai, number, a, :done) fails e and e.kind is :forbidden
    expect lab.mark(lab.ben, number, d, :done) fails e and e.kind is :not_found
    expect lab.mark(lab.ben, number + 1, a, :done) fails e and e.kind is :not_found
    expect lab.marks(number) == "- - -"
  })
}

test "of a Done mark and a cancellation that are sent at once, exactly one goes through"
    with scenarios {
  first = each(0, 1)
  play(() => {
    simulate(only: [], () => {
      (lab, _) = lab_in_three_orders()
      number = lab.start("P1")
      replies = concurrent.map_index(2, i => if i == first {
        lab.aoi.post_call(Server.outcomes.mark(lab.step(number, a), :done))
      } else {
        lab.ben.post_call(Server.sessions.cancel(lab.study, number))
      })

      expect replies.map(reply => reply.status()).sorted() == [200, 400]
      is_marked = replies[first].status() == 200
      expect lab.marks(number) == if is_marked { "done - -" } else { "- - -" }
      expect lab.orders()[0].run == if is_marked { 1 } else { 0 }
    })
  })
}

test "someone outside the team can't tell how an open session is marked" with scenarios {
  set_time_limit(5m)
  two_worlds.run(play, worlds => {
    ((lab, _), (dai, _)) = (lab_in_three_orders(), invited("dai"))
    step = lab.step(lab.start("P1"), a)
    _ = worlds.secretly_either(
      owner: lab.aoi,
      outsiders: [dai],
      () => lab.aoi.post_call(Server.outcomes.mark(step, :done)),
      () => lab.aoi.post_call(Server.outcomes.mark(step, :skipped)),
    )
  })
}

fn pressed(tab: BrowserTab) -> Text { tab.texts(css(".marks [aria-pressed=true]")).join(" ") }

test "one tap sets, changes or clears a mark, and the rest of the team sees it"
    with scenarios, test_tabs {
  play(() => {
    (lab, cho) = lab_in_three_orders()
    number = lab.start("P1")
    (ben, other) = (lab.open(lab.ben, "/sessions/1"), lab.open(cho, "/sessions/1"))
    for button in ["Mark Memory Done", "Mark Ratings Done", "Mark Ratings Failed"] {
      ben.click(button)
    }

    expect pressed(ben) == "Done Failed" and lab.marks(number) == "done failed -"
    expect becomes_true(2s, () => pressed(other) == "Done Failed")
    ben.click("Cancel session")
    ben.click("Cancel it")
    expect ben.screen().contains("Session 1 has a task marked Done or Failed")

    // A tap shows before the server has it.
    other.set_network(:late_request(5s))
    other.click("Clear Memory's mark")
    other.click("Mark Ratings Skipped")
    expect pressed(other) == "Skipped" and lab.marks(number) == "done failed -"
    wait(30s)
    lab.cancel(number)
    expect becomes_true(2s, () => ben.texts(css(".mark")) == ["Unmarked", "Skipped", "Unmarked"])
    expect ben.count(css(".marks")) == 0
  })
}

test "the marks fit a phone, and a printed sheet has a box for each" with scenarios, test_tabs {
  play(() => {
    (lab, _) = lab_in_three_orders()
    lab.mark(lab.aoi, lab.start("P1"), b, :failed)
    tab = lab.open(lab.aoi, "/sessions/1")
    tab.resize(320, 700)
    expect not tab.overflows_horizontally(css("html"))
    expect tab.bounding_boxes(css(".marks button"))
      .all(box => box.width >= 44.0 and box.height >= 44.0)
    expect not tab.is_visible(css(".box"))

    tab.set_printing(true)
    expect tab.texts(css(".box")) == ["", "", "", "", "✓", "", "", "", ""]
    expect not tab.is_visible("Mark Memory Done")
  })
}
