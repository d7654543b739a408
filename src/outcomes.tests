import tasks as concurrent
import test_tabs { becomes_true, BrowserTab, css, wait }
import server/scenarios
import server/two_worlds
import ./history
import ./lab { a, b, c, d, lab_in_three_orders, lab_with_ended_sessions, lab_with_tasks }
import ./main { play }
import ./people { invited }
import ./sessions

test "a mark is saved for the whole team, and stops a cancellation until it's cleared"
    with scenarios {
  mark = each(Mark.done, Mark.failed)
  play(() => {
    (lab, cho) = lab_in_three_orders()
    number = lab.start("P1")
    lab.mark(lab.ben, number, a, mark)
    scenarios.kill()
    scenarios.start([])
    expect lab.sheet(cho, number).steps.map(step => step.mark) == [some(mark), none, none]
    expect lab.statuses() == "Open"
    expect lab.cancel(number) fails e and e.message.contains("marked Done or Failed")
    expect lab.start("P1") fails e and e.message.contains("already took part")

    lab.mark(cho, number, a, none)
    lab.mark(lab.mori, number, b, :skipped)
    lab.cancel(number)
    expect lab.mark(lab.aoi, number, a, mark) fails e and e.message.contains("been canceled")
    expect lab.mark(lab.aoi, number, b, none) fails e and e.message.contains("been canceled")
    expect lab.end(number, :done) fails e and e.message.contains("been canceled")
    expect lab.marks(number) == "- skipped -" and lab.start("P1") == 2
  })
}

test "only the team can set a mark, and only on one of the session's tasks" with scenarios {
  play(() => {
    (lab, (dai, _)) = (lab_with_tasks(), invited("dai"))
    lab.withdraw(d)
    lab.release(lab.add_order([c, a, b]))
    number = lab.start("P1")
    expect lab.mark(dai, number, a, :done) fails e and e.kind is :forbidden
    expect lab.mark(lab.ben, number, d, :done) fails e and e.kind is :not_found
    expect lab.mark(lab.ben, number + 1, a, :done) fails e and e.kind is :not_found
    expect lab.marks(number) == "- - -"
  })
}

test "of a Done mark and a cancellation that are sent at once, exactly one goes through"
    with scenarios {
  first = each(0, 1)
  play(() => {
    simulate(only: [], () => {
      (lab, _) = lab_in_three_orders()
      number = lab.start("P1")
      replies = concurrent.map_index(2, i => if i == first {
        lab.aoi.post_call(Server.outcomes.mark(lab.step(number, a), :done))
      } else {
        lab.ben.post_call(Server.sessions.cancel(lab.study, number))
      })

      expect replies.map(reply => reply.status()).sorted() == [200, 400]
      is_marked = replies[first].status() == 200
      expect lab.marks(number) == if is_marked { "done - -" } else { "- - -" }
      expect lab.orders()[0].run == if is_marked { 1 } else { 0 }
    })
  })
}

test "someone outside the team can't tell how an open session is marked" with scenarios {
  set_time_limit(5m)
  two_worlds.run(play, worlds => {
    ((lab, _), (dai, _)) = (lab_in_three_orders(), invited("dai"))
    step = lab.step(lab.start("P1"), a)
    _ = worlds.secretly_either(
      owner: lab.aoi,
      outsiders: [dai],
      () => lab.aoi.post_call(Server.outcomes.mark(step, :done)),
      () => lab.aoi.post_call(Server.outcomes.mark(step, :skipped)),
    )
  })
}

fn pressed(tab: BrowserTab) -> Text { tab.texts(css(".marks [aria-pressed=true]")).join(" ") }

test "one tap sets, changes or clears a mark, and the rest of the team sees it"
    with scenarios, test_tabs {
  play(() => {
    (lab, cho) = lab_in_three_orders()
    number = lab.start("P1")
    (ben, other) = (lab.open(lab.ben, "/sessions/1"), lab.open(cho, "/sessions/1"))
    for button in ["Mark Memory Done", "Mark Ratings Done", "Mark Ratings Failed"] {
      ben.click(button)
    }

    expect pressed(ben) == "Done Failed" and lab.marks(number) == "done failed -"
    expect becomes_true(2s, () => pressed(other) == "Done Failed")

    // A tap shows before the server has it.
    other.set_network(:late_request(5s))
    other.click("Clear Memory's mark")
    other.click("Mark Ratings Skipped")
    expect pressed(other) == "Skipped" and lab.marks(number) == "done failed -"
    wait(30s)
    lab.cancel(number)
    expect becomes_true(2s, () => ben.texts(css(".mark")) == ["Unmarked", "Skipped", "Unmarked"])
    expect ben.count(css(".marks")) == 0
  })
}

test "a cancellation is offered only while no task is Done or Failed" with scenarios, test_tabs {
  mark = each(Mark.done, Mark.failed)
  play(() => {
    (lab, _) = lab_in_three_orders()
    number = lab.start("P1")
    ben = lab.open(lab.ben, "/sessions/1")

    // This mark overtakes Ben's cancellation.
    ben.click("Cancel session")
    ben.set_network(:late_request(1s))
    ben.click("Cancel it")
    lab.mark(lab.aoi, number, a, mark)
    expect becomes_true(
      10s,
      () => ben.screen().contains("Session 1 has a task marked Done or Failed"),
    )
    ben.set_network(:ok)
    wait(5s)
    expect not ben.is_visible("Cancel session")

    ben.click("Mark Memory Skipped")
    expect ben.is_visible("Cancel session")
    lab.end(number, :skipped)
    lab.replace(number)
    expect becomes_true(2s, () => ben.is_visible("Replaced"))
    ben.click("Cancel session")
    ben.click("Cancel it")
    expect lab.statuses() == "Canceled" and not ben.is_visible("Cancel session")
  })
}

test "the marks fit a phone, and a printed sheet has a box for each" with scenarios, test_tabs {
  play(() => {
    (lab, _) = lab_in_three_orders()
    lab.mark(lab.aoi, lab.start("P1"), b, :failed)
    tab = lab.open(lab.aoi, "/sessions/1")
    tab.resize(320, 700)
    expect not tab.overflows_horizontally(css("html"))
    expect tab.bounding_boxes(css(".marks button"))
      .all(box => box.width >= 44.0 and box.height >= 44.0)
    expect not tab.is_visible(css(".box"))

    tab.set_printing(true)
    expect tab.texts(css(".box")) == ["", "", "", "", "✓", "", "", "", ""]
    expect not tab.is_visible("Mark Memory Done")
  })
}

test "ending a session marks the rest, and it's Complete only if every task is Done"
    with scenarios {
  play(() => {
    ((lab, _), (dai, _)) = (lab_with_ended_sessions(), invited("dai"))
    expect [1, 2, 3].map(number => lab.marks(number))
      == ["done skipped done", "done failed skipped", "done done done"]
    expect lab.statuses() == "Incomplete Incomplete Complete"

    expect lab.end(1, :skipped) fails e and e.message == "Session 1 has already ended."
    expect lab.mark(lab.mori, 1, b, each(some(Mark.done), none)) fails e
      and e.message == "Session 1 has already ended."
    expect dai.send(Server.outcomes.end(lab.study, 1, [], :done)) fails e and e.kind is :forbidden
  })
}

test "an ending from a screen that's out of date overwrites no mark" with scenarios, test_tabs {
  play(() => {
    (lab, _) = lab_in_three_orders()
    number = lab.start("P1")
    (aoi, ben) = (lab.open(lab.aoi, "/sessions/1"), lab.open(lab.ben, "/sessions/1"))
    ben.click("End session")
    expect ben.is_visible("Still unmarked: Memory, Ratings, Gaze.")
    ben.set_network(:late_request(2s))
    ben.click("End with the rest Done")
    aoi.click("Mark Ratings Failed")

    // This one arrives after the end.
    aoi.set_network(:late_request(4s))
    aoi.click("Mark Gaze Skipped")
    expect becomes_true(20s, () => aoi.screen().contains("Session 1 has already ended."))
    wait(20s)
    expect lab.marks(number) == "done failed done"
    for tab in [aoi, ben] {
      expect tab.texts(css(".sheet .badge")) == ["Incomplete", "Done", "Failed", "Done"]
      expect tab.count(css("dialog[open], .marks")) == 0 and not tab.is_visible("End session")
    }
  })
}

test "nobody is asked about the rest if there's none, and none is guessed"
    with scenarios, test_tabs {
  play(() => {
    (lab, _) = lab_in_three_orders()
    number = lab.start("P1")
    for task in [a, b, c] { lab.mark(lab.aoi, number, task, :done) }
    tab = lab.open(lab.ben, "/sessions/1")
    tab.click("End session")
    tab.set_network(:late_request(1s))
    tab.click("End it")
    lab.mark(lab.aoi, number, c, none)
    expect becomes_true(10s, () => tab.screen().contains("A mark has just been cleared."))
    expect lab.statuses() == "Open"

    tab.set_network(:ok)
    wait(5s)
    tab.click("End with the rest Skipped")
    expect lab.marks(number) == "done done skipped"
  })
}

test "an ending is refused if a task that it didn't list has been cleared, but not for a new mark"
    with scenarios, test_tabs {
  (task, mark, marks, status) = each<(TaskId, Mark?, Str, Str)>(
    (b, none, "- - -", "Open"),
    (c, :skipped, "done failed skipped", "Incomplete"),
  )
  play(() => {
    (lab, _) = lab_in_three_orders()
    number = lab.start("P1")
    lab.mark(lab.aoi, number, b, :failed)
    tab = lab.open(lab.aoi, "/sessions/1")
    tab.click("End session")
    expect tab.is_visible("Still unmarked: Memory, Gaze.")
    tab.set_network(:late_request(1s))
    tab.click("End with the rest Done")
    lab.mark(lab.ben, number, task, mark)
    wait(10s)
    expect lab.marks(number) == marks and lab.statuses() == status
    expect tab.screen().contains("A mark has just been cleared.") == (status == "Open")
  })
}

test "only a task's researcher or a manager can correct it, and the status follows" with scenarios {
  play(() => {
    ((lab, _), (dai, _)) = (lab_with_ended_sessions(), invited("dai"))
    history_before = dai.send(Server.history.list(lab.study, none))
    expect lab.correct(lab.ben, 3, a, :failed) fails e and e.kind is :forbidden
    expect lab.correct(dai, 3, a, :failed) fails e and e.kind is :forbidden
    expect lab.correct(lab.aoi, 3, a, :done) fails e and e.message == "It's already marked Done."
    expect lab.correct(lab.mori, 3, d, :failed) fails e and e.kind is :not_found
    expect lab.sheet(lab.aoi, 3).corrections.is_empty()

    lab.correct(lab.aoi, 3, a, :failed, reason: "Missed the attention checks")
    lab.correct(lab.mori, 1, b, :done)
    scenarios.kill()
    scenarios.start([])
    expect lab.statuses() == "Complete Incomplete Incomplete"
    listed = lab.sheet(lab.ben, 3).corrections
    expect listed.map(it => Text("{it.by}: {it.task.name}, {it.was.name} to {it.now.name}"))
      == ["aoi: Memory, done to failed"]
    expect listed[0].reason == "Missed the attention checks"
    expect lab.sheet(dai, 3) fails e and e.kind is :forbidden
    expect dai.send(Server.history.list(lab.study, none)) == history_before
  })
}

expect ["", " \u{3000}", "顔".repeat(201)].all(reason => CorrectionReason.of(reason) is none)
expect CorrectionReason.of("顔".repeat(200)) is not none

test "a session that's open or canceled refuses a correction" with scenarios {
  play(() => {
    (lab, _) = lab_in_three_orders()
    number = lab.start("P1")
    lab.mark(lab.aoi, number, a, :skipped)
    expect lab.correct(lab.aoi, number, a, :done) fails e and e.message.contains("still open")
    lab.end(number, :skipped)
    lab.cancel(number)
    expect lab.correct(lab.mori, number, a, :done) fails e and e.message.contains("been canceled")
    expect not lab.sheet(lab.mori, number).steps.any(step => step.may_correct)
  })
}

test "of two corrections of the same mark that are sent at once, one is refused" with scenarios {
  play(() => {
    simulate(only: [], () => {
      (lab, _) = lab_with_ended_sessions()
      (people, marks) = ([copy lab.aoi, copy lab.mori], [Mark.failed, Mark.skipped])
      replies = concurrent.map_index(
        2,
        i => people[i].post_call(
          Server.outcomes.correct(lab.step(3, a), Seen.of(Mark.done), marks[i], "Checked the data")
        ),
      )

      expect replies.map(reply => reply.status()).sorted() == [200, 400]
      saved = marks[if replies[0].status() == 200 { 0 } else { 1 }]
      expect lab.marks(3) == "done {saved.name} done"
      expect lab.sheet(lab.ben, 3).corrections.map(it => (it.was, it.now)) == [(Mark.done, saved)]
    })
  })
}

test "someone outside the team can't tell why a mark was corrected" with scenarios {
  set_time_limit(5m)
  two_worlds.run(play, worlds => {
    ((lab, _), (dai, _)) = (lab_with_ended_sessions(), invited("dai"))
    (step, seen) = (lab.step(3, a), Seen.of(Mark.done))
    _ = worlds.secretly_either(
      owner: lab.aoi,
      outsiders: [dai],
      () => lab.aoi.post_call(Server.outcomes.correct(step, seen, :failed, "Fell asleep")),
      () => lab.aoi.post_call(Server.outcomes.correct(step, seen, :failed, "Knew a face")),
    )
  })
}

test "a researcher corrects their task, and the sheet lists what it was, who, when and why"
    with scenarios, test_tabs {
  play(() => {
    (lab, _) = lab_with_ended_sessions()
    wait(2h)
    expect lab.open(lab.mori, "/sessions/3").count(css(".outcome button")) == 3
    aoi = lab.open(lab.aoi, "/sessions/3")
    expect aoi.count(css(".outcome button")) == 1 and not aoi.is_visible("Corrections")
    aoi.click("Correct Memory's mark")
    aoi.click(css("input[value=failed]"))
    aoi.type("Reason", " ")
    aoi.click("Save correction")
    expect aoi.is_visible("Give a reason of up to 200 characters.")
    aoi.type("Reason", "Missed the attention checks")
    aoi.click("Save correction")

    expect aoi.texts(css(".sheet .badge")) == ["Incomplete", "Done", "Failed", "Done"]
    expect aoi.texts(css(".corrections :is(.task-name > :last-child, .change, .reason)"))
      == ["Memory", ": Done → Failed", "Missed the attention checks"]
    expect aoi.has_text(css(".corrections small"), "aoi · Mar 1, 2027, 11:00")
  })
}

test "a correction is stopped once, if the mark has changed under its form"
    with scenarios, test_tabs {
  play(() => {
    (lab, _) = lab_with_ended_sessions()
    aoi = lab.open(lab.aoi, "/sessions/3")
    aoi.click("Correct Memory's mark")
    aoi.click(css("input[value=failed]"))
    aoi.type("Reason", "Crashed")
    lab.correct(lab.mori, 3, a, :skipped)
    expect becomes_true(5s, () => aoi.is_visible("It's marked Skipped. Change it to"))
    aoi.click("Save correction")
    expect lab.marks(3) == "done skipped done"
    wait(2s)
    aoi.click("Save correction")
    expect aoi.texts(css(".change")) == [": Done → Skipped", ": Skipped → Failed"]
  })
}
