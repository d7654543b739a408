import calls { Seen }
import test_tabs { becomes_true, css, wait }
import server/scenarios { anonymous }
import server/two_worlds
import ./lab { a, b, c, d, Lab, lab_with_ended_sessions, lab_with_tasks, lab_with_two_tasks }
import ./main { play }
import ./outcomes
import ./people { invited }
import ./releases
import ./sessions

test "a researcher starts a session, follows its sheet, and finds it in the log"
    with scenarios, test_tabs {
  play(() => {
    lab = lab_with_tasks()
    _ = lab.add_order([a, b, c, d], planned: 9)
    ben = lab.open(lab.ben, "/sessions")
    expect ben.is_visible("No released order has sessions left.")
      and not ben.is_visible("Start session")
    lab.release(lab.add_order([d, a, c, b], planned: 3))
    _ = lab.start("P1")
    expect becomes_true(
      2s,
      () => ben.is_visible("Next is order 2. The released orders have 2 places left."),
    )

    wait(1s)
    ben.type("Volunteer's code", "P2")
    ben.click("Start session")
    expect ben.texts(css(".sheet h2")) == ["Session 2: P2"]
    expect ben.texts(css(".step .task-name > :last-child"))
      == ["Emotion", "Memory", "Gaze", "Ratings"]
    expect ben.texts(css(".step .minutes")) == ["0–10 min", "10–22 min", "22–27 min", "27–35 min"]

    ben.click("Cancel session")
    ben.click("Cancel it")
    ben.click("Sessions")
    expect ben.texts(css("tbody tr > :nth-child(2)")) == ["P2", "P1"]
    expect ben.texts(css("tbody tr > :nth-child(4)")) == ["ben", "aoi"]
    expect ben.texts(css("tbody .badge")) == ["Canceled", "Open"]
  })
}

test "the log's search finds a session by its status or its code" with scenarios, test_tabs {
  (search, found) = each(("Canceled", "027"), ("Open", "031 001"), ("031", "031"))
  play(() => {
    lab = lab_with_two_tasks()
    lab.release(lab.add_order([a, b], planned: 3))
    _ = lab.start("001")
    lab.cancel(lab.start("027"))
    _ = lab.start("031")
    ben = lab.open(lab.ben, "/sessions")
    ben.type(css("input[type=search]"), search)
    wait(1s)
    expect ben.texts(css("tbody tr > :nth-child(2)")).join(" ") == found
  })
}

test "the log shows each session's status, and filters by it" with scenarios, test_tabs {
  (status, found) = each(
    ("Open", "P5"),
    ("Complete", "P3"),
    ("Incomplete", "P1"),
    ("Replaced", "P2"),
    ("Canceled", "P4"),
  )
  play(() => {
    (lab, _) = lab_with_ended_sessions()
    lab.replace(2)
    lab.cancel(lab.start("P4"))
    _ = lab.start("P5")
    tab = lab.open(lab.ben, "/sessions")
    expect tab.texts(css("tbody .badge"))
      == ["Open", "Canceled", "Complete", "Replaced", "Incomplete"]
    tab.click("Filter by Status")
    tab.click(status)
    expect tab.texts(css("tbody tr > :nth-child(2)")).join(" ") == found
  })
}

test "a session starts once, though its reply is lost" with scenarios, test_tabs {
  play(() => {
    lab = lab_with_tasks()
    lab.release(lab.add_order([a, b, c, d], planned: 3))
    aoi = lab.open(lab.aoi, "/sessions")
    aoi.type("Volunteer's code", "P1")
    aoi.set_network(:lost_reply(1))
    aoi.click("Start session")
    expect becomes_true(30s, () => aoi.is_visible("Session 1: P1"))
    expect lab.orders()[0].run == 1
  })
}

test "a sheet that's open warns of a restriction that has just been added"
    with scenarios, test_tabs {
  play(() => {
    lab = lab_with_tasks()
    lab.release(lab.add_order([b, a, c, d]))
    ben = lab.open(lab.ben, "/sessions/{lab.start("P1")}")
    lab.restrict(lab.aoi, a, barred: b)
    warning: List<Text> = ["Ratings mustn't come before Memory (aoi: Same faces)"]
    expect becomes_true(2s, () => ben.texts(css(".broken li")) == warning)
  })
}

test "the screens show how far testing has got, and offer nothing that it has locked"
    with scenarios, test_tabs {
  play(() => {
    lab = lab_with_tasks()
    (used, _) = (lab.add_order([a, b, c, d], planned: 5), lab.add_order([d, c, b, a], planned: 2))
    mori = lab.mori.open_tab("/")
    expect mori.texts(css(".study .badge")) == ["Planning"]
    lab.release(used)
    _ = (lab.start("P1"), lab.start("P2"))
    lab.cancel(lab.start("P3"))
    lab.mori.send(Server.releases.take_back(used))

    mori.reload()
    expect mori.texts(css(".study .badge")) == ["Testing"]
    expect mori.is_visible("4 tasks · 2 of 7 sessions run")
    mori.click("Faces")
    expect not mori.is_visible("Add my task") and not mori.is_visible("More for Memory")
    mori.click("Orders")
    expect mori.texts(css("#order-1 .badge")) == ["Stopped", "Used · 2 run"]
    expect mori.count(css("#order-1 .sequence button")) == 0
      and not mori.is_visible("Delete order 1")

    expect mori.is_visible("Release 1 ready order")
    expect mori.has_text(css("#order-1"), "still counts 3 sessions that can't start")
    mori.click("Plan no more on order 1")
    expect mori.is_visible("2 orders for 4 sessions") and mori.count(css(".unrun")) == 0

    mori.click("Delete order 2")
    mori.click("Delete")
    mori.visit("/")
    expect mori.texts(css(".study .badge")) == ["Finished"]
  })
}

test "someone outside a study's team can't tell who its volunteers are" with scenarios {
  set_time_limit(5m)
  two_worlds.run(play, worlds => {
    (lab, (cho, _)) = (lab_with_tasks(), invited("cho"))
    lab.release(lab.add_order([a, b, c, d], planned: 3))
    _ = worlds.secretly_either(
      owner: lab.aoi,
      outsiders: [copy cho, anonymous()],
      () => lab.aoi.post_call(Server.sessions.start(lab.study, "Tanaka01")),
      () => lab.aoi.post_call(Server.sessions.start(lab.study, "Suzuki02")),
    )
    expect cho.send(Server.session_log.list(lab.study)) fails e and e.kind is :forbidden
    expect cho.send(Server.session_log.run_sheet(lab.study, 1)) fails e and e.kind is :forbidden
    expect cho.send(Server.outcomes.end(lab.study, 1, [], :done)) fails e and e.kind is :forbidden
    correction = Server.outcomes.correct(lab.step(1, a), Seen.of(Mark.done), :failed, "A guess")
    expect cho.send(correction) fails e and e.kind is :forbidden
    guess = Server.sessions.correct_code(lab.study, 1, Seen.of(Text("Tanaka01")), "P1")
    expect cho.send(guess) fails e and e.kind is :forbidden
  })
}

// The proof in privacy.stet only covers calls about the study that someone is kept out of.
test "someone on another study's team can't tell who this one's volunteers are" with scenarios {
  set_time_limit(5m)
  two_worlds.run(play, worlds => {
    (lab, (cho, _)) = (lab_with_two_tasks(), invited("cho"))
    cho.send(Server.tasks.set_withdrawn(lab.study, lab.add_task(cho, "Gone"), true))
    lab.release(lab.add_order([a, b], planned: 3))
    hers = Lab { ..lab, aoi: cho, ben: cho }.another_study()
    hers.release(hers.add_order([a, b], planned: 3))

    _ = worlds.secretly_either(
      owner: lab.aoi,
      outsiders: [copy cho],
      () => lab.aoi.post_call(Server.sessions.start(lab.study, "Tanaka01")),
      () => lab.aoi.post_call(Server.sessions.start(lab.study, "Suzuki02")),
    )

    // She tries a guess in both studies. A volunteer may sit each of them once.
    expect cho.send(Server.sessions.start(lab.study, "Tanaka01")) fails e and e.kind is :forbidden
    expect hers.start("Tanaka01") == 1
    hers.end(1, :skipped)
    expect cho.send(Server.session_log.list(hers.study)).sessions.map(it => it.volunteer)
      == ["Tanaka01"]
  })
}
