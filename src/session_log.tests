import calls { Seen }
import test_tabs { becomes_true, css, wait }
import server/scenarios { anonymous }
import server/two_worlds
import ./downloads { task_columns }
import ./lab { a, b, c, d, Lab, lab_with_ended_sessions, lab_with_tasks, lab_with_two_tasks }
import ./main { play }
import ./outcomes
import ./people { invited }
import ./releases
import ./sessions

test "a researcher starts a session, follows its sheet, and finds it in the log"
    with scenarios, test_tabs {
  play(() => {
    lab = lab_with_tasks()
    _ = lab.add_order([a, b, c, d], planned: 9)
    ben = lab.open(lab.ben, "/sessions")
    expect ben.is_visible("No released order has sessions left.")
      and not ben.is_visible("Start session")
    lab.release(lab.add_order([d, a, c, b], planned: 3))
    _ = lab.start("P1")
    expect becomes_true(
      2s,
      () => ben.is_visible("Next is order 2. The released orders have 2 places left."),
    )

    wait(1s)
    ben.type("Volunteer's code", "P2")
    ben.click("Start session")
    expect ben.texts(css(".sheet h2")) == ["Session 2: P2"]
    expect ben.texts(css(".step .task-name > :last-child"))
      == ["Emotion", "Memory", "Gaze", "Ratings"]
    expect ben.texts(css(".step .minutes")) == ["0–10 min", "10–22 min", "22–27 min", "27–35 min"]

    ben.click("Cancel session")
    ben.click("Cancel it")
    ben.click("Sessions")
    expect ben.texts(css("tbody tr > :nth-child(2)")) == ["P2", "P1"]
    expect ben.texts(css("tbody tr > :nth-child(4)")) == ["ben", "aoi"]
    expect ben.texts(css("tbody .badge")) == ["Canceled", "Open"]
  })
}

test "the log's search finds a session by its status or its code" with scenarios, test_tabs {
  (search, found) = each(("Canceled", "027"), ("Open", "031 001"), ("031", "031"))
  play(() => {
    lab = lab_with_two_tasks()
    lab.release(lab.add_order([a, b], planned: 3))
    _ = lab.start("001")
    lab.cancel(lab.start("027"))
    _ = lab.start("031")
    ben = lab.open(lab.ben, "/sessions")
    ben.type(css("input[type=search]"), search)
    wait(1s)
    expect ben.texts(css("tbody tr > :nth-child(2)")).join(" ") == found
  })
}

test "the log shows each session's status, and filters by it" with scenarios, test_tabs {
  (status, found) = each(
    ("Open", "P5"),
    ("Complete", "P3"),
    ("Incomplete", "P1"),
    ("Replaced", "P2"),
    ("Canceled", "P4"),
  )
  play(() => {
    (lab, _) = lab_with_ended_sessions()
    lab.replace(2)
    lab.cancel(lab.start("P4"))
    _ = lab.start("P5")
    tab = lab.open(lab.ben, "/sessions")
    expect tab.texts(css("tbody .badge"))
      == ["Open", "Canceled", "Complete", "Replaced", "Incomplete"]
    tab.click("Filter by Status")
    tab.click(status)
    expect tab.texts(css("tbody tr > :nth-child(2)")).join(" ") == found
  })
}

test "a session starts once, though its reply is lost" with scenarios, test_tabs {
  play(() => {
    lab = lab_with_tasks()
    lab.release(lab.add_order([a, b, c, d], planned: 3))
    aoi = lab.open(lab.aoi, "/sessions")
    aoi.type("Volunteer's code", "P1")
    aoi.set_network(:lost_reply(1))
    aoi.click("Start session")
    expect becomes_true(30s, () => aoi.is_visible("Session 1: P1"))
    expect lab.orders()[0].run == 1
  })
}

test "a sheet that's open warns of a restriction that has just been added"
    with scenarios, test_tabs {
  play(() => {
    lab = lab_with_tasks()
    lab.release(lab.add_order([b, a, c, d]))
    ben = lab.open(lab.ben, "/sessions/{lab.start("P1")}")
    lab.restrict(lab.aoi, a, barred: b)
    warning: List<Text> = ["Ratings mustn't come before Memory (aoi: Same faces)"]
    expect becomes_true(2s, () => ben.texts(css(".broken li")) == warning)
  })
}

test "the screens show how far testing has got, and offer nothing that it has locked"
    with scenarios, test_tabs {
  play(() => {
    lab = lab_with_tasks()
    (used, _) = (lab.add_order([a, b, c, d], planned: 5), lab.add_order([d, c, b, a], planned: 2))
    mori = lab.mori.open_tab("/")
    expect mori.texts(css(".study .badge")) == ["Planning"]
    lab.release(used)
    _ = (lab.start("P1"), lab.start("P2"))
    lab.cancel(lab.start("P3"))
    lab.mori.send(Server.releases.take_back(used))

    mori.reload()
    expect mori.texts(css(".study .badge")) == ["Testing"]
    expect mori.is_visible("4 tasks · 2 of 7 sessions run")
    mori.click("Faces")
    expect not mori.is_visible("Add my task") and not mori.is_visible("More for Memory")
    mori.click("Orders")
    expect mori.texts(css("#order-1 .badge")) == ["Stopped", "Used · 2 run"]
    expect mori.count(css("#order-1 .sequence button")) == 0
      and not mori.is_visible("Delete order 1")

    expect mori.is_visible("Release 1 ready order")
    expect mori.has_text(css("#order-1"), "still counts 3 sessions that can't start")
    mori.click("Plan no more on order 1")
    expect mori.is_visible("2 orders for 4 sessions") and mori.count(css(".unrun")) == 0

    mori.click("Delete order 2")
    mori.click("Delete")
    mori.visit("/")
    expect mori.texts(css(".study .badge")) == ["Finished"]
  })
}

test "someone outside a study's team can't tell who its volunteers are" with scenarios {
  set_time_limit(5m)
  two_worlds.run(play, worlds => {
    (lab, (cho, _)) = (lab_with_tasks(), invited("cho"))
    lab.release(lab.add_order([a, b, c, d], planned: 3))
    _ = worlds.secretly_either(
      owner: lab.aoi,
      outsiders: [copy cho, anonymous()],
      () => lab.aoi.post_call(Server.sessions.start(lab.study, "Tanaka01")),
      () => lab.aoi.post_call(Server.sessions.start(lab.study, "Suzuki02")),
    )
    expect cho.send(Server.session_log.list(lab.study)) fails e and e.kind is :forbidden
    expect cho.send(Server.session_log.run_sheet(lab.study, 1)) fails e and e.kind is :forbidden
    expect cho.send(Server.outcomes.end(lab.study, 1, [], :done)) fails e and e.kind is :forbidden
    correction = Server.outcomes.correct(lab.step(1, a), Seen.of(Mark.done), :failed, "A guess")
    expect cho.send(correction) fails e and e.kind is :forbidden
    guess = Server.sessions.correct_code(lab.study, 1, Seen.of(Text("Tanaka01")), "P1")
    expect cho.send(guess) fails e and e.kind is :forbidden
  })
}

// The proof in privacy.stet only covers calls about the study that someone is kept out of.
test "someone on another study's team can't tell who this one's volunteers are" with scenarios {
  set_time_limit(5m)
  two_worlds.run(play, worlds => {
    (lab, (cho, _)) = (lab_with_two_tasks(), invited("cho"))
    cho.send(Server.tasks.set_withdrawn(lab.study, lab.add_task(cho, "Gone"), true))
    lab.release(lab.add_order([a, b], planned: 3))
    hers = Lab { ..lab, aoi: cho, ben: cho }.another_study()
    hers.release(hers.add_order([a, b], planned: 3))

    _ = worlds.secretly_either(
      owner: lab.aoi,
      outsiders: [copy cho],
      () => lab.aoi.post_call(Server.sessions.start(lab.study, "Tanaka01")),
      () => lab.aoi.post_call(Server.sessions.start(lab.study, "Suzuki02")),
    )

    // She tries a guess in both studies. A volunteer may sit each of them once.
    expect cho.send(Server.sessions.start(lab.study, "Tanaka01")) fails e and e.kind is :forbidden
    expect hers.start("Tanaka01") == 1
    hers.end(1, :skipped)
    expect cho.send(Server.session_log.list(hers.study)).sessions.map(it => it.volunteer)
      == ["Tanaka01"]
  })
}

// Session 1 ran Ratings, and session 2 ran it as Trust. It's now called Trust ratings.
fn lab_with_edited_task() -> Lab {
  lab = lab_with_two_tasks()
  lab.edit_task(lab.ben, b, _ => TaskDetails { name: "Ratings", minutes: 8, notes: "faces 1" })
  lab.release(lab.add_order([b, a], planned: 3))
  _ = lab.start("P1")
  lab.edit_task(lab.ben, b, _ => TaskDetails { name: "Trust", minutes: 10, notes: "faces 2" })
  _ = lab.start("P2")
  lab.edit_task(lab.ben, b, details => TaskDetails { ..details, name: "Trust ratings" })
  lab
}

test "a session keeps the words that its tasks had when it started" with scenarios, test_tabs {
  restarts = each(false, true)
  play(() => {
    lab = lab_with_edited_task()
    if restarts {
      scenarios.kill()
      scenarios.start([])
    }

    tab = lab.open(lab.aoi, "/sessions/1")
    expect tab.texts(css(".step .task-name > :last-child")) == ["Ratings", "Memory"]
    expect tab.texts(css(".step .minutes")) == ["0–8 min", "8–13 min"]
    expect tab.texts(css(".step .prose")) == ["faces 1"]
    tab.visit("/studies/{lab.study}/sessions/2")
    expect tab.texts(css(".step .task-name > :last-child")) == ["Trust", "Memory"]
    expect tab.texts(css(".step .minutes")) == ["0–10 min", "10–15 min"]
    expect tab.texts(css(".step .prose")) == ["faces 2"]

    expect lab.download_rows("session,order,{task_columns}") == [
      "1,1,1,B,Ratings,,,,,no",
      "1,1,2,A,Memory,B,,,,no",
      "2,1,1,B,Trust,,,,,no",
      "2,1,2,A,Memory,B,,,,no",
    ]

    tab.click("Tasks")
    expect tab.texts(css(".task h3")) == ["Memory", "Trust ratings"]
    tab.click("Balance")
    expect tab.screen().contains("Trust ratings")
    expect lab.orders()[0].is_released
  })
}

type Deed = start | cancel | rename | retime | change_notes | restart

data Move { deed: Deed, in_other_study: Bool, pick: u8 }

// A study's tasks as they are now, and a copy of them from the start of each session.
data Model {
  lab: Lab,
  now: List<TaskDetails>,
  at_start: List<List<TaskDetails>>,
  canceled: Set<Int>,
}

fn Model.of(lab: Lab) -> Model {
  lab.release(lab.add_order([b, a], planned: 99))
  Model { lab, now: lab.task_details(), at_start: [], canceled: Set() }
}

fn Lab.task_details(self) -> List<TaskDetails> {
  @aoi.send(Server.tasks.list(@study)).map(task => copy task.details)
}

// There are few values to pick from, so an edit may change nothing, or go back to earlier words.
fn Model.play(edit self, deed: Deed, pick: Int) {
  (task, value) = (if pick % 2 == 0 { a } else { b }, pick / 2 % 3)
  match deed {
    :start => {
      @at_start.push(@now)
      _ = @lab.start("P{@at_start.size}")
    }
    :cancel => if not @at_start.is_empty() {
      number = pick % @at_start.size + 1
      @lab.cancel(number)
      _ = @canceled.add(number)
    }
    :rename => @now[task].name = "Task {value}"
    :retime => @now[task].minutes = value + 1
    :change_notes => @now[task].notes = "Set {value}"
    :restart => {
      scenarios.kill()
      scenarios.start([])
    }
  }

  if deed is :rename | :retime | :change_notes {
    @lab.edit_task(
      if task == a { copy @lab.aoi } else { copy @lab.ben },
      task,
      _ => copy @now[task],
    )
  }
}

fn Model.expect_true_record(self) {
  expect @lab.task_details() == @now

  // This gives each sheet a warning, which names the tasks too.
  @lab.restrict(@lab.aoi, a, barred: b)
  var rows = List<Text>()
  for index, seen in @at_start {
    sheet = @lab.aoi.send(Server.session_log.run_sheet(@lab.study, index + 1))
    expect sheet.steps.map(step => copy step.details) == seen.reversed()
    expect sheet.steps.map(step => Text(step.task.name)) == [Text(seen[b].name), Text(seen[a].name)]
    expect sheet.broken.map(it => Text("{it.task.name}, {it.barred.name}"))
      == ["{seen[a].name}, {seen[b].name}"]
    if not @canceled.has(index + 1) {
      rows.append(["1,1,B,{seen[b].name},,,,,no", "1,2,A,{seen[a].name},B,,,,no"])
    }
  }

  expect @lab.download_rows("order,{task_columns}") == rows
}

test "every session shows its tasks as they were at its start, whatever follows" (moves: [Move; 60])
    with scenarios {
  set_time_limit(120s)
  play(() => {
    lab = lab_with_two_tasks()
    var models: List<Model> = [Model.of(lab), Model.of(lab.another_study())]
    for move in moves {
      models[if move.in_other_study { 1 } else { 0 }].play(move.deed, Int(move.pick))
    }

    for model in models { model.expect_true_record() }
  })
}
