import test_tabs { css }
import server/scenarios
import ./downloads { task_columns }
import ./lab { a, b, Lab, lab_with_two_tasks }
import ./main { play }
import ./session_log
import ./state { Task }

// One study's id begins with the other's.
const studies: [Str] = ["faces", "faces2"]

test "the details that are found for a session are the ones on record" (edits: List<(u8, u8)>) {
  var db = State {}
  for study_id in studies {
    for id in 0..2 {
      details = TaskDetails { name: "Task {id}", minutes: 5, notes: "Today in {study_id}" }
      db.tasks.insert((study_id, id), Task { owner_id: "aoi", details })
    }
  }

  for index, (pick, last) in edits[..min(edits.size, 16)] {
    details = TaskDetails { name: "Earlier", minutes: 5, notes: "Edit {index}" }
    key = (studies[Int(pick) % 2], TaskId(Int(pick) / 2 % 2), 2 * Int(last) + 1)
    db.past_details.put(key, PastDetails { details })
  }

  for study_id in studies {
    for id in 0..2 {
      for number in [1, 2, 255, 256, 512] {
        found = in_session(db, study_id, number, id)
        tested claim is_on_record(db, study_id, number, id, found)
      }
    }
  }
}

// Session 1 ran Ratings, and session 2 ran it as Trust. It's now called Trust ratings.
fn lab_with_edited_task() -> Lab {
  lab = lab_with_two_tasks()
  lab.edit_task(lab.ben, b, _ => TaskDetails { name: "Ratings", minutes: 8, notes: "faces 1" })
  lab.release(lab.add_order([b, a], planned: 3))
  _ = lab.start("P1")
  lab.edit_task(lab.ben, b, _ => TaskDetails { name: "Trust", minutes: 10, notes: "faces 2" })
  _ = lab.start("P2")
  lab.edit_task(lab.ben, b, details => TaskDetails { ..details, name: "Trust ratings" })
  lab
}

test "a session keeps the words that its tasks had when it started" with scenarios, test_tabs {
  restarts = each(false, true)
  play(() => {
    lab = lab_with_edited_task()
    if restarts {
      scenarios.kill()
      scenarios.start([])
    }

    tab = lab.open(lab.aoi, "/sessions/1")
    expect tab.texts(css(".step .task-name > :last-child")) == ["Ratings", "Memory"]
    expect tab.texts(css(".step .minutes")) == ["0–8 min", "8–13 min"]
    expect tab.texts(css(".step .prose")) == ["faces 1"]
    tab.visit("/studies/{lab.study}/sessions/2")
    expect tab.texts(css(".step .task-name > :last-child")) == ["Trust", "Memory"]
    expect tab.texts(css(".step .minutes")) == ["0–10 min", "10–15 min"]
    expect tab.texts(css(".step .prose")) == ["faces 2"]

    expect lab.download_rows("session,order,{task_columns}") == [
      "1,1,1,B,Ratings,,,,,no",
      "1,1,2,A,Memory,B,,,,no",
      "2,1,1,B,Trust,,,,,no",
      "2,1,2,A,Memory,B,,,,no",
    ]

    tab.click("Tasks")
    expect tab.texts(css(".task h3")) == ["Memory", "Trust ratings"]
    tab.click("Balance")
    expect tab.screen().contains("Trust ratings")
    expect lab.orders()[0].is_released
  })
}

type Deed = start | cancel | rename | retime | change_notes | restart

data Move { deed: Deed, in_other_study: Bool, pick: u8 }

// A study's tasks as they are now, and a copy of them from the start of each session.
data Model {
  lab: Lab,
  now: List<TaskDetails>,
  at_start: List<List<TaskDetails>>,
  canceled: Set<Int>,
}

fn Model.of(lab: Lab) -> Model {
  lab.release(lab.add_order([b, a], planned: 99))
  Model { lab, now: lab.task_details(), at_start: [], canceled: Set() }
}

fn Lab.task_details(self) -> List<TaskDetails> {
  @aoi.send(Server.tasks.list(@study)).map(task => copy task.details)
}

// There are few values to pick from, so an edit may change nothing, or go back to earlier words.
fn Model.play(edit self, deed: Deed, pick: Int) {
  (task, value) = (if pick % 2 == 0 { a } else { b }, pick / 2 % 3)
  match deed {
    :start => {
      @at_start.push(@now)
      _ = @lab.start("P{@at_start.size}")
    }
    :cancel => if not @at_start.is_empty() {
      number = pick % @at_start.size + 1
      @lab.cancel(number)
      _ = @canceled.add(number)
    }
    :rename => @now[task].name = "Task {value}"
    :retime => @now[task].minutes = value + 1
    :change_notes => @now[task].notes = "Set {value}"
    :restart => {
      scenarios.kill()
      scenarios.start([])
    }
  }

  if deed is :rename | :retime | :change_notes {
    @lab.edit_task(
      if task == a { copy @lab.aoi } else { copy @lab.ben },
      task,
      _ => copy @now[task],
    )
  }
}

fn Model.expect_true_record(self) {
  expect @lab.task_details() == @now

  // This gives each sheet a warning, which names the tasks too.
  @lab.restrict(@lab.aoi, a, barred: b)
  var rows = List<Text>()
  for index, seen in @at_start {
    sheet = @lab.aoi.send(Server.session_log.run_sheet(@lab.study, index + 1))
    expect sheet.steps.map(step => copy step.details) == seen.reversed()
    expect sheet.steps.map(step => Text(step.task.name)) == [Text(seen[b].name), Text(seen[a].name)]
    expect sheet.broken.map(it => Text("{it.task.name}, {it.barred.name}"))
      == ["{seen[a].name}, {seen[b].name}"]
    if not @canceled.has(index + 1) {
      rows.append(["1,1,B,{seen[b].name},,,,,no", "1,2,A,{seen[a].name},B,,,,no"])
    }
  }

  expect @lab.download_rows("order,{task_columns}") == rows
}

test "every session shows its tasks as they were at its start, whatever follows" (moves: [Move; 60])
    with scenarios {
  set_time_limit(120s)
  play(() => {
    lab = lab_with_two_tasks()
    var models: List<Model> = [Model.of(lab), Model.of(lab.another_study())]
    for move in moves {
      models[if move.in_other_study { 1 } else { 0 }].play(move.deed, Int(move.pick))
    }

    for model in models { model.expect_true_record() }
  })
}
