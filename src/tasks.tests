import test_tabs { becomes_true, css }
import server/scenarios
import ./lab { a, b, empty_lab, lab_with_tasks }
import ./main { play }

test "a researcher adds a task and edits it, and the lab sees it" with scenarios, test_tabs {
  play(() => {
    lab = empty_lab()
    (aoi, ben) = (lab.open(lab.aoi), lab.open(lab.ben))
    aoi.click("Add my task")
    aoi.type("Name", "Memory")
    aoi.type("Minutes", "0")
    aoi.click("Add task")
    expect aoi.is_visible("Enter from 1 to 240 minutes.")
    aoi.type("Minutes", "12")
    aoi.click("Add task")

    aoi.click("More for Memory")
    aoi.click("Edit")
    aoi.type("Name", "顔記憶")
    aoi.click("Save")
    expect becomes_true(2s, () => ben.texts(css(".task h3")) == ["顔記憶"])
    expect ben.texts(css(".task .byline")) == ["aoi · 12 min"]
    expect not ben.is_visible("More for 顔記憶")
  })
}

test "a withdrawn task keeps its letter, and isn't counted" with scenarios, test_tabs {
  play(() => {
    lab = lab_with_tasks()
    ben = lab.open(lab.ben)
    expect ben.is_visible("4 tasks, 35 minutes in all")
    ben.click("More for Ratings")
    ben.click("Withdraw")
    ben.click("Withdraw task")
    expect ben.is_visible("3 tasks, 27 minutes in all")
    expect ben.texts(css(".task > header .letter")) == ["A", "C", "D"]
    ben.click("Put back Ratings")
    expect ben.texts(css(".task > header .letter")) == ["A", "B", "C", "D"]
  })
}

test "a manager can withdraw a task, but only its researcher edits it or puts it back"
    with scenarios {
  play(() => {
    lab = lab_with_tasks()
    details = copy lab.aoi.send(Server.tasks.list(lab.study))[0].details
    renaming = Edit.of(details, TaskDetails { ..details, name: "Mine now" })
    expect lab.ben.send(Server.tasks.set_withdrawn(lab.study, a, true)) fails e
      and e.kind is :forbidden
    lab.mori.send(Server.tasks.set_withdrawn(lab.study, a, true))
    for other in [copy lab.ben, copy lab.mori] {
      expect other.send(Server.tasks.update(lab.study, a, renaming)) fails e
        and e.kind is :forbidden
      expect other.send(Server.tasks.set_withdrawn(lab.study, a, false)) fails e
        and e.kind is :forbidden
    }
  })
}

test "a task needs a study that has a letter left" with scenarios {
  play(() => {
    lab = empty_lab()
    for number in 0..26 { expect lab.add_task(lab.aoi, "Task {number}") == number }
    expect lab.add_task(lab.ben, "One more") fails e and e.message.contains("it's full")
    details = TaskDetails { name: "Lost", minutes: 5, notes: "" }
    expect lab.ben.send(Server.tasks.add("nowhere", details)) fails e and e.kind is :not_found
  })
}

test "a stray click beside a form doesn't lose what was typed" with scenarios, test_tabs {
  play(() => {
    lab = empty_lab()
    aoi = lab.open(lab.aoi)
    aoi.click("Add my task")
    aoi.type("What volunteers see", "Forty faces from the ATR set")
    aoi.point_at(css("dialog.form-dialog"), -50.0, 0.0)
    aoi.pointer_down()
    aoi.pointer_up()
    expect aoi.is_visible("Add task")
      and aoi.attribute(css("dialog.form-dialog"), "role") == "dialog"
    expect aoi.value("What volunteers see") == "Forty faces from the ATR set"
    aoi.press_in("What volunteers see", "escape")
    expect not aoi.is_visible("Add task")
  })
}
