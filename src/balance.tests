import test_tabs { BrowserTab, css }
import server/scenarios
import ./lab {
  a, b, c, d, empty_lab, Lab, lab_in_three_orders, lab_with_ended_sessions, lab_with_tasks,
  lab_with_two_tasks,
}
import ./main { play }
import ./people { invited }
import ./orders
import ./state { TaskDetails }

// Plans 5 sessions of ABCD, 2 of BCAD and none of DCBA. The one that has been run was ABCD.
pub fn lopsided_lab() -> Lab {
  lab = lab_with_tasks()
  lab.release(lab.add_order([a, b, c, d], planned: 5))
  _ = (lab.add_order([b, c, a, d], planned: 2), lab.add_order([d, c, b, a], planned: 0))
  _ = lab.start("P1")
  lab.cancel(lab.start("P2"))
  lab
}

fn sessions_in(cells: [Cell]) -> List<Int> { cells.map(cell => cell.sessions) }

test "the counts are weighted by the sessions planned, or by those run" with scenarios {
  play(() => {
    lab = lopsided_lab()
    planned = lab.ben.send(Server.balance.counts(lab.study, :planned))
    expect planned.sessions == 7
    expect planned.rows.map(row => sessions_in(row.positions))
      == [[5, 0, 2, 0], [2, 5, 0, 0], [0, 2, 5, 0], [0, 0, 0, 7]]
    expect planned.rows.map(row => sessions_in(row.follows))
      == [[0, 0, 2, 0], [5, 0, 0, 0], [0, 7, 0, 0], [2, 0, 5, 0]]

    run = lab.ben.send(Server.balance.counts(lab.study, :run))
    expect run.sessions == 1 and sessions_in(run.rows[0].positions) == [1, 0, 0, 0]
  })
}

test "a withdrawn task leaves no gap in the counts" with scenarios {
  play(() => {
    lab = lab_with_tasks()
    _ = lab.add_order([d, b, a, c], planned: 3)
    lab.ben.send(Server.tasks.set_withdrawn(lab.study, b, true))
    rows = lab.ben.send(Server.balance.counts(lab.study, :planned)).rows
    expect rows.map(row => sessions_in(row.positions)) == [[0, 3, 0], [0, 0, 3], [3, 0, 0]]
    expect rows.map(row => sessions_in(row.follows)) == [[0, 0, 3], [3, 0, 0], [0, 0, 0]]
  })
}

// Reads a grid's cells off the screen, as in "5 0 | 2 5".
pub fn grid_on(tab: BrowserTab, grid: Str, cells: Str = "td") -> Text {
  rows = tab.count(css(".{grid} tbody tr"))
  List
    .filled_by(rows, i => tab.texts(css(".{grid} tbody tr:nth-child({i + 1}) {cells}")).join(" "))
    .join(" | ")
}

test "the screen has both grids, their evenness, and who is treated unfairly"
    with scenarios, test_tabs {
  play(() => {
    lab = lopsided_lab()
    tab = lab.open(lab.ben, "/balance")
    expect tab.is_visible("Counted over 7 sessions") and tab.is_visible("Even is 1.8")
    expect tab.texts(css(".positions thead th")) == ["Task", "1st", "2nd", "3rd", "4th", "Mean"]
    expect grid_on(tab, "positions") == "5 0 2 0 1.6 | 2 5 0 0 1.7 | 0 2 5 0 2.7 | 0 0 0 7 4.0"
    expect grid_on(tab, "positions", cells: ".over") == "5 | 5 | 5 | 7"
    expect grid_on(tab, "positions", cells: ".under") == "0 0 | 0 0 | 0 0 | 0 0 0"
    expect grid_on(tab, "follows") == "· 0 2 0 | 5 · 0 0 | 0 7 · 0 | 2 0 5 ·"

    // V² is (136 / 49 - 1) / 3 for the positions, and (107 × 12 / 441 - 1) / 3 for the pairs.
    expect tab.texts(css(".evenness")) == ["23% even", "20% even"]
    expect tab.texts(css(".warnings li")) == [
      "Ratings follows Memory in 5 of 7 sessions.",
      "Gaze follows Ratings in every session.",
      "Emotion comes last in every session.",
      "Emotion follows Gaze in 5 of 7 sessions.",
    ]

    tab.click("Run so far")
    expect grid_on(tab, "positions", cells: ".count") == "1 0 0 0 | 0 1 0 0 | 0 0 1 0 | 0 0 0 1"
  })
}

test "the screen marks what a restriction rules out, once there are sessions"
    with scenarios, test_tabs {
  play(() => {
    lab = lab_with_tasks()
    lab.restrict(lab.aoi, a, barred: b)
    expect lab.open(lab.ben, "/balance").is_visible("No order has any sessions planned yet.")

    _ = lab.add_order([a, b, c, d])
    tab = lab.open(lab.ben, "/balance")
    expect tab.count(css("td.ruled-out")) == 3
    for what in ["Memory comes 4th", "Ratings comes 1st", "Memory follows Ratings"] {
      expect tab.count(css("td.ruled-out[data-tip^='{what}']")) == 1
    }
  })
}

test "there's no warning about an odd session that can't be shared" with scenarios, test_tabs {
  play(() => {
    lab = lab_with_two_tasks()
    (first, _) = (lab.add_order([a, b], planned: 3), lab.add_order([b, a], planned: 2))
    expect lab.open(lab.ben, "/balance").count(css(".warnings li, td.over, td.under")) == 0
    lab.mori.send(Server.orders.set_planned(first, 4))
    expect lab.open(lab.ben, "/balance").is_visible("Ratings comes last in 4 of 6 sessions.")
  })
}

test "anyone in the lab sees the usable data, with totals and no judgments"
    with scenarios, test_tabs {
  play(() => {
    ((lab, _), (dai, _)) = (lab_with_ended_sessions(), invited("dai"))
    lab.restrict(lab.aoi, a, barred: b)
    tab = lab.open(dai, "/balance")
    expect tab.count(css("td.ruled-out")) > 0
    tab.click("Usable data")
    expect tab.is_visible("Counted over 3 ended sessions")
    expect tab.texts(css(".positions thead th")) == ["Task", "1st", "2nd", "3rd", "Total"]
    expect grid_on(tab, "positions") == "1 1 0 2 | 1 0 1 2 | 1 1 0 2"
    expect grid_on(tab, "follows") == "· 0 1 | 1 · 0 | 1 0 ·"
    expect tab.count(css(".evenness, .warnings, .legend, .ruled-out, .over, .under")) == 0

    lab.correct(lab.aoi, 3, a, :failed)
    tab.reload()
    expect tab.texts(css(".total")) == ["1", "2", "2"]
  })
}

test "the usable data is all zeros until a session ends" with scenarios, test_tabs {
  play(() => {
    (lab, _) = lab_in_three_orders()
    tab = lab.open(lab.ben, "/balance?basis=usable")
    expect grid_on(tab, "positions") == "0 0 0 0 | 0 0 0 0 | 0 0 0 0"
  })
}

test "the usable data has a task's new name, while its correction has the session's"
    with scenarios, test_tabs {
  play(() => {
    (lab, _) = lab_in_three_orders()
    lab.end(lab.start("P1"), :done)
    lab.edit_task(lab.ben, b, details => TaskDetails { ..details, name: "Trust" })
    lab.correct(lab.ben, 1, b, :failed)
    tab = lab.open(lab.aoi, "/sessions/1")
    expect tab.texts(css(".corrections .task-name > :last-child")) == ["Ratings"]

    for button in ["Balance", "Usable data"] { tab.click(button) }
    expect tab.texts(css(".total")) == ["1", "0", "1"]
    expect tab.attribute(css(".follows tbody tr:nth-child(3) td:nth-of-type(2)"), "data-tip")
      == "Gaze follows Trust in 1 of 1 session, with usable data"
  })
}

test "a study with no tasks says why it has no counts" with scenarios, test_tabs {
  play(() => {
    lab = empty_lab()
    tab = lab.open(lab.ben, "/balance")
    tab.click("Run so far")
    expect tab.is_visible("No sessions have been run yet.")
    tab.click("Usable data")
    expect tab.is_visible("This study has no tasks yet.")
  })
}
