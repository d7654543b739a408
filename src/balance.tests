import server/scenarios
import ./lab { a, b, c, d, Lab, lab_with_tasks }
import ./main { play }
import ./sessions

// Plans 5 sessions of ABCD, 2 of BCAD and none of DCBA. The one that has been run was ABCD.
pub fn lopsided_lab() -> Lab {
  lab = lab_with_tasks()
  lab.release(lab.add_order([a, b, c, d], planned: 5))
  _ = (lab.add_order([b, c, a, d], planned: 2), lab.add_order([d, c, b, a], planned: 0))
  _ = lab.start("P1")
  lab.aoi.send(Server.sessions.cancel(lab.study, lab.start("P2")))
  lab
}

fn sessions_in(cells: [Cell]) -> List<Int> { cells.map(cell => cell.sessions) }

test "the counts are weighted by the sessions planned, or by those run" with scenarios {
  play(() => {
    lab = lopsided_lab()
    planned = lab.ben.send(Server.balance.counts(lab.study, :planned))
    expect planned.sessions == 7
    expect planned.rows.map(row => sessions_in(row.positions))
      == [[5, 0, 2, 0], [2, 5, 0, 0], [0, 2, 5, 0], [0, 0, 0, 7]]
    expect planned.rows.map(row => sessions_in(row.follows))
      == [[0, 0, 2, 0], [5, 0, 0, 0], [0, 7, 0, 0], [2, 0, 5, 0]]

    run = lab.ben.send(Server.balance.counts(lab.study, :run))
    expect run.sessions == 1 and sessions_in(run.rows[0].positions) == [1, 0, 0, 0]
  })
}

test "a withdrawn task leaves no gap in the counts" with scenarios {
  play(() => {
    lab = lab_with_tasks()
    _ = lab.add_order([d, b, a, c], planned: 3)
    lab.ben.send(Server.tasks.set_withdrawn(lab.study, b, true))
    rows = lab.ben.send(Server.balance.counts(lab.study, :planned)).rows
    expect rows.map(row => sessions_in(row.positions)) == [[0, 3, 0], [0, 0, 3], [3, 0, 0]]
    expect rows.map(row => sessions_in(row.follows)) == [[0, 0, 3], [3, 0, 0], [0, 0, 0]]
  })
}
