import server/scenarios
import ./balance { Balance }
import ./lab { a, b, c, Lab, lab_in_three_orders, lab_with_ended_sessions }
import ./main { play }
import ./people { invited }

fn Lab.counts(self, basis: balance.Basis) -> Balance {
  @aoi.send(Server.balance.counts(@study, basis))
}

// These two give a grid as in "1 0 | 0 1".
pub fn positions_in(counts: Balance) -> Text { grid(counts.rows.map(row => copy row.positions)) }

pub fn follows_in(counts: Balance) -> Text { grid(counts.rows.map(row => copy row.follows)) }

fn grid(rows: [List<balance.Cell>]) -> Text {
  rows.map(cells => cells.map(cell => Text("{cell.sessions}")).join(" ")).join(" | ")
}

fn Lab.totals(self) -> List<Int> {
  @counts(:usable).rows.map(row => row.positions.sum(cell => cell.sessions))
}

test "an open session has no usable data" with scenarios {
  play(() => {
    (lab, _) = lab_in_three_orders()
    lab.mark(lab.ben, lab.start("P1"), a, :done)
    counts = lab.counts(:usable)
    expect counts.sessions == 0
    for shown in [positions_in(counts), follows_in(counts)] {
      expect shown == "0 0 0 | 0 0 0 | 0 0 0"
    }
  })
}

test "usable data is the Done tasks, where they really came, through every later change"
    with scenarios {
  play(() => {
    ((lab, _), (dai, _)) = (lab_with_ended_sessions(), invited("dai"))
    expect lab.counts(:run).sessions == 3 and lab.counts(:run).position_evenness == 100
    at_first = lab.counts(:usable)
    expect positions_in(at_first) == "1 1 0 | 1 0 1 | 1 1 0"
    expect follows_in(at_first) == "0 0 1 | 1 0 0 | 1 0 0"

    lab.replace(2)
    expect lab.counts(:run).sessions == 2 and lab.counts(:planned).sessions == 3
    _ = lab.start("P4")
    expect lab.counts(:usable) == at_first

    // B still comes third in session 3, and follows the task that failed.
    lab.correct(lab.aoi, 3, a, :failed)
    corrected = dai.send(Server.balance.counts(lab.study, :usable))
    expect positions_in(corrected) == "1 0 0 | 1 0 1 | 1 1 0"
    expect follows_in(corrected) == "0 0 0 | 1 0 0 | 1 0 0"

    for task in [c, a] { lab.correct(lab.mori, 2, task, :done) }
    expect lab.totals() == [2, 2, 3]
    for task in [a, b, c] { lab.correct(lab.mori, 2, task, :skipped) }
    lab.cancel(2)
    expect lab.totals() == [1, 1, 2] and lab.counts(:usable).sessions == 2
  })
}
