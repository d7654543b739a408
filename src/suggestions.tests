import test_tabs { css }
import server/scenarios
import ./balance { grid_on }
import ./lab {
  a, b, c, d, Lab, lab_in_three_orders, lab_with_tasks, lab_with_two_tasks, letters_of,
}
import ./main { play }
import ../share/letters { TaskId }
import ./releases
import ./restrictions

// A Latin square of two sessions each, except that order 4 is DACB where it should be DABC.
fn almost_even_lab() -> Lab {
  lab = lab_with_tasks()
  sequences: List<List<TaskId>> = [[a, b, c, d], [b, c, d, a], [c, d, a, b], [d, a, c, b]]
  for sequence in sequences { _ = lab.add_order(sequence, planned: 2) }
  lab
}

fn Lab.advice(self) -> Advice { @ben.send(Server.suggestions.advice(@study)) }

test "a manager makes the suggested swap, and the positions come out even"
    with scenarios, test_tabs {
  play(() => {
    lab = almost_even_lab()
    (mori, aoi) = (lab.open(lab.mori, "/orders"), lab.open(lab.aoi, "/orders"))
    expect grid_on(mori, "positions") == "2 2 2 2 | 2 2 0 4 | 2 2 4 0 | 2 2 2 2"
    expect aoi.texts(css(".suggestion h3")) == ["Suggested swap in order 4"]
    expect aoi.texts(css(".suggestion .task-name > :last-child")) == ["Gaze", "Ratings"]
    expect aoi.texts(css(".suggestion .move")) == ["3rd → 4th", "4th → 3rd"]

    // V² goes from 1/12 to 0 for the positions, and from 4/9 to 2/3 for the pairs.
    expect aoi.texts(css(".suggestion dd")) == ["71% → 100%", "33% → 18%"]
    expect aoi.texts(css(".is-marked .letter")) == ["C", "B"]
    expect aoi.texts(css("[role=tab]")) == ["Positions 71%", "Carry-over 33%"]
    expect not aoi.is_visible("Make this swap")

    mori.click("Make this swap")
    expect letters_of(mori, 4) == "DABC" and mori.is_visible("The positions are perfectly even.")
    mori.click(css("[role=tab]", showing: "Carry-over"))
    expect grid_on(mori, "follows") == "· 0 0 6 | 6 · 0 0 | 0 6 · 0 | 0 0 6 ·"
  })
}

test "no swap is suggested in a released or a used order" with scenarios {
  play(() => {
    lab = lab_with_tasks()
    (first, second) = (lab.add_order([a, b, c, d]), lab.add_order([a, b, c, d]))
    lab.release(first)
    expect lab.advice() is :swap(it) and it.proposal.arrangement.id == second
    _ = lab.start("P1")
    lab.mori.send(Server.releases.take_back(first))
    lab.release(second)
    expect lab.advice() is :no_drafts
  })
}

test "the panel has only the counts, and says why there's no swap" with scenarios, test_tabs {
  play(() => {
    (lab, _) = lab_in_three_orders()
    _ = lab.start("P1")
    tab = lab.open(lab.mori, "/orders")
    expect tab.is_visible("The positions are perfectly even.")
    expect tab.texts(css(".positions thead th")) == ["Task", "1st", "2nd", "3rd"]
    expect grid_on(tab, "positions") == "1 1 1 | 1 1 1 | 1 1 1"

    tab.type("Sessions for order 2", "3")
    tab.press("tab")
    expect tab.is_visible("There's no swap to suggest, since only a draft can be changed.")
  })
}

test "a swap isn't made once a restriction, or another order, has spoiled it" with scenarios {
  play(() => {
    lab = almost_even_lab()
    :swap(suggestion) = lab.advice() else panic("there's a swap to make")
    accepting = Server.suggestions.accept(Seen.of(suggestion.proposal))
    lab.restrict(lab.aoi, c, barred: b)
    expect lab.mori.send(accepting) fails e and e.message.contains("no longer the swap to make")

    lab.aoi.send(Server.restrictions.lift(lab.study, c, b))
    lab.mori.send(
      Server.orders.rearrange(lab.orders()[2].arrangement.id, [c, d, a, b], [c, d, b, a])
    )
    expect lab.mori.send(accepting) fails e and e.message.contains("no longer the swap to make")
    expect lab.orders()[3].arrangement.sequence == [d, a, c, b]
  })
}

test "a suggestion weighs each order by its sessions" with scenarios, test_tabs {
  play(() => {
    lab = lab_with_two_tasks()
    _ = (lab.add_order([a, b], planned: 10), lab.add_order([b, a], planned: 8))
    expect lab.open(lab.ben, "/orders")
      .is_visible("No allowed swap in a draft makes the positions more even.")
    light = lab.add_order([a, b], planned: 1)
    expect lab.advice() is :swap(it) and it.proposal.arrangement.id == light
  })
}

test "positions that are nearly even aren't called even" with scenarios {
  play(() => {
    lab = lab_with_two_tasks()
    (first, _) = (lab.add_order([a, b], planned: 999), lab.add_order([b, a], planned: 998))
    expect lab.advice() is :nothing_helps
    lab.mori.send(Server.orders.set_planned(first, 998))
    expect lab.advice() is :already_even
  })
}
