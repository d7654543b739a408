// A move or a number of sessions shows before it's saved, so a release mustn't get ahead of it.
import test_server { NetworkMode }
import test_tabs { becomes_true, BrowserTab, css, wait }
import server/scenarios
import ../share/letters { letter }
import ./lab {
  a, b, c, has_no_notice, has_notice, Lab, lab_with_two_tasks, letters_of, shift_right,
  try_to_press,
}
import ./main { play }

with scenarios, test_tabs

// Mori has the Orders screen, with this many drafts. Each is ABC, for one session.
fn open_drafts(count: Int = 1) -> (Lab, BrowserTab) {
  lab = lab_with_two_tasks()
  _ = lab.add_task(lab.aoi, "Gaze")
  for _ in 0..count { _ = lab.add_order([a, b, c]) }
  tab = lab.open(lab.mori, "/orders")
  (lab, tab)
}

// Each released order's sequence and sessions, as in "BAC 4".
fn Lab.released(self) -> List<Text> {
  @orders().filter(order => order.is_released).map(order => {
    Text("{order.arrangement.sequence.map(task => letter(task)).join("")} {order.planned}")
  })
}

fn move_to_bac(tab: BrowserTab) {
  shift_right(tab, 1, position: 1)
  tab.press("enter")
}

const release_buttons: [Str] = ["Release order 1", "Release 1 ready order"]

test "a change that's lost in an outage leaves its order a draft, and a notice names the order" {
  (button, is_a_move) = (release_buttons[each(0, 1)], each(true, false))
  play(() => {
    (lab, tab) = open_drafts()
    tab.set_network(:offline)
    if is_a_move { move_to_bac(tab) } else { tab.type("Sessions for order 1", "9") }
    tab.press("tab")
    wait(20s)
    _ = try_to_press(tab, [button])
    wait(20s)
    tab.set_network(:ok)
    wait(1m)
    expect lab.released().is_empty() and has_notice(tab, "order 1")
    expect letters_of(tab, 1) == "ABC" and tab.value("Sessions for order 1") == "1"
  })
}

test "on a slow network, a release follows the move that was made before it" {
  button = release_buttons[each(0, 1)]
  delay = each(NetworkMode.late_request(1.5s), NetworkMode.late_reply(1.5s))
  play(() => {
    (lab, tab) = open_drafts()
    tab.set_network(delay)
    move_to_bac(tab)
    expect becomes_true(5s, () => tab.is_enabled(button))
    tab.set_network(delay)
    tab.click(button)
    wait(5s)
    expect lab.released() == ["BAC 1"] and has_no_notice(tab)
  })
}

test "on a slow network, a release isn't refused for the manager's own swap or deletion" {
  (change, button, count) = each(
    ("Make this swap", "Release order 1", 1),
    ("Make this swap", "Release 2 ready orders", 2),
    ("Delete order 2", "Release 2 ready orders", 1),
  )
  play(() => {
    (lab, tab) = open_drafts(count: 2)
    tab.set_network(:late_request(1.5s))
    tab.click(change)
    _ = try_to_press(tab, ["Delete"])
    expect becomes_true(5s, () => try_to_press(tab, [button]) or not tab.is_visible(button))
    if change == "Delete order 2" { _ = try_to_press(tab, ["Release 1 ready order"]) }
    wait(5s)
    expect lab.released().size == count and has_no_notice(tab)
  })
}

test "a task that's been moved and not dropped stops a release" {
  button = release_buttons[each(0, 1)]
  play(() => {
    (lab, tab) = open_drafts()
    shift_right(tab, 1, position: 1)

    // This presses there, whether or not the button is disabled.
    tab.point_at(button, 10.0, 10.0)
    tab.pointer_down()
    wait(100ms)
    tab.pointer_up()
    wait(5s)
    expect lab.released().is_empty()
  })
}

test "a release that's pressed straight after typing a number goes through only with that number" {
  button = release_buttons[each(0, 1)]
  (typed, is_valid) = each(("9", true), ("1000", false))
  play(() => {
    (lab, tab) = open_drafts()
    tab.set_network(:late_request(1.5s), optional: true)
    tab.type("Sessions for order 1", typed)
    tab.click(button)
    wait(10s)
    expect lab.released().join("") == if is_valid { "ABC 9" } else { "" }
    expect has_notice(tab, "order 1") != is_valid
  })
}
