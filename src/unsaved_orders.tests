// A move or a number of sessions shows before it's saved, so a release mustn't get ahead of it.
import random { Rng }
import test_server { NetworkMode }
import test_tabs { becomes_true, BrowserTab, css, wait }
import server/scenarios
import ../share/letters { letter }
import ./lab {
  a, b, c, dismiss_notice, has_no_notice, has_notice, Lab, lab_with_two_tasks, letters_of,
  shift_right, try_to_press,
}
import ./main { play }

with scenarios, test_tabs

// Mori has the Orders screen, with this many drafts. Each is ABC, for one session.
fn open_drafts(count: Int = 1) -> (Lab, BrowserTab) {
  lab = lab_with_two_tasks()
  _ = lab.add_task(lab.aoi, "Gaze")
  for _ in 0..count { _ = lab.add_order([a, b, c]) }
  tab = lab.open(lab.mori, "/orders")
  (lab, tab)
}

// Each released order's sequence and sessions, as in "BAC 4".
fn Lab.released(self) -> List<Text> {
  @orders().filter(order => order.is_released).map(order => {
    Text("{order.arrangement.sequence.map(task => letter(task)).join("")} {order.planned}")
  })
}

fn move_to_bac(tab: BrowserTab) {
  shift_right(tab, 1, position: 1)
  tab.press("enter")
}

const release_buttons: [Str] = ["Release order 1", "Release 1 ready order"]

test "a change that's lost in an outage leaves its order a draft, and a notice names the order" {
  (button, is_a_move) = (release_buttons[each(0, 1)], each(true, false))
  play(() => {
    (lab, tab) = open_drafts()
    tab.set_network(:offline)
    if is_a_move { move_to_bac(tab) } else { tab.type("Sessions for order 1", "9") }
    tab.press("tab")
    wait(20s)
    _ = try_to_press(tab, [button])
    wait(20s)
    tab.set_network(:ok)
    wait(1m)
    expect lab.released().is_empty() and has_notice(tab, "order 1")
    expect letters_of(tab, 1) == "ABC" and tab.value("Sessions for order 1") == "1"

    expect tab.is_disabled(button) and tab.is_visible("Not saved. See the notice.")
    dismiss_notice(tab, "order 1")
    tab.click(button)
    expect lab.released() == ["ABC 1"]
  })
}

test "a lost move holds up only its own order, until it's made again" {
  play(() => {
    (lab, tab) = open_drafts(count: 2)
    tab.set_network(:offline)
    move_to_bac(tab)
    wait(40s)
    tab.set_network(:ok)
    wait(1m)
    expect tab.is_disabled("Release order 1") and tab.is_disabled("Release 2 ready orders")
    tab.click("Release order 2")
    expect lab.released() == ["ABC 1"] and has_notice(tab, "A move in order 1 wasn't saved.")

    move_to_bac(tab)
    expect has_no_notice(tab)
    tab.click("Release order 1")
    expect lab.released() == ["BAC 1", "ABC 1"]
  })
}

test "a number that's refused has a notice until another is saved, which a new order then copies" {
  play(() => {
    (lab, tab) = open_drafts(count: 0)
    lab.release(lab.add_order([a, b, c], planned: 5))
    for code in ["P1", "P2"] { _ = lab.start(code) }
    tab.reload()
    tab.type("Sessions for order 1", "1")
    tab.press("tab")
    expect has_notice(
      tab,
      "The number of sessions for order 1 wasn't saved. Order 1 has already been run 2 times.",
    )
    expect tab.value("Sessions for order 1") == "5"

    tab.type("Sessions for order 1", "2")
    tab.press("tab")
    expect lab.released() == ["ABC 2"] and not has_notice(tab, "order 1")
    tab.click("Add an order")
    expect lab.orders().map(order => order.planned) == [2, 2]
  })
}

test "on a slow network, a release follows the move that was made before it" {
  button = release_buttons[each(0, 1)]
  delay = each(NetworkMode.late_request(1.5s), NetworkMode.late_reply(1.5s))
  play(() => {
    (lab, tab) = open_drafts()
    tab.set_network(delay)
    move_to_bac(tab)
    expect tab.is_visible("Saving, so Release waits…")
    expect becomes_true(5s, () => tab.is_enabled(button))
    tab.set_network(delay)
    tab.click(button)
    wait(5s)
    expect lab.released() == ["BAC 1"] and has_no_notice(tab)
  })
}

test "on a slow network, a release isn't refused for the manager's own swap or deletion" {
  (change, button, count) = each(
    ("Make this swap", "Release order 1", 1),
    ("Make this swap", "Release 2 ready orders", 2),
    ("Delete order 2", "Release 2 ready orders", 1),
  )
  play(() => {
    (lab, tab) = open_drafts(count: 2)
    tab.set_network(:late_request(1.5s))
    tab.click(change)
    _ = try_to_press(tab, ["Delete"])
    expect becomes_true(5s, () => try_to_press(tab, [button]) or not tab.is_visible(button))
    if change == "Delete order 2" { _ = try_to_press(tab, ["Release 1 ready order"]) }
    wait(5s)
    expect lab.released().size == count and has_no_notice(tab)
  })
}

test "a task that's been moved and not dropped stops a release" {
  button = release_buttons[each(0, 1)]
  play(() => {
    (lab, tab) = open_drafts()
    shift_right(tab, 1, position: 1)

    // This presses there, whether or not the button is disabled.
    box = tab.bounding_box(button)
    tab.point_at(css("html"), box.x + 10.0, box.y + 10.0)
    tab.pointer_down()
    wait(100ms)
    tab.pointer_up()
    wait(1s)
    expect lab.released().is_empty() and tab.is_visible("Drop the task to save it.")

    tab.press("escape")
    tab.click(button)
    expect lab.released() == ["ABC 1"]
  })
}

test "a release that's pressed straight after typing a number goes through only with that number" {
  button = release_buttons[each(0, 1)]
  (typed, is_valid) = each(("9", true), ("1000", false))
  play(() => {
    (lab, tab) = open_drafts()
    tab.set_network(:late_request(1.5s), optional: true)
    tab.type("Sessions for order 1", typed)
    tab.click(button)
    wait(10s)
    expect lab.released().join("") == if is_valid { "ABC 9" } else { "" }
    expect has_notice(tab, "order 1") != is_valid
  })
}

// An order as it shows, in the form that `released` gives.
fn shown(tab: BrowserTab, number: Int) -> Text {
  "{letters_of(tab, number)} {tab.value("Sessions for order {number}")}"
}

type Deed = move | plan | pause | drop | reconnect | slow_down

// `meant` has each order as the manager last left it.
fn work_on_orders(tab: BrowserTab, edit meant: List<Text>, edit rng: Rng) {
  number = rng.between(1, 2)
  (was_sequence, was_planned) = meant[number - 1].cut(' ')
  match Deed.all[rng.below(Deed.all.size)] {
    :move => {
      shift_right(tab, number, position: rng.between(1, 2))
      tab.press("enter")
      meant[number - 1] = "{letters_of(tab, number)} {was_planned else ""}"
    }
    :plan => {
      planned = rng.between(10, 999)
      tab.type("Sessions for order {number}", "{planned}")
      tab.press("tab")
      meant[number - 1] = "{was_sequence} {planned}"
    }
    :pause => wait(10s * rng.between(1, 2))
    :drop => tab.set_network(:offline)
    :reconnect => tab.set_network(:ok)
    :slow_down => tab.set_network(:late_request(1.5s), optional: true)
  }
}

// This needs Chromium, which is too slow for the 200 runs that a test with parameters gets.
test "whatever the network does, an order is released as its manager left it, or not at all" {
  set_time_limit(120s)
  var rng = random.new(each(0..24))
  play(() => {
    (lab, tab) = open_drafts(count: 2)
    var meant = [1, 2].map(number => shown(tab, number))
    if rng.chance(0.5) { tab.set_network(:offline) }
    for _ in 0..8 { work_on_orders(tab, edit meant, edit rng) }
    wait(1s * rng.below(25))
    button = if rng.chance(0.5) { "Release order 1" } else { "Release 2 ready orders" }
    _ = try_to_press(tab, [button])
    wait(1s * rng.below(25))
    tab.set_network(:ok)
    wait(2m)

    // Order 2 is only released along with order 1.
    expect meant.starts_with(lab.released())
    for number in [1, 2] {
      expect shown(tab, number) == meant[number - 1] or has_notice(tab, "order {number}")
    }
  })
}
