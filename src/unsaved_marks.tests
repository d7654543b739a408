// A mark shows before it's saved, so an ending or a cancellation mustn't get ahead of it.
import test_tabs { becomes_true, BrowserTab, css, wait }
import server/scenarios
import ../share/marks { Mark }
import ./lab {
  dismiss_notice, has_no_notice, has_notice, Lab, lab_in_three_orders, lab_with_tasks, try_to_press,
}
import ./main { play }

with scenarios, test_tabs

// Aoi has the run sheet of an unmarked session, which runs Memory, Ratings and Gaze.
fn open_sheet() -> (Lab, BrowserTab) {
  (lab, _) = lab_in_three_orders()
  tab = lab.open(lab.aoi, "/sessions/{lab.start("P1")}")
  (lab, tab)
}

// The marks that show on an open session's sheet, as in "done - skipped".
fn shown(tab: BrowserTab) -> Text {
  pressed = [1, 2, 3].map(row => tab.texts(css(".step:nth-child({row}) [aria-pressed=true]")))
  pressed.map(labels => labels.first()?.lower_ascii() else "-").join(" ")
}

test "a Failed mark that's lost in an outage leaves the session open, and a notice names its task" {
  (tried_at, back_at) = each((20s, 40s), (5s, 33s), (25s, 50s))
  (saved, ending) = each(("- - -", "End with the rest Done"), ("done done done", "End it"))
  play(() => {
    (lab, tab) = open_sheet()
    if ending == "End it" {
      for name in ["Memory", "Ratings", "Gaze"] { tab.click("Mark {name} Done") }
    }

    tab.set_network(:offline)
    tab.click("Mark Ratings Failed")
    wait(tried_at)
    _ = try_to_press(tab, ["End session", ending])
    wait(back_at - tried_at)
    tab.set_network(:ok)
    wait(1m)
    expect lab.statuses() == "Open" and lab.marks(1) == saved
    expect shown(tab) == saved and has_notice(tab, "Ratings")
  })
}

test "a lost mark holds up the ending, until its notice is dismissed or its task is marked again" {
  play(() => {
    (lab, tab) = open_sheet()
    tab.click("Mark Gaze Skipped")
    tab.set_network(:offline)
    for button in ["Mark Ratings Failed", "Clear Gaze's mark"] { tab.click(button) }
    expect tab.is_visible("Waiting for the marks to be saved…")
    wait(40s)
    tab.set_network(:ok)
    wait(1h)

    // Neither another mark nor another screen ends a notice.
    tab.click("Mark Memory Skipped")
    tab.click("Orders")
    tab.back()
    expect has_notice(tab, "Marking Ratings Failed in session 1 wasn't saved.")
    expect has_notice(tab, "Clearing Gaze's mark in session 1 wasn't saved.")
    expect tab.is_visible("A mark wasn't saved. Mark that task again, or dismiss the notice.")
    expect tab.is_disabled("End session") and tab.is_disabled("Cancel session")

    tab.click("Mark Ratings Failed")
    expect not has_notice(tab, "Ratings") and tab.is_disabled("End session")
    dismiss_notice(tab, "Gaze")
    expect try_to_press(tab, ["End session", "End it"])
    expect lab.marks(1) == "skipped failed skipped"
  })
}

test "a lost mark holds up only its own session" {
  play(() => {
    (lab, tab) = open_sheet()
    _ = lab.start("P2")
    tab.set_network(:offline)
    tab.click("Mark Ratings Failed")
    wait(40s)
    tab.set_network(:ok)
    wait(1m)
    follow_links_to(tab, session: 2)
    for button in ["End session", "Keep it open"] { tab.click(button) }
    expect lab.statuses() == "Open Open" and not tab.is_visible("End session 2?")

    for button in ["End session", "End with the rest Done"] { tab.click(button) }
    expect lab.statuses() == "Open Complete"
    expect has_notice(tab, "Marking Ratings Failed in session 1 wasn't saved.")
    follow_links_to(tab, session: 1)
    expect tab.is_disabled("End session")
  })
}

fn follow_links_to(tab: BrowserTab, session: Int) {
  tab.click("Sessions")
  tab.click(css(".row-link", text: "{session}"))
}

test "on a phone, every task can be marked again while each has a notice" {
  play(() => {
    lab = lab_with_tasks()
    for name in ["Age", "Trust", "Voice", "Pose"] { _ = lab.add_task(lab.aoi, name) }
    lab.release(lab.add_order([0, 1, 2, 3, 4, 5, 6, 7]))
    tab = lab.open(lab.aoi, "/sessions/{lab.start("P1")}")
    tab.resize(360, 700)
    buttons = lab.sheet(lab.aoi, 1).steps.map(step => Text("Mark {step.task.name} Done"))
    tab.set_network(:offline)
    for button in buttons { tab.click(button) }
    wait(40s)
    tab.set_network(:ok)
    wait(20s)
    expect tab.count(css("[data-kind=error]")) == 8

    // This also moves the test to Chromium, which won't click a button that's covered.
    expect not tab.overflows_horizontally(css("html"))
    for button in buttons.reversed() { tab.click(button) }
    expect has_no_notice(tab) and lab.sheet(lab.aoi, 1).steps.all(step => step.mark == :done)
  })
}

test "a cancellation isn't offered while a Done mark shows that isn't saved" {
  play(() => {
    (lab, tab) = open_sheet()
    expect tab.is_visible("Cancel session")
    tab.set_network(:offline)
    tab.click("Mark Memory Done")
    wait(20s)
    expect shown(tab) == "done - -" and not tab.is_visible("Cancel session")
    wait(20s)
    tab.set_network(:ok)
    wait(1m)
    expect lab.statuses() == "Open" and has_notice(tab, "Memory")
  })
}

test "on a slow network, an ending follows the mark that was made before it" {
  play(() => {
    (lab, tab) = open_sheet()
    tab.set_network(:late_request(1.5s))
    tab.click("Mark Ratings Failed")
    expect becomes_true(5s, () => tab.is_enabled("End session"))
    tab.click("End session")
    expect tab.is_visible("Still unmarked: Memory, Gaze.")
    tab.set_network(:late_request(1.5s))
    tab.click("End with the rest Done")
    wait(5s)
    expect lab.marks(1) == "done failed done" and lab.statuses() == "Incomplete"
    expect has_no_notice(tab)
  })
}

// The sheet as its experimenter knows it. `meant` has each task's last tap, unless they've since
// dismissed a notice that it was lost.
data Sitting { lab: Lab, tab: BrowserTab, meant: List<Text> }

const names: [Str] = ["Memory", "Ratings", "Gaze"]

fn Sitting.tap(edit self, task: Int, mark: Mark?) {
  button = match mark {
    some(it) => Text("Mark {names[task]} {it.label}")
    none => Text("Clear {names[task]}'s mark")
  }

  if try_to_press(@tab, [button]) { @meant[task] = mark?.name else "-" }
}

fn Sitting.dismiss(edit self, task: Int) {
  if not has_notice(@tab, names[task]) { return }
  dismiss_notice(@tab, names[task])
  @meant[task] = @lab.marks(1).words().list()[task]
}

// Returns what the session has to come to, if the page let them ask for it.
fn Sitting.try_ending(self, rest: Mark) -> Text? {
  marks = shown(@tab).words().list().map(it => Text(it))
  if not try_to_press(@tab, ["End session"]) { return none }
  unmarked = [0, 1, 2].filter(task => marks[task] == "-").map(task => Text(names[task]))
  (question, button) = if unmarked.is_empty() {
    (Text("Every task has a mark."), Text("End it"))
  } else {
    (Text("Still unmarked: {unmarked.join(", ")}."), Text("End with the rest {rest.label}"))
  }

  expect @tab.is_visible(question)
  @tab.click(button)
  @meant.join(" ").replace("-", rest.name)
}

fn Sitting.try_canceling(self) -> Text? {
  if try_to_press(@tab, ["Cancel session", "Cancel it"]) { @meant.join(" ") } else { none }
}

type Deed = tap | clear | dismiss | pause | drop | reconnect | slow_down | lose_reply
type Finish = rest_done | rest_skipped | cancel

data Move { deed: Deed, pick: u8, mark: Mark }

fn Sitting.play(edit self, move: Move) {
  task = Int(move.pick) % 3
  match move.deed {
    :tap => @tap(task, move.mark)
    :clear => @tap(task, none)
    :dismiss => @dismiss(task)
    :pause => wait(10s * (task + 1))
    :drop => @tab.set_network(:offline)
    :reconnect => @tab.set_network(:ok)
    :slow_down => @tab.set_network(:late_request(1.5s), optional: true)
    :lose_reply => @tab.set_network(:lost_reply(1), optional: true)
  }

  wait(1s)
  if @tab.is_visible("Cancel session") {
    expect not shown(@tab).contains("done") and not shown(@tab).contains("failed")
  }
}

test "whatever the network does, a session ends as its experimenter marked it, or stays open" (
  moves: [Move; 12],
  last: Move,
  finish: Finish,
  seconds: u8,
) {
  play(() => {
    (lab, tab) = open_sheet()
    var sitting = Sitting { lab: copy lab, tab, meant: ["-", "-", "-"] }
    for move in moves { sitting.play(move) }
    sitting.play(Move { ..last, deed: :tap })
    sitting.play(last)
    asked = match finish {
      :rest_done => sitting.try_ending(:done)
      :rest_skipped => sitting.try_ending(:skipped)
      :cancel => sitting.try_canceling()
    }

    wait(1s * (Int(seconds) % 40))
    tab.set_network(:ok)
    wait(2m)
    if lab.statuses() != "Open" {
      expect asked == lab.marks(1)
      return
    }

    expect shown(tab) == lab.marks(1)
    for task, saved in lab.marks(1).words().list() {
      expect saved == sitting.meant[task] or has_notice(tab, names[task])
    }
  })
}
