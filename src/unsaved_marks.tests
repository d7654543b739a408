// A mark shows before it's saved, so an ending or a cancellation mustn't get ahead of it.
import test_tabs { becomes_true, BrowserTab, css, wait }
import server/scenarios
import ./lab { a, b, c, has_notice, Lab, lab_in_three_orders, try_to_press }
import ./main { play }

with scenarios, test_tabs

// Aoi has the run sheet of an unmarked session, which runs Memory, Ratings and Gaze.
fn open_sheet() -> (Lab, BrowserTab) {
  (lab, _) = lab_in_three_orders()
  tab = lab.open(lab.aoi, "/sessions/{lab.start("P1")}")
  (lab, tab)
}

// The marks that show on an open session's sheet, as in "done - skipped".
fn shown(tab: BrowserTab) -> Text {
  pressed = [1, 2, 3].map(row => tab.texts(css(".step:nth-child({row}) [aria-pressed=true]")))
  pressed.map(labels => labels.first()?.lower_ascii() else "-").join(" ")
}

test "a Failed mark that's lost in an outage leaves the session open, and a notice names its task" {
  (tried_at, back_at) = each((20s, 40s), (5s, 33s), (25s, 50s))
  (saved, ending) = each(("- - -", "End with the rest Done"), ("done done done", "End it"))
  play(() => {
    (lab, tab) = open_sheet()
    if ending == "End it" {
      for name in ["Memory", "Ratings", "Gaze"] { tab.click("Mark {name} Done") }
    }

    tab.set_network(:offline)
    tab.click("Mark Ratings Failed")
    wait(tried_at)
    _ = try_to_press(tab, ["End session", ending])
    wait(back_at - tried_at)
    tab.set_network(:ok)
    wait(1m)
    expect lab.statuses() == "Open" and lab.marks(1) == saved
    expect shown(tab) == saved and has_notice(tab, "Ratings")
  })
}

test "a cancellation isn't offered while a Done mark shows that isn't saved" {
  play(() => {
    (lab, tab) = open_sheet()
    expect tab.is_visible("Cancel session")
    tab.set_network(:offline)
    tab.click("Mark Memory Done")
    wait(20s)
    expect shown(tab) == "done - -" and not tab.is_visible("Cancel session")
    wait(20s)
    tab.set_network(:ok)
    wait(1m)
    expect lab.statuses() == "Open" and has_notice(tab, "Memory")
  })
}

test "on a slow network, an ending follows the mark that was made before it" {
  play(() => {
    (lab, tab) = open_sheet()
    tab.set_network(:late_request(1.5s))
    tab.click("Mark Ratings Failed")
    expect becomes_true(5s, () => tab.is_enabled("End session"))
    tab.click("End session")
    expect tab.is_visible("Still unmarked: Memory, Gaze.")
    tab.set_network(:late_request(1.5s))
    tab.click("End with the rest Done")
    wait(5s)
    expect lab.marks(1) == "done failed done" and lab.statuses() == "Incomplete"
    expect tab.texts(css("#notices, [data-kind=error]")).all(text => text.is_empty())
  })
}
