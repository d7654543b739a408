import random
import test_tabs { becomes_true, BrowserTab, css, role, wait }
import server/scenarios
import ./account { signed_in }
import ./lab { a, b, c, d, Lab, lab_with_tasks, lab_with_two_tasks }
import ./main { play }
import ./people { invited }

test "a researcher bars two tasks, and lifts one restriction" with scenarios, test_tabs {
  play(() => {
    lab = lab_with_tasks()
    (aoi, mori) = (lab.open(lab.aoi), lab.open(lab.mori))
    expect not aoi.is_visible("Add a restriction to Ratings")
    aoi.click("Add a restriction to Memory")
    aoi.type("Reason", "Same faces")
    aoi.click("Add restriction")
    expect aoi.is_visible("Choose at least one task.")
    for name in ["Ratings", "Emotion"] {
      aoi.type("Tasks that mustn't come before it", name)
      aoi.click(css("[role=option]", showing: name))
    }

    aoi.click("Add restriction")
    barred = css(".restriction .task-name > :last-child")
    expect becomes_true(2s, () => mori.texts(barred) == ["Ratings", "Emotion"])
    expect mori.texts(css(".restriction small")) == ["Same faces", "Same faces"]
    expect not mori.is_visible("Let Ratings come before Memory")

    aoi.click("Let Ratings come before Memory")
    aoi.click("Lift restriction")
    expect aoi.texts(barred) == ["Emotion"]
  })
}

const picker = "Tasks that mustn't come before it"
const not_chosen = "Choose that task from the list, or remove the text."

fn choose(tab: BrowserTab, name: Str) {
  tab.type(picker, name)
  tab.click(css("[role=option]", showing: name))
}

fn Lab.barred_names(self) -> List<Text> {
  @aoi.send(Server.restrictions.list(@study)).map(it => Text(it.barred.name))
}

test "a task that's typed and not chosen stops the restriction, until it's chosen or removed"
    with scenarios, test_tabs {
  // The Enter that ends a Japanese conversion leaves just the text in the field.
  (name, typed, is_sent_by_enter) =
    each(("Gaze", "Gaze", false), ("Gaze", "Gzae", true), ("視線", "視線", false))
  is_then_chosen = each(true, false)
  play(() => {
    lab = lab_with_two_tasks()
    _ = lab.add_task(invited("cho").0, name)
    id = lab.add_order([c, a, b])
    lab.release(id)
    tab = lab.open(lab.aoi)
    tab.click("Add a restriction to Memory")
    choose(tab, "Ratings")
    tab.type(picker, typed)
    tab.type("Reason", "Same faces")
    if is_sent_by_enter { tab.press_in(picker, "enter") } else { tab.click("Add restriction") }

    expect lab.barred_names().is_empty() and lab.order(id).is_released
    expect tab.is_visible(not_chosen) and tab.has_text(css("dialog[open]"), "B · Ratings")
    expect tab.value(picker) == typed and tab.value("Reason") == "Same faces"

    if is_then_chosen { choose(tab, name) } else { tab.type(picker, "") }
    tab.click("Add restriction")
    expect lab.barred_names().join(" ") == if is_then_chosen { "Ratings {name}" } else { "Ratings" }
    expect lab.order(id).is_released != is_then_chosen and tab.count(css("dialog[open]")) == 0
  })
}

type Gesture = write | choose | enter | down | backspace | leave | submit

const others: [Str] = ["Ratings", "Gaze", "Emotion"]
const writings: [Str] = ["", " ", "\u{3000}", "Gaze", "ti", "Gzae", "視線", "Memory", " x "]

// The tasks that are in the field as chips, each of which has a button to remove it.
fn chips_in(tab: BrowserTab) -> List<Text> {
  others
    .filter(name => tab.count(css("fieldset [aria-label$='{name}']")) > 0)
    .map(name => Text(name))
}

// This needs Chromium, which is too slow for the 200 runs that a test with parameters gets.
test "whatever is done in the dialog, it bars just what its field shows, or nothing"
    with scenarios, test_tabs {
  set_time_limit(120s)
  var rng = random.new(each(0..8))
  gestures = List.filled_by(50, index => match index % 5 {
    0 => Gesture.choose
    4 => Gesture.submit
    else => Gesture.all[rng.below(Gesture.all.size)]
  })

  play(() => {
    lab = lab_with_tasks()
    tab = lab.open(lab.aoi)
    for gesture in gestures {
      if tab.count(css("dialog[open]")) == 0 { tab.click("Add a restriction to Memory") }
      (chips, typed) = (chips_in(tab), tab.value(picker))
      name = others[rng.below(others.size)]
      match gesture {
        :write => tab.type(picker, writings[rng.below(writings.size)])
        :choose => if not chips.has(name) { choose(tab, name) }
        :enter | :down | :backspace => tab.press_in(picker, gesture.name)
        :leave => tab.focus("Reason")
        :submit => tab.click("Add restriction")
      }

      saved = lab.barred_names()
      is_whole = typed.is_blank() and not chips.is_empty()
      if gesture is :submit { expect saved.is_empty() != is_whole }
      if saved.is_empty() {
        expect tab.count(css("dialog[open]")) == 1
        continue
      }

      expect is_whole and saved == chips
      for task in [b, c, d] { lab.aoi.send(Server.restrictions.lift(lab.study, a, task)) }
      wait(2s)
    }
  })
}

test "nobody but its researcher adds or lifts a restriction, not even an admin" with scenarios {
  play(() => {
    lab = lab_with_tasks()
    lab.restrict(lab.aoi, a, barred: b)
    for other in [copy lab.ben, copy lab.mori, signed_in("admin")] {
      expect other.send(Server.restrictions.lift(lab.study, a, b)) fails e
        and e.message == "Only aoi can do that, since Memory is their task."
      expect lab.restrict(other, a, barred: d) fails e and e.kind is :forbidden
    }

    expect lab.ben.send(Server.restrictions.list(lab.study)).size == 1
  })
}

test "a task can't bar itself, or a task that isn't there" with scenarios {
  play(() => {
    lab = lab_with_tasks()
    for wrong in [a, 9] {
      expect lab.aoi.send(Server.restrictions.add(lab.study, a, [b, wrong], "")) fails e
        and e.kind is :invalid
    }

    expect lab.aoi.send(Server.restrictions.list(lab.study)).is_empty()
  })
}

test "withdrawing a barred task and putting it back doesn't shed the restriction" with scenarios {
  play(() => {
    lab = lab_with_tasks()
    lab.restrict(lab.aoi, a, barred: b)
    lab.ben.send(Server.tasks.set_withdrawn(lab.study, b, true))
    expect lab.ben.send(Server.restrictions.list(lab.study)).is_empty()
    lab.ben.send(Server.tasks.set_withdrawn(lab.study, b, false))
    expect lab.ben.send(Server.restrictions.list(lab.study)).size == 1
  })
}

test "restrictions that contradict each other are shown, with who can lift them"
    with scenarios, test_tabs {
  play(() => {
    lab = lab_with_tasks()
    lab.restrict(lab.aoi, a, barred: b)
    lab.restrict(lab.aoi, c, barred: d)
    expect lab.open(lab.mori).count(css(".contradiction")) == 0
    lab.restrict(lab.ben, b, barred: a)
    expect lab.open(lab.mori).texts(css(".contradiction li"))
      == ["aoi: Ratings mustn't come before Memory", "ben: Memory mustn't come before Ratings"]
  })
}

test "a request that's far longer than any that the page sends is refused" with scenarios {
  play(() => {
    lab = lab_with_tasks()
    flood = Server.restrictions.add(lab.study, a, List.filled(100_000, b), "")
    expect lab.aoi.post_call(flood).status() == 413
  })
}
