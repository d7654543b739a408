import test_tabs { css }
import server/scenarios
import ./lab { a, b, c, d, lab_in_three_orders, lab_with_tasks, letters_of }
import ./main { play }
import ./orders
import ./restrictions
import ./state { TaskDetails }
import ./tasks

test "the history says who did what, and why an order was taken back" with scenarios, test_tabs {
  play(() => {
    lab = lab_with_tasks()
    id = lab.add_order([b, a, c, d])
    lab.mori.send(Server.orders.set_planned(id, 3))
    lab.release(id)
    lab.mori.send(Server.orders.set_planned(id, 5))
    lab.restrict(lab.aoi, a, barred: b)
    lab.aoi.send(Server.restrictions.lift(lab.study, a, b))
    lab.mori.send(Server.tasks.set_withdrawn(lab.study, d, true))

    tab = lab.open(lab.ben, "/history")
    expect tab.texts(css(".entry .deeds")) == [
      "Withdrew Emotion.",
      "Let Ratings come before Memory.",
      "Barred Ratings from coming before Memory. Took back order 1.",
      "Changed order 1's sessions from 3 to 5.",
      "Released order 1.",
      "Added Emotion.",
      "Added Gaze.",
      "Added Ratings.",
      "Added Memory.",
    ]
    expect tab.texts(css(".entry .by")).join(" ") == "mori aoi aoi mori mori ben aoi ben aoi"
  })
}

test "a task that leaves and comes back takes back every order, in one entry"
    with scenarios, test_tabs {
  play(() => {
    (lab, cho) = lab_in_three_orders()
    lab.withdraw(c)
    lab.open(cho).click("Put back Gaze")
    tab = lab.open(lab.mori, "/orders")
    expect [1, 2, 3].map(number => letters_of(tab, number)) == ["ABC", "BAC", "ABC"]
    expect tab.texts(css(".order .badge")) == ["Draft", "Draft", "Draft"]

    tab.click("History")
    expect tab.texts(css(".entry .deeds"))[..3]
      == ["Put back Gaze.", "Withdrew Gaze. Took back orders 1, 2, 3.", "Released orders 1, 2, 3."]
  })
}

test "a new name doesn't hide a change to what a task shows" with scenarios {
  play(() => {
    lab = lab_with_tasks()
    lab.edit_task(lab.aoi, a, it => TaskDetails { ..it, name: "Recall", notes: "Ben's faces" })
    expect lab.ben.send(Server.history.list(lab.study, none)).entries[0].deeds
      == ["Renamed Memory as Recall, and edited it"]
  })
}

test "the history tells of every part of an edit, and of nothing that stayed" with scenarios {
  (name, minutes, notes) = (each("Memory", "Recall"), each(12, 20), each("", "Other faces"))
  play(() => {
    lab = lab_with_tasks()
    lab.edit_task(lab.aoi, a, _ => TaskDetails { name, minutes, notes })
    entries = lab.ben.send(Server.history.list(lab.study, none)).entries
    told = entries.flat_map(entry => copy entry.deeds).join(". ").lower_ascii()
    expect told.contains("renamed memory as recall") == (name != "Memory")
    expect told.contains("edited") == (minutes != 12 or notes != "")
  })
}

test "the older page starts where the first one ends" with scenarios, test_tabs {
  play(() => {
    lab = lab_with_tasks()
    for _ in 0..24 {
      lab.restrict(lab.aoi, a, barred: b)
      lab.aoi.send(Server.restrictions.lift(lab.study, a, b))
    }

    tab = lab.open(lab.ben, "/history")
    expect tab.count(css(".entry")) == 50
    tab.click("Older")
    expect tab.texts(css(".entry .deeds")) == ["Added Ratings.", "Added Memory."]
  })
}
