import test_tabs { css, open_tab }
import server/scenarios { anonymous, becomes_true, kill, start }
import ./lab { a, b, empty_lab, Lab, lab_with_two_tasks }
import ./balance
import ./downloads
import ./history
import ./orders
import ./restrictions
import ./session_log
import ./suggestions
import ./main { play }
import ./people { invited }

test "a manager creates a study and renames it, and a researcher sees it"
    with scenarios, test_tabs {
  play(() => {
    (office, desk) = (invited("mori", :manager).0.open_tab("/"), invited("aoi").0.open_tab("/"))
    expect desk.is_visible("There are no studies yet.") and not desk.is_visible("New study")

    office.click("New study")
    office.type("Title", " ")
    office.click("Create study")
    expect office.is_visible("Enter a title of up to 80 characters.")
    office.type("Title", "顔知覚")
    office.click("Create study")
    expect office.texts(css("h1")) == ["顔知覚"]

    office.click("Edit study")
    office.type("Title", "Spring faces")
    office.click("Save")
    expect becomes_true(2s, () => desk.texts(css(".study h2")) == ["Spring faces"])
  })
}

test "a study is created once, even if it's sent again after a restart" with scenarios {
  play(() => {
    (mori, _) = invited("mori", :manager)
    creating = Server.studies.create(StudyDetails { title: "Faces", notes: "" })
    same_call = mori.with_header("idempotency-key", "k1")
    id = same_call.send(creating)
    kill()
    start([])
    expect same_call.send(creating) == id
    expect mori.send(Server.studies.list()).size == 1
    expect anonymous().send(Server.studies.list()) fails e and e.kind is :signed_out
  })
}

test "a study can be deleted until it has had a task" with scenarios, test_tabs {
  play(() => {
    lab = empty_lab()
    details = StudyDetails { title: "Faces", notes: "" }
    deleting = Server.studies.delete(Seen.of(StudyRecord { id: lab.study, details }))
    expect lab.aoi.send(deleting) fails e and e.kind is :forbidden
    lab.aoi.send(Server.tasks.set_withdrawn(lab.study, lab.add_task(lab.aoi, "Memory"), true))
    expect lab.mori.send(deleting) fails e and e.message.contains("so it stays")
    expect not lab.open(lab.mori).is_visible("Delete study")

    mistake = lab.mori.send(Server.studies.create(StudyDetails { title: "Oops", notes: "" }))
    mori = lab.mori.open_tab("/studies/{mistake}")
    mori.click("Delete study")
    mori.click("Delete")
    expect mori.texts(css(".study h2")) == ["Faces"]
  })
}

// The reply to each query about a study.
fn all_replies(lab: Lab) -> List<Text> {
  (mori, study) = (lab.mori, lab.study)
  replies = [
    mori.post_call(Server.studies.one(study)),
    mori.post_call(Server.tasks.list(study)),
    mori.post_call(Server.restrictions.list(study)),
    mori.post_call(Server.reviews.due(study)),
    mori.post_call(Server.orders.board(study)),
    mori.post_call(Server.balance.counts(study, :planned)),
    mori.post_call(Server.balance.counts(study, :run)),
    mori.post_call(Server.balance.counts(study, :usable)),
    mori.post_call(Server.suggestions.advice(study)),
    mori.post_call(Server.session_log.list(study)),
    mori.post_call(Server.downloads.sessions(study, none)),
    mori.post_call(Server.history.list(study, none)),
  ]
  expect replies.all(reply => reply.status() == 200)
  replies.map(reply => reply.body.utf8_lossy())
}

test "work on other studies changes nothing in this one" with scenarios {
  play(() => {
    earlier = lab_with_two_tasks()
    (lab, later) = (earlier.another_study(), earlier.another_study())
    lab.release(lab.add_order([b, a], planned: 2))
    before = all_replies(lab)

    for other in [earlier, later] {
      _ = other.add_task(other.aoi, "Spare")
      other.aoi.send(Server.tasks.set_withdrawn(other.study, 2, true))
      other.restrict(other.aoi, a, barred: b)
      other.release(other.add_order([a, b], planned: 3))
      other.mori.send(Server.orders.add(other.study, 59, 1))
      other.end(other.start("P1"), :done)
    }

    expect all_replies(lab) == before

    // Nor do they use up its orders, its letters or its volunteers, or begin its testing.
    expect lab.add_order([a, b]).number == 2 and lab.add_task(lab.ben, "Late") == 2
    lab.release(lab.orders()[0].arrangement.id)
    expect lab.start("P1") == 1
  })
}

test "testing has begun even if the only session was canceled" with scenarios {
  play(() => {
    lab = lab_with_two_tasks()
    lab.release(lab.add_order([a, b]))
    lab.cancel(lab.start("P1"))
    expect lab.ben.send(Server.studies.one(lab.study)).stage is :testing
  })
}
