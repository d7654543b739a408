import test_tabs { css, open_tab }
import server/scenarios { anonymous, becomes_true, kill, start }
import ./lab { empty_lab }
import ./main { play }
import ./people { invited }

test "a manager creates a study and renames it, and a researcher sees it"
    with scenarios, test_tabs {
  play(() => {
    (office, desk) = (invited("mori", :manager).0.open_tab("/"), invited("aoi").0.open_tab("/"))
    expect desk.is_visible("There are no studies yet.") and not desk.is_visible("New study")

    office.click("New study")
    office.type("Title", " ")
    office.click("Create study")
    expect office.is_visible("Enter a title of up to 80 characters.")
    office.type("Title", "顔知覚")
    office.click("Create study")
    expect office.texts(css("h1")) == ["顔知覚"]

    office.click("Edit study")
    office.type("Title", "Spring faces")
    office.click("Save")
    expect becomes_true(2s, () => desk.texts(css(".study h2")) == ["Spring faces"])
  })
}

test "a study is created once, even if it's sent again after a restart" with scenarios {
  play(() => {
    (mori, _) = invited("mori", :manager)
    creating = Server.studies.create(StudyDetails { title: "Faces", notes: "" })
    same_call = mori.with_header("idempotency-key", "k1")
    id = same_call.send(creating)
    kill()
    start([])
    expect same_call.send(creating) == id
    expect mori.send(Server.studies.list()).size == 1
    expect anonymous().send(Server.studies.list()) fails e and e.kind is :signed_out
  })
}

test "a study can be deleted until it has had a task" with scenarios, test_tabs {
  play(() => {
    lab = empty_lab()
    details = StudyDetails { title: "Faces", notes: "" }
    deleting = Server.studies.delete(Seen.of(StudyRecord { id: lab.study, details }))
    expect lab.aoi.send(deleting) fails e and e.kind is :forbidden
    lab.aoi.send(Server.tasks.set_withdrawn(lab.study, lab.add_task(lab.aoi, "Memory"), true))
    expect lab.mori.send(deleting) fails e and e.message.contains("so it stays")
    expect not lab.open(lab.mori).is_visible("Delete study")

    mistake = lab.mori.send(Server.studies.create(StudyDetails { title: "Oops", notes: "" }))
    mori = lab.mori.open_tab("/studies/{mistake}")
    mori.click("Delete study")
    mori.click("Delete")
    expect mori.texts(css(".study h2")) == ["Faces"]
  })
}
