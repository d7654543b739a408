// Correcting a volunteer's code that was mistyped.
import calls { CallError, Seen }
import server/backend
import server/private_rows { Private }
import server/saved_state
import server/scenarios
import ./lab { a, b, Lab, lab_with_two_tasks }
import ./main { play }
import ./releases
import ./session_log
import ./sessions
import ./state { Session, State, Study, StudyDetails, Task, TaskDetails, VolunteerCode }

// AB and BA are released, for three sessions each.
fn lab_in_two_orders() -> Lab {
  lab = lab_with_two_tasks()
  lab.release_all([lab.add_order([a, b], planned: 3), lab.add_order([b, a], planned: 3)])
  lab
}

fn Lab.codes(self) -> List<Text> {
  @ben.send(Server.session_log.list(@study)).sessions.map(it => copy it.volunteer)
}

fn Lab.code_changes(self, number: Int) -> List<Text> {
  @sheet(@ben, number).code_corrections.map(it => Text("{it.was} to {it.now}, by {it.by}"))
}

test "a correction frees the mistyped code, and takes the right one" with scenarios {
  play(() => {
    lab = lab_in_two_orders()
    lab.correct_code(lab.ben, lab.start("P17"), "P71")
    scenarios.kill()
    scenarios.start([])
    expect lab.code_changes(1) == ["P17 to P71, by ben"]
    expect lab.start("ｐ７１") fails e and e.message.contains("already took part, in session 1")
    expect lab.start("P17") == 2 and lab.codes() == ["P71", "P17"]
    expect lab.code_changes(2).is_empty()
  })
}

test "a code can't be corrected to another session's, unless that was canceled" with scenarios {
  play(() => {
    lab = lab_in_two_orders()
    for code in ["P-1", "P-2", "P-3", "P-4"] { _ = lab.start(code) }
    lab.end(3, :skipped)
    lab.replace(3)
    lab.cancel(4)
    for (code, holder) in [
      ("P-1", 1),
      (" ｐ－１", 1),
      ("Pー1", 1),
      ("P-1\u{200b}", 1),
      ("P-3", 3),
    ] {
      expect lab.correct_code(lab.mori, 2, code) fails e
        and e.message == "That volunteer already took part, in session {holder}."
    }

    expect lab.code_changes(2).is_empty()
    lab.correct_code(lab.mori, 2, "P-4")
    expect lab.codes() == ["P-1", "P-4", "P-3", "P-4"]
  })
}

test "a new code may differ only in its spelling, and is measured without the spaces around it"
    with scenarios {
  play(() => {
    lab = lab_in_two_orders()
    number = lab.start("p-9")
    for code in ["P-9", "Ｐ－９", "Ｐー９", "顔".repeat(24)] {
      lab.correct_code(lab.aoi, number, "\u{3000}{code} ")
      expect lab.correct_code(lab.aoi, number, " {code}") fails e
        and e.message == "That's already its code."
      expect lab.codes() == [Text(code)]
    }

    for code in ["", " \u{3000}", "\u{200b}", "顔".repeat(25)] {
      expect lab.correct_code(lab.aoi, number, code) fails e
        and e.message == "Enter a code of up to 24 characters."
    }

    expect lab.code_changes(number).size == 4
  })
}

test "a code can be corrected once its order has been taken back" with scenarios {
  play(() => {
    lab = lab_in_two_orders()
    number = lab.start("P17")
    lab.restrict(lab.ben, b, barred: a)
    lab.correct_code(lab.aoi, number, "P71")
    expect lab.codes() == ["P71"] and not lab.orders()[0].is_released
  })
}

// An earlier version told these two codes apart.
fn with_look_alikes() -> State {
  var db = State {}
  db.studies.insert("faces", Study { details: StudyDetails { title: "Faces", notes: "" } })
  details = TaskDetails { name: "Memory", minutes: 5, notes: "" }
  db.tasks.insert(("faces", a), Task { owner_id: "aoi", details })
  codes: List<VolunteerCode> = ["P-1", "Pー1"]
  for index, code in codes {
    db.sessions.insert(("faces", index + 1), Session {
      study_id: "faces",
      order_number: 1,
      volunteer: Private("faces", code),
      started_by: "aoi",
      started_at: Moment.epoch(),
    })
  }

  db
}

test "a saved code that has a look-alike can change its case or width, but not become the other" {
  var db = with_look_alikes(), tx = saved_state.fake_tx("aoi", Moment.epoch(), 0)
  (aoi, seen) = (backend.fake_user("aoi"), Seen.of(Text("Pー1")))
  expect sessions.correct_code(aoi, edit db, edit tx, "faces", 2, seen, "P-1") fails CallError(e)
    and e.message == "That volunteer already took part, in session 1."
  sessions.correct_code(aoi, edit db, edit tx, "faces", 2, seen, "ｐー１")
  expect db.sessions.get(("faces", 2))?.volunteer == Private<VolunteerCode>("faces", "ｐー１")
}
