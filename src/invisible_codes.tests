// A pasted code may have characters that don't show, and those would break a join.
import calls { CallError, Seen }
import test_tabs { css, wait }
import server/backend
import server/private_rows { Private }
import server/saved_state
import server/scenarios
import ./downloads
import ./lab { a, b, Lab, lab_with_two_tasks }
import ./main { play }
import ./session_log
import ./sessions
import ./state { Order, Session, State, Study, StudyDetails, Task, TaskDetails }
import ./volunteer_codes { VolunteerCode }

const bad_code = "Enter a code of up to 24 characters."

fn lab_with_places() -> Lab {
  lab = lab_with_two_tasks()
  lab.release(lab.add_order([a, b], planned: 999))
  lab
}

test "a pasted code is saved, found and downloaded without its invisible characters"
    with scenarios, test_tabs {
  play(() => {
    lab = lab_with_places()
    tab = lab.open(lab.aoi, "/sessions")
    tab.type("Volunteer's code", "\u{200e}")
    tab.click("Start session")
    expect tab.is_visible(bad_code) and lab.statuses() == ""

    tab.type("Volunteer's code", "P\u{200b}17")
    tab.click("Start session")
    expect tab.texts(css(".sheet h2")) == ["Session 1: P17"]
    for (code, refusal) in [("P17\u{200b}", "That's already its code."), ("\u{200e}", bad_code)] {
      expect lab.correct_code(lab.aoi, 1, code) fails e and e.message == refusal
    }

    tab.click("Sessions")
    tab.type("Volunteer's code", "\u{200b} {"W".repeat(24)}")
    tab.click("Start session")
    expect lab.ben.send(Server.session_log.list(lab.study)).sessions.map(it => copy it.volunteer)
      == [Text("P17"), "W".repeat(24)]
    expect lab.ben.send(Server.downloads.sessions(lab.study, none)).text.contains("\n1,P17,")

    tab.click("Sessions")
    tab.type(css("input[type=search]"), "P17")
    wait(1s)
    expect tab.texts(css("tbody tr > :nth-child(2)")) == ["P17"]
  })
}

// An earlier version saved session 1 with this code.
fn with_saved_code(code: VolunteerCode) -> State {
  var db = State {}
  db.studies.insert("faces", Study { details: StudyDetails { title: "Faces", notes: "" } })
  details = TaskDetails { name: "Memory", minutes: 5, notes: "" }
  for task in [a, b] {
    db.tasks.insert(("faces", task), Task { owner_id: "aoi", details })
  }

  order = Order { sequence: [a, b], planned: 9, is_released: true, is_used: true, run: 1 }
  db.orders.insert(("faces", 1), order)
  db.sessions.insert(("faces", 1), Session {
    study_id: "faces",
    order_number: 1,
    volunteer: Private("faces", code),
    started_by: "aoi",
    started_at: Moment.epoch(),
  })

  db
}

test "a saved code keeps its invisible characters and its volunteer, until it's corrected" {
  // In the second, the invisible space keeps ｶ and its voicing mark from being read as one.
  (saved, plain) =
    each<(VolunteerCode, VolunteerCode)>(("P\u{200b}17", "P17"), ("ｶ\u{200b}ﾞ", "ｶﾞ"))
  var db = with_saved_code(saved), tx = saved_state.fake_tx("aoi", Moment.epoch(), 0)
  aoi = backend.fake_user("aoi")
  expect session_log.run_sheet(aoi, db, "faces", 1).session.volunteer == saved
  for code in [copy saved, copy plain] {
    expect sessions.start(aoi, edit db, edit tx, "faces", code) fails CallError(e)
      and e.message == "That volunteer already took part, in session 1."
  }

  sessions.correct_code(aoi, edit db, edit tx, "faces", 1, Seen.of(Text(saved)), plain)
  sheet = session_log.run_sheet(aoi, db, "faces", 1)
  expect sheet.session.volunteer == plain
  expect sheet.code_corrections.map(it => Text("{it.was} to {it.now}")) == ["{saved} to {plain}"]
}

type Kind = shown | space | invisible

// A letter is repeated, so that a code is often near its limit.
fn spellings(kind: Kind) -> List<Text> {
  match kind {
    :shown => ["P", "７", "ー", "顔", "𠮷", "\u{3099}", "W".repeat(11), "W".repeat(23)]
    :space => [" ", "\u{3000}", "\u{a0}", "\t", "\u{85}"]
    :invisible => [
      "\u{200b}", "\u{200d}", "\u{200e}", "\u{202e}", "\u{2060}", "\u{ad}", "\u{feff}", "\u{fe0f}",
      "\u{3164}", "\u{e0100}", "\u{0}", "\u{7f}", "\u{9f}",
    ]
  }
}

fn spell(pieces: [(Kind, u8)]) -> Text {
  pieces.map(((kind, pick)) => copy spellings(kind)[Int(pick) % spellings(kind).size]).join("")
}

// Returns none if the code has to be refused.
fn code_to_save(pieces: [(Kind, u8)]) -> Text? {
  first = try pieces.find_where(piece => piece.0 is :shown)
  last = try pieces.find_last_where(piece => piece.0 is :shown)
  code = spell(pieces[first..last + 1].filter(piece => piece.0 is not :invisible))
  if code.char_count() <= 24 { code } else { none }
}

test "a start and a correction save just what shows of a code, without the spaces around it" (
  drawn: [[(Kind, u8); 6]; 10],
) with scenarios {
  play(() => {
    lab = lab_with_places()
    for pieces in drawn {
      (typed, number) = (spell(pieces), lab.start("first"))
      if code_to_save(pieces) is some(code) {
        lab.correct_code(lab.ben, number, typed)
        expect lab.sheet(lab.ben, number).session.volunteer == code
        lab.cancel(number)
        expect lab.sheet(lab.ben, lab.start(typed)).session.volunteer == code
        lab.cancel(number + 1)
      } else {
        expect lab.correct_code(lab.ben, number, typed) fails e and e.message == bad_code
        expect lab.start(typed) fails e and e.message == bad_code
        lab.cancel(number)
      }
    }
  })
}
