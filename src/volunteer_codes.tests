import calls { CallError, Seen }
import tasks as concurrent
import test_tabs { becomes_true, BrowserTab, css, wait }
import server/backend
import server/private_rows { Private }
import server/saved_state
import server/scenarios { anonymous }
import server/two_worlds
import ./balance { Basis }
import ./history
import ./lab { a, b, c, d, Lab, lab_with_places, lab_with_tasks, lab_with_two_tasks }
import ./main { play }
import ./people { invited }
import ./session_log
import ./sessions
import ./state { Order, Session, Study, StudyDetails, Task, TaskDetails }

// What is saved of a typed code.

const bad_code = "Enter a code of up to 24 characters."

test "a code is saved without the spaces around it" with scenarios {
  play(() => {
    lab = lab_with_tasks()
    lab.release(lab.add_order([a, b, c, d]))
    sheet = lab.aoi.send(Server.session_log.run_sheet(lab.study, lab.start("\u{3000}Ｐ 017 ")))
    expect sheet.session.volunteer == "Ｐ 017"
  })
}

test "a pasted code is saved, found and downloaded without its invisible characters"
    with scenarios, test_tabs {
  play(() => {
    lab = lab_with_places()
    tab = lab.open(lab.aoi, "/sessions")
    tab.type("Volunteer's code", "\u{200e}")
    tab.click("Start session")
    expect tab.is_visible(bad_code) and lab.statuses() == ""

    tab.type("Volunteer's code", "P\u{200b}17")
    tab.click("Start session")
    expect tab.texts(css(".sheet h2")) == ["Session 1: P17"]
    for (code, refusal) in [("P17\u{200b}", "That's already its code."), ("\u{200e}", bad_code)] {
      expect lab.correct_code(lab.aoi, 1, code) fails e and e.message == refusal
    }

    tab.click("Sessions")
    tab.type("Volunteer's code", "\u{200b} {"W".repeat(24)}")
    tab.click("Start session")
    expect lab.ben.send(Server.session_log.list(lab.study)).sessions.map(it => copy it.volunteer)
      == [Text("P17"), "W".repeat(24)]
    expect lab.download_rows("session,volunteer")[0] == "1,P17"

    tab.click("Sessions")
    tab.type(css("input[type=search]"), "P17")
    wait(1s)
    expect tab.texts(css("tbody tr > :nth-child(2)")) == ["P17"]
  })
}

type Kind = shown | space | invisible

// A letter is repeated, so that a code is often near its limit.
fn Kind.spellings(self) -> List<Text> {
  match self {
    :shown => ["P", "７", "ー", "顔", "𠮷", "\u{3099}", "W".repeat(11), "W".repeat(23)]
    :space => [" ", "\u{3000}", "\u{a0}", "\t", "\u{85}"]
    :invisible => [
      "\u{200b}", "\u{200d}", "\u{200e}", "\u{202e}", "\u{2060}", "\u{ad}", "\u{feff}", "\u{fe0f}",
      "\u{3164}", "\u{e0100}", "\u{0}", "\u{7f}", "\u{9f}",
    ]
  }
}

fn spell(pieces: [(Kind, u8)]) -> Text {
  pieces.map(((kind, pick)) => copy kind.spellings()[Int(pick) % kind.spellings().size]).join("")
}

// Returns none if the code has to be refused.
fn code_to_save(pieces: [(Kind, u8)]) -> Text? {
  first = try pieces.find_where(piece => piece.0 is :shown)
  last = try pieces.find_last_where(piece => piece.0 is :shown)
  code = spell(pieces[first..last + 1].filter(piece => piece.0 is not :invisible))
  if code.char_count() <= 24 { code } else { none }
}

test "a start and a correction save just what shows of a code, without the spaces around it" (
  drawn: [[(Kind, u8); 6]; 10],
) with scenarios {
  play(() => {
    lab = lab_with_places()
    for pieces in drawn {
      (typed, number) = (spell(pieces), lab.start("first"))
      if code_to_save(pieces) is some(code) {
        lab.correct_code(lab.ben, number, typed)
        expect lab.sheet(lab.ben, number).session.volunteer == code
        lab.cancel(number)
        expect lab.sheet(lab.ben, lab.start(typed)).session.volunteer == code
        lab.cancel(number + 1)
      } else {
        expect lab.correct_code(lab.ben, number, typed) fails e and e.message == bad_code
        expect lab.start(typed) fails e and e.message == bad_code
        lab.cancel(number)
      }
    }
  })
}

// Which codes are the same volunteer.

test "a volunteer takes part once, however their code is typed" with scenarios {
  play(() => {
    lab = lab_with_tasks()
    lab.release(lab.add_order([a, b, c, d], planned: 2))
    first = lab.start("P017")
    for code in ["p017", " P017\u{3000}", "Ｐ０１７"] {
      expect lab.start(code) fails e and e.message.contains("already took part, in session 1")
    }

    expect VolunteerCode.of("\u{3000}\u{feff}") is none

    // Canceling twice frees one place, and the code.
    for _ in 0..2 { lab.cancel(first) }
    expect lab.orders()[0].run == 0 and lab.start("P017") == 2
  })
}

test "a volunteer takes part once, whichever dash the keyboard gives" with scenarios {
  play(() => {
    lab = lab_with_tasks()
    lab.release(lab.add_order([a, b, c, d], planned: 9))
    _ = lab.start("2027-001")

    // The first two are that key in Japanese input. The last was pasted, with an invisible space.
    for code in ["２０２７−００１", "２０２７ー００１", "2027–001", "2027-001\u{200b}"] {
      expect lab.start(code) fails e and e.message.contains("already took part, in session 1")
    }
  })
}

// What a person reads in a code, and the ways in which a keyboard or a paste may give each.
type Sign = letter | digit | kana | kanji_one | dash | gap

fn Sign.spellings(self) -> List<Text> {
  match self {
    :letter => ["P", "p", "Ｐ", "ｐ"]
    :digit => ["1", "１"]
    :kana => ["ガ", "カ\u{3099}", "ｶﾞ"]
    :kanji_one => ["一"]
    :dash => ["-", "－", "−", "ー", "ｰ", "‐", "‑", "–", "—", "―"]
    :gap => [" ", "\u{3000}", "\u{a0}", "  ", " \u{200b} "]
  }
}

data Keystroke { sign: Sign, spelling: u8, invisible: u8 }

const invisibles: [Str] = ["", "\u{200b}", "\u{ad}", "\u{200e}", "\u{feff}", "\u{fe0f}", "\u{1}"]

fn typed(keys: [Keystroke]) -> VolunteerCode {
  pieces = keys.map(key => {
    choices = key.sign.spellings()
    Text(
      "{choices[Int(key.spelling) % choices.size]}{invisibles[Int(key.invisible) % invisibles.size]}"
    )
  })

  VolunteerCode.of("#{pieces.join("")}") else panic("it has too many signs")
}

// A run of gaps reads as one, and a gap at the end doesn't show.
fn as_read(keys: [Keystroke]) -> List<Sign> {
  var signs = List<Sign>()
  for key in keys {
    if key.sign != :gap or signs.last() != :gap { signs.push(key.sign) }
  }

  if signs.last() == :gap { _ = signs.pop() }
  signs
}

test "a code is refused just if it reads the same as an earlier one" (drawn: List<List<Keystroke>>)
    with scenarios {
  set_time_limit(120s)
  play(() => {
    lab = lab_with_tasks()
    lab.release(lab.add_order([a, b, c, d], planned: 999))
    var taken = Set<List<Sign>>()
    for all_keys in drawn {
      keys = all_keys[..min(all_keys.size, 5)]
      plainly = keys.map(key => Keystroke { sign: key.sign, spelling: 0, invisible: 0 })
      for code in [typed(keys), typed(plainly)] {
        if taken.add(as_read(keys)) {
          expect lab.start(code) == taken.size
        } else {
          expect lab.start(code) fails e and e.message.contains("already took part")
        }
      }
    }
  })
}

// Correcting a code that was mistyped.

// AB and BA are released, for three sessions each.
fn lab_in_two_orders() -> Lab {
  lab = lab_with_two_tasks()
  lab.release_all([lab.add_order([a, b], planned: 3), lab.add_order([b, a], planned: 3)])
  lab
}

fn Lab.codes(self) -> List<Text> {
  @ben.send(Server.session_log.list(@study)).sessions.map(it => copy it.volunteer)
}

fn Lab.code_changes(self, number: Int) -> List<Text> {
  @sheet(@ben, number).code_corrections.map(it => Text("{it.was} to {it.now}, by {it.by}"))
}

test "a correction frees the mistyped code, and takes the right one" with scenarios {
  play(() => {
    lab = lab_in_two_orders()
    lab.correct_code(lab.ben, lab.start("P17"), "P71")
    scenarios.kill()
    scenarios.start([])
    expect lab.code_changes(1) == ["P17 to P71, by ben"]
    expect lab.start("ｐ７１") fails e and e.message.contains("already took part, in session 1")
    expect lab.start("P17") == 2 and lab.codes() == ["P71", "P17"]
    expect lab.code_changes(2).is_empty()
  })
}

test "a code can't be corrected to another session's, unless that was canceled" with scenarios {
  play(() => {
    lab = lab_in_two_orders()
    for code in ["P-1", "P-2", "P-3", "P-4"] { _ = lab.start(code) }
    lab.end(3, :skipped)
    lab.replace(3)
    lab.cancel(4)
    for (code, holder) in [
      ("P-1", 1),
      (" ｐ－１", 1),
      ("Pー1", 1),
      ("P-1\u{200b}", 1),
      ("P-3", 3),
    ] {
      expect lab.correct_code(lab.mori, 2, code) fails e
        and e.message == "That volunteer already took part, in session {holder}."
    }

    expect lab.code_changes(2).is_empty()
    lab.correct_code(lab.mori, 2, "P-4")
    expect lab.codes() == ["P-1", "P-4", "P-3", "P-4"]
  })
}

test "a new code may differ only in its spelling, and is measured without the spaces around it"
    with scenarios {
  play(() => {
    lab = lab_in_two_orders()
    number = lab.start("p-9")
    for code in ["P-9", "Ｐ－９", "Ｐー９", "顔".repeat(24)] {
      lab.correct_code(lab.aoi, number, "\u{3000}{code} ")
      expect lab.correct_code(lab.aoi, number, " {code}") fails e
        and e.message == "That's already its code."
      expect lab.codes() == [Text(code)]
    }

    for code in ["", " \u{3000}", "\u{200b}", "顔".repeat(25)] {
      expect lab.correct_code(lab.aoi, number, code) fails e
        and e.message == "Enter a code of up to 24 characters."
    }

    expect lab.code_changes(number).size == 4
  })
}

test "a code can be corrected once its order has been taken back" with scenarios {
  play(() => {
    lab = lab_in_two_orders()
    number = lab.start("P17")
    lab.restrict(lab.ben, b, barred: a)
    lab.correct_code(lab.aoi, number, "P71")
    expect lab.codes() == ["P71"] and not lab.orders()[0].is_released
  })
}

fn correct_on_screen(tab: BrowserTab, code: Str) {
  tab.click("Correct code")
  tab.type("New code", code)
  tab.click("Save correction")
}

test "the new code is on the sheet, in the log and in the download, and nothing else changes"
    with scenarios, test_tabs {
  play(() => {
    lab = lab_in_two_orders()
    lab.end(lab.start("P17"), :done)
    (file, orders) = (lab.download(), lab.orders())
    counts = Basis.all.map(basis => lab.ben.send(Server.balance.counts(lab.study, basis)))
    entries = lab.ben.send(Server.history.list(lab.study, none))
    wait(2h)
    correct_on_screen(lab.open(lab.ben, "/sessions/1"), " P71 ")
    scenarios.kill()
    scenarios.start([])

    tab = lab.open(lab.ben, "/sessions/1")
    expect tab.texts(css(".sheet h2")) == ["Session 1: P71"]
    expect tab.has_text(css(".sheet hgroup p"), "Order 1 · aoi · Mar 1, 2027, 9:00")
    expect tab.texts(css(".sheet .badge")) == ["Complete", "Done", "Done"]
    expect tab.texts(css(".change")) == ["P17 → P71"]
    expect tab.has_text(css(".corrections small"), "ben · Mar 1, 2027, 11:00")

    tab.click("Sessions")
    for (search, found) in [("P71", "P71"), ("P17", "")] {
      tab.type(css("input[type=search]"), search)
      wait(1s)
      expect tab.texts(css("tbody tr > :nth-child(2)")).join(" ") == found
    }

    expect lab.download_rows("session,volunteer") == ["1,P71", "1,P71"]
    expect lab.download() == file.replace(",P17,", ",P71,")
    expect counts == Basis.all.map(basis => lab.ben.send(Server.balance.counts(lab.study, basis)))
    expect lab.ben.send(Server.history.list(lab.study, none)) == entries and lab.orders() == orders
    expect lab.start("P17") == 2 and lab.sheet(lab.aoi, 2).session.order_number == 2
  })
}

// Session 1 has ended, and was corrected to P71. Session 2 is the real P17.
fn lab_with_a_corrected_code() -> Lab {
  lab = lab_in_two_orders()
  lab.end(lab.start("P17"), :done)
  lab.correct_code(lab.ben, 1, "P71")
  _ = lab.start("P17")
  lab
}

test "a code is corrected while its session is open, and once it's replaced"
    with scenarios, test_tabs {
  play(() => {
    lab = lab_with_a_corrected_code()
    tab = lab.open(lab.aoi, "/sessions/{lab.start("p9")}")
    expect not tab.is_visible("Corrections of the code")
    for code in ["P9", "009"] { correct_on_screen(tab, code) }
    expect lab.download_rows("session,volunteer")[4..] == ["3,009", "3,009"]
    for (code, refusal) in [
      ("009", "That's already its code."),
      (" ", "Enter a code of up to 24 characters."),
      ("1234567890123456789012345", "Enter a code of up to 24 characters."),
      ("p71", "That volunteer already took part, in session 1."),
    ] {
      correct_on_screen(tab, code)
      expect tab.is_visible(refusal)
      tab.click("Cancel")
    }

    expect tab.texts(css(".change")) == ["p9 → P9", "P9 → 009"]
    expect tab.is_visible("Cancel session")
    tab.click("Mark Memory Done")
    expect not tab.is_visible("Cancel session")

    lab.end(3, :skipped)
    lab.replace(3)
    correct_on_screen(tab, "P90")
    expect lab.statuses() == "Complete Open Replaced"
    expect lab.download_rows("session,volunteer,replaced")[4..] == ["3,P90,yes", "3,P90,yes"]
    expect lab.orders().map(order => order.run) == [1, 1]
  })
}

test "a canceled session keeps its code's corrections, and only the team can add to any"
    with scenarios, test_tabs {
  play(() => {
    (lab, (cho, _)) = (lab_with_a_corrected_code(), invited("cho"))
    lab.correct_code(lab.aoi, 2, "P18")
    lab.cancel(2)
    tab = lab.open(lab.ben, "/sessions/2")
    expect tab.texts(css(".change")) == ["P17 → P18"] and not tab.is_visible("Correct code")
    expect lab.correct_code(lab.mori, 2, "P19") fails e
      and e.message == "Session 2 has been canceled."
    expect lab.correct_code(cho, 1, "P19") fails e and e.kind is :forbidden
    expect lab.codes() == ["P71", "P18"]
  })
}

test "a correction from a screen that showed an earlier code is refused" with scenarios, test_tabs {
  // The server refuses the first, and the page itself stops the second.
  (has_heard, refusal) =
    each((false, "has changed since you saw it"), (true, "has changed since you opened it"))
  play(() => {
    lab = lab_with_a_corrected_code()
    (aoi, ben) = (lab.open(lab.aoi, "/sessions/1"), lab.open(lab.ben, "/sessions/1"))
    aoi.click("Correct code")
    aoi.type("New code", "P73")
    if has_heard {
      correct_on_screen(ben, "P72")
      expect becomes_true(5s, () => aoi.is_visible("It's saved as P72."))
      aoi.click("Save correction")
    } else {
      aoi.set_network(:late_request(2s))
      aoi.click("Save correction")
      correct_on_screen(ben, "P72")
      aoi.set_network(:ok)
    }

    wait(20s)
    expect lab.codes()[0] == "P72" and aoi.is_visible("It's saved as P72.")
    expect aoi.screen().contains(refusal)

    // She has now seen it.
    aoi.click("Save correction")
    expect aoi.texts(css(".change")) == ["P17 → P71", "P71 → P72", "P72 → P73"]
  })
}

test "the longest code and its corrections fit a phone, and are printed" with scenarios, test_tabs {
  play(() => {
    (lab, code) = (lab_in_two_orders(), "W".repeat(24))
    lab.end(lab.start("P17"), :skipped)
    lab.correct(lab.aoi, 1, a, :failed)
    lab.correct_code(lab.ben, 1, code)
    tab = lab.open(lab.mori, "/sessions/1")
    tab.resize(320, 700)
    expect not tab.overflows_horizontally(css("html"))

    tab.set_printing(true)
    expect tab.is_visible("Session 1: {code}") and not tab.is_visible("Correct code")
    expect tab.texts(css(".change")) == [": Skipped → Failed", "P17 → {code}"]
  })
}

test "of two corrections of one code that are sent at once, one is refused" with scenarios {
  play(() => {
    simulate(only: [], () => {
      lab = lab_in_two_orders()
      number = lab.start("P71")
      people = [copy lab.aoi, copy lab.ben]
      replies = concurrent.map_index(
        2,
        i => people[i].post_call(
          Server.sessions.correct_code(lab.study, number, Seen.of(Text("P71")), "P7{i + 2}")
        ),
      )

      expect replies.map(reply => reply.status()).sorted() == [200, 400]
      saved = if replies[0].status() == 200 { "P71 to P72, by aoi" } else { "P71 to P73, by ben" }
      expect lab.code_changes(number) == [Text(saved)]
    })
  })
}

test "two corrections and a start race for one code, and exactly one gets it" with scenarios {
  starter = each(0..3)
  play(() => {
    simulate(only: [], () => {
      lab = lab_in_two_orders()
      for code in ["P0", "P1", "P2"] { _ = lab.start(code) }

      // The unique index would let all of these in.
      codes = ["P-9", "Pー9", "P−9"]
      replies = concurrent.map_index(3, i => if i == starter {
        lab.aoi.post_call(Server.sessions.start(lab.study, codes[i]))
      } else {
        seen = Seen.of(Text("P{i}"))
        lab.ben.post_call(Server.sessions.correct_code(lab.study, i + 1, seen, codes[i]))
      })

      expect replies.map(reply => reply.status()).sorted() == [200, 400, 400]
      expect lab.codes().count(code => code.ends_with("9")) == 1
    })
  })
}

test "a correction is saved once, though its reply is lost" with scenarios, test_tabs {
  play(() => {
    lab = lab_in_two_orders()
    tab = lab.open(lab.ben, "/sessions/{lab.start("P17")}")
    tab.set_network(:lost_reply(1))
    correct_on_screen(tab, "P71")
    expect becomes_true(30s, () => tab.count(css("dialog[open]")) == 0)
    expect tab.texts(css(".change")) == ["P17 → P71"]
  })
}

test "someone outside the team can't tell what a code was corrected to, or from" with scenarios {
  set_time_limit(5m)
  two_worlds.run(play, worlds => {
    (lab, (cho, _)) = (lab_in_two_orders(), invited("cho"))
    (number, seen) = (lab.start("P17"), Seen.of(Text("P17")))
    _ = worlds.secretly_either(
      owner: lab.aoi,
      outsiders: [copy cho, anonymous()],
      () => lab.aoi.post_call(Server.sessions.correct_code(lab.study, number, seen, "Tanaka01")),
      () => lab.aoi.post_call(Server.sessions.correct_code(lab.study, number, seen, "Suzuki02")),
    )

    guess = Server.sessions.correct_code(lab.study, number, Seen.of(Text("Tanaka01")), "P1")
    expect cho.send(guess) fails e and e.kind is :forbidden
    lab.correct_code(lab.ben, number, "P71")

    // This gives the outsiders arguments for those two routes.
    lab.end(number, :done)
    lab.correct(lab.aoi, number, a, :failed)
  })
}

// Codes that an earlier version saved.

// An earlier version saved a session with each of these codes.
fn with_saved_codes(codes: [VolunteerCode]) -> State {
  var db = State {}
  db.studies.insert("faces", Study { details: StudyDetails { title: "Faces", notes: "" } })
  details = TaskDetails { name: "Memory", minutes: 5, notes: "" }
  for task in [a, b] {
    db.tasks.insert(("faces", task), Task { owner_id: "aoi", details })
  }

  order = Order { sequence: [a, b], planned: 9, is_released: true, is_used: true, run: codes.size }
  db.orders.insert(("faces", 1), order)
  for index, code in codes {
    db.sessions.insert(("faces", index + 1), Session {
      study_id: "faces",
      order_number: 1,
      volunteer: Private("faces", code),
      started_by: "aoi",
      started_at: Moment.epoch(),
    })
  }

  db
}

test "a saved code keeps its invisible characters and its volunteer, until it's corrected" {
  // In the second, the invisible space keeps ｶ and its voicing mark from being read as one.
  (saved, plain) =
    each<(VolunteerCode, VolunteerCode)>(("P\u{200b}17", "P17"), ("ｶ\u{200b}ﾞ", "ｶﾞ"))
  var db = with_saved_codes([saved]), tx = saved_state.fake_tx("aoi", Moment.epoch(), 0)
  aoi = backend.fake_user("aoi")
  expect session_log.run_sheet(aoi, db, "faces", 1).session.volunteer == saved
  for code in [copy saved, copy plain] {
    expect sessions.start(aoi, edit db, edit tx, "faces", code) fails CallError(e)
      and e.message == "That volunteer already took part, in session 1."
  }

  sessions.correct_code(aoi, edit db, edit tx, "faces", 1, Seen.of(Text(saved)), plain)
  sheet = session_log.run_sheet(aoi, db, "faces", 1)
  expect sheet.session.volunteer == plain
  expect sheet.code_corrections.map(it => Text("{it.was} to {it.now}")) == ["{saved} to {plain}"]
}

test "a saved code that has a look-alike can change its case or width, but not become the other" {
  var db = with_saved_codes(["P-1", "Pー1"]), tx = saved_state.fake_tx("aoi", Moment.epoch(), 0)
  (aoi, seen) = (backend.fake_user("aoi"), Seen.of(Text("Pー1")))
  expect sessions.correct_code(aoi, edit db, edit tx, "faces", 2, seen, "P-1") fails CallError(e)
    and e.message == "That volunteer already took part, in session 1."
  sessions.correct_code(aoi, edit db, edit tx, "faces", 2, seen, "ｐー１")
  expect db.sessions.get(("faces", 2))?.volunteer == Private<VolunteerCode>("faces", "ｐー１")
}
