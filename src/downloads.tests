import test_tabs
import server/scenarios { TestClient }
import ../share/letters { TaskId }
import ./lab {
  a, b, c, d, Lab, lab_in_three_orders, lab_with_ended_sessions, lab_with_places, lab_with_tasks,
  rows_in,
}
import ./main { play }
import ./people { invited }
import ./state { TaskDetails }
import ./volunteer_codes { look_alike_key, VolunteerCode }

// The columns from `position` on.
pub const task_columns =
  "position,letter,task,follows,outcome,actual_position,actual_follows,replaced"

test "the spreadsheet has each task of each session that took place" with scenarios, test_tabs {
  play(() => {
    lab = lab_with_tasks()
    _ = lab.add_order([a, b, c, d])
    lab.release(lab.add_order([d, a, c, b], planned: 3))
    lab.cancel(lab.start("P1"))
    _ = lab.start("被験者2")

    tab = lab.open(lab.ben, "/sessions")
    tab.click("Download for analysis")
    file = copy tab.downloads()[0]
    expect file.body.starts_with("\u{feff}")
    expect file.text().lines()[0]
      == "session,volunteer,started_utc,order,position,letter,task,follows,"
        + "outcome,actual_position,actual_follows,replaced"
    expect file.body == lab.download().bytes
    for row in lab.download_rows("session,volunteer,started_utc") {
      expect row.starts_with("2,被験者2,2027-03-01T09:") and row.ends_with("Z")
    }

    expect lab.download_rows("order,{task_columns}") == [
      "2,1,D,Emotion,,,,,no", "2,2,A,Memory,D,,,,no", "2,3,C,Gaze,A,,,,no", "2,4,B,Ratings,C,,,,no",
    ]
    expect invited("cho").0.send(Server.downloads.sessions(lab.study, none)) fails e
      and e.kind is :forbidden
  })
}

fn Lab.outcome_rows(self) -> List<Text> { @download_rows("session,{task_columns}") }

test "an open session's rows have its marks, and no actual positions" with scenarios {
  play(() => {
    (lab, _) = lab_in_three_orders()
    lab.mark(lab.ben, lab.start("P1"), a, :done)
    expect lab.outcome_rows()
      == ["1,1,A,Memory,,done,,,no", "1,2,B,Ratings,A,,,,no", "1,3,C,Gaze,B,,,,no"]
  })
}

test "an ended session's rows say what was really met, and stay once it's replaced" with scenarios {
  play(() => {
    (lab, _) = lab_with_ended_sessions()
    expect lab.outcome_rows()[..6] == [
      "1,1,A,Memory,,done,1,,no",
      "1,2,B,Ratings,A,skipped,,,no",
      "1,3,C,Gaze,B,done,2,A,no",
      "2,1,B,Ratings,,done,1,,no",
      "2,2,C,Gaze,B,failed,2,B,no",
      "2,3,A,Memory,C,skipped,,,no",
    ]

    lab.replace(2)
    lab.correct(lab.mori, 2, b, :skipped)
    lab.correct(lab.mori, 2, a, :done)
    expect lab.outcome_rows()[3..6] == [
      "2,1,B,Ratings,,skipped,,,yes",
      "2,2,C,Gaze,B,failed,1,,yes",
      "2,3,A,Memory,C,done,2,C,yes",
    ]

    for task in [a, c] { lab.correct(lab.mori, 2, task, :skipped) }
    lab.cancel(2)
    expect lab.download_rows("session") == ["1", "1", "1", "3", "3", "3"]
  })
}

fn Lab.rename(self, owner: TestClient, task: TaskId, name: Str) {
  @edit_task(owner, task, details => TaskDetails { ..details, name })
}

// Presses the button, and reads one column of the whole file.
fn Lab.downloaded(self, column: Str) -> List<Text> {
  tab = @open(@ben, "/sessions")
  tab.click("Download for analysis")
  files = tab.downloads()  // This has the earlier ones too.
  rows_in(files[files.size - 1].text(), column)
}

// A session has a row for each of its two tasks.
fn each_twice(codes: [Text]) -> List<Text> { codes.flat_map(code => List.filled(2, copy code)) }

test "a volunteer's code is downloaded as it was written" with scenarios, test_tabs {
  groups: List<List<Text>> = [
    ["001", "017", "100"],
    List.filled_by(120, index => (index + 1).zero_pad(3)),
    ["2027-001", "1-2", "12.1", "1E5", "TRUE"],
    ["007", "7"],
    ["P017", "被験者2", "a,b\"c"],
    ["-1", "+001", "-1.5"],
    ["'001", "'TRUE", "'=1+1", "a,'=b", "sep=1"],
  ]
  for codes in groups {
    play(() => {
      lab = lab_with_places()
      for code in codes { _ = lab.start(code) }
      expect lab.downloaded("volunteer") == each_twice(codes)
    })
  }
}

test "a download of several parts has each session once, even past a part of canceled ones"
    with scenarios, test_tabs {
  set_time_limit(120s)
  play(() => {
    lab = lab_with_places()
    _ = lab.start("first")
    for _ in 1..2 * sessions_per_part { lab.cancel(lab.start("absent")) }

    _ = lab.start("last")
    expect lab.downloaded("volunteer") == each_twice(["first", "last"])
  })
}

test "a code that could run as a formula gets an apostrophe" with scenarios, test_tabs {
  play(() => {
    lab = lab_with_places()
    for code in ["=1+1", "@P1", "-1-2", "＝2+2", "P1;=1+1"] { _ = lab.start(code) }
    expect lab.downloaded("volunteer")
      == each_twice(["'=1+1", "'@P1", "'-1-2", "'＝2+2", "P1;'=1+1"])
  })
}

test "a task's name is downloaded as it was written, unless it could run"
    with scenarios, test_tabs {
  play(() => {
    lab = lab_with_places()
    lab.rename(lab.aoi, a, "3-1")
    lab.rename(lab.ben, b, "+/- valence")
    _ = lab.start("001")
    expect lab.downloaded("volunteer") == ["001", "001"]
    expect lab.downloaded("task") == ["3-1", "'+/- valence"]

    lab.rename(lab.aoi, a, "'90s faces")
    _ = lab.start("'002")
    expect lab.downloaded("volunteer") == ["001", "001", "'002", "'002"]
    expect lab.downloaded("task") == ["3-1", "'+/- valence", "'90s faces", "'+/- valence"]
  })
}

// Random text is seldom a number, a date or a formula, so texts are drawn from these pieces.
table Piece  | spelling: Str {
  zeros      | "00"
  digit      | "7"
  point      | "."
  exponent   | "E"
  truth      | "TRUE"
  directive  | "Sep="
  word       | "顔"
  space      | " "
  apostrophe | "'"
  quote      | "\""
  comma      | ","
  semicolon  | ";"
  tab        | "\t"
  line_break | "\n"
  equals     | "="
  at_sign    | "@"
  plus       | "+"
  minus      | "-"
  wide_minus | "－"
}

fn spell(pieces: [Piece]) -> Text { pieces.map(piece => Text(piece.spelling)).join("") }

// A spreadsheet that's set to another separator begins a new cell at each of these.
const separators = ascii_set(",;\t\r\n")

// Returns what follows each sign that could begin a formula.
fn after_signs(text: Str, signs: [Str]) -> List<Text> {
  text.split_in(separators).filter_map(part => {
    unquoted = part.trim_start_chars(ascii_set("\""))
    sign = try signs.first_where(sign => unquoted.starts_with(sign))
    some(Text(unquoted[sign.size..]))
  })
}

fn is_surely_harmless(text: Str) -> Bool {
  after_signs(text, ["=", "@", "+", "-", "－"]).is_empty()
    and not text.starts_with("\t")
    and not text.starts_with("\n")
}

// A + or a - may begin a plain number, such as -7.00E-7, which isn't a formula.
fn is_surely_a_formula(text: Str) -> Bool {
  not after_signs(text, ["=", "@"]).is_empty() or after_signs(text, ["+", "-", "－"]).any(rest => {
    rest.starts_with("E") or ["TRUE", "顔", "=", "@", "7-7", "7+7"].any(it => rest.contains(it))
  })
}

fn expect_faithful(written: Str, cell: Str) {
  if is_surely_harmless(written) { expect cell == written }
  expect cell.replace("'", "") == written.replace("'", "")
  expect not is_surely_a_formula(cell)
}

test "the download changes only what could run as a formula, and none of it runs" (
  drawn_codes: List<List<Piece>>,
  drawn_name: List<Piece>,
) with scenarios, test_tabs {
  set_time_limit(120s)
  play(() => {
    lab = lab_with_places()
    name = state.TaskName.of(spell(drawn_name).first_chars(40)) else "Memory"
    lab.rename(lab.aoi, a, name)
    _ = lab.start("P1")
    var keys = Set<Text>()
    for pieces in drawn_codes {
      code = VolunteerCode.of(spell(pieces).first_chars(24)) else continue
      if keys.add(look_alike_key(code)) { _ = lab.start(code) }
    }

    log = lab.ben.send(Server.session_log.list(lab.study)).sessions
    codes = each_twice(log.map(session => copy session.volunteer))
    cells = lab.downloaded("volunteer")
    expect cells.size == codes.size
    for index, code in codes { expect_faithful(code, cells[index]) }
    expect_faithful(name, lab.downloaded("task")[0])
  })
}
