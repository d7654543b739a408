import ../state { CodeCorrection }
import ./sample {
  broken_rule, force_edit, once_edited, once_used, released, rule_for_session, session_on,
}
import ../volunteer_codes { VolunteerCode }

fn code_of(volunteer: VolunteerCode) -> Private<VolunteerCode> { Private("faces", volunteer) }

// From P1 to P2.
fn code_correction_by(user_id: Str) -> CodeCorrection {
  CodeCorrection { was: code_of("P1"), now: code_of("P2"), by: user_id, at: Moment.epoch() }
}

// Changes the session's code to P2, and records it with `correction`.
fn force_code(edit db: State, correction: CodeCorrection) {
  force_edit(edit db, it => { it.volunteer = code_of("P2") })
  db.code_corrections.put(("faces", 1, 1), correction)
}

fn rule_for_code(user_id: Str, correction: CodeCorrection, before: State = once_used()) -> Text {
  broken_rule(user_id, before: before, db => force_code(edit db, correction))
}

test "a session's code changes only by a correction from its team, and not once it's canceled" {
  expect rule_for_session("mori", it => { it.volunteer = code_of("P2") })
    == "a session's code changes only by a correction"
  for user in ["aoi", "ben", "mori"] { expect rule_for_code(user, code_correction_by(user)) == "" }
  expect rule_for_code("cho", code_correction_by("cho")) == "only its team can run a study"

  canceled = once_edited(it => { it.is_canceled = true })
  expect rule_for_code("mori", code_correction_by("mori"), before: canceled)
    == "a session's record is never removed or rewritten"
}

test "correcting a code changes nothing else about the session" {
  expect broken_rule("aoi", before: once_used(), db => {
    force_code(edit db, code_correction_by("aoi"))
    force_edit(edit db, it => { it.marks[0] = :done })
  }) == "correcting a code changes nothing else about the session"
}

test "a code's correction is never altered or lost" {
  rule = "a code's correction is never altered or lost"
  var before = once_used()
  force_code(edit before, code_correction_by("aoi"))
  expect broken_rule("mori", before: before, db => db.code_corrections.remove(("faces", 1, 1)))
    == rule
  expect broken_rule("mori", before: before, db => force_code(edit db, code_correction_by("mori")))
    == rule
}

test "a code's correction says what changed, who changed it and when" {
  rule = "a code's correction says what changed, who changed it and when"
  true_one = code_correction_by("aoi")
  for correction in [
    CodeCorrection { ..true_one, was: code_of("P3") },
    CodeCorrection { ..true_one, now: code_of("P3") },
    CodeCorrection { ..true_one, was: Private("voices", "P1") },
    CodeCorrection { ..true_one, by: "mori" },
    CodeCorrection { ..true_one, at: Moment.epoch() + 1h },
  ] {
    expect rule_for_code("aoi", correction) == rule
  }

  // This leaves the session as it was, so the rule about its team wouldn't see it.
  empty = CodeCorrection { ..code_correction_by("cho"), now: code_of("P1") }
  expect broken_rule(
    "cho",
    before: once_used(),
    db => db.code_corrections.put(("faces", 1, 1), empty),
  ) == rule
}

test "saved sessions whose codes only look alike don't keep the store from opening" {
  sessions = once_used().sessions
  expect sessions.has_conflict(("faces", 2), session_on(released, volunteer: "ｐ１"))
  expect not sessions.has_conflict(("faces", 2), session_on(released, volunteer: "P1\u{200b}"))
}
