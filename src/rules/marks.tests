import ../../share/marks { Mark }
import ../state { Correction }
import ./sample { broken_rule, force_edit, force_end, once_edited, once_ended, rule_for_session }

test "only a session's own tasks are marked" {
  expect rule_for_session("ben", it => { it.marks[0] = :done }) == ""
  expect rule_for_session("cho", it => { it.marks[0] = :done }) == "only its team can run a study"
  expect rule_for_session("ben", it => { it.marks[3] = :done })
    == "only a session's own tasks are marked"
}

test "ending a session marks every task, and overwrites no mark" {
  rule = "ending a session marks every task, and overwrites no mark"
  before = once_edited(it => { it.marks[0] = :failed })
  expect rule_for_session("ben", before: before, it => force_end(edit it, [
    :failed, :done, :skipped,
  ])) == ""
  expect rule_for_session("ben", before: before, it => force_end(edit it, [:done, :done, :done]))
    == rule
  expect rule_for_session("ben", before: before, it => force_end(edit it, [:failed, :done, none]))
    == rule
  expect rule_for_session("ben", before: before, it => force_end(edit it, [
    :failed, :done, :failed,
  ])) == rule
}

// Of Aoi's task, from Done to Failed.
fn correction_by(user_id: Str) -> Correction {
  Correction {
    task: 0,
    was: :done,
    now: :failed,
    by: user_id,
    at: Moment.epoch(),
    reason: "Crashed",
  }
}

// Marks Aoi's task Failed, and records it with `correction`.
fn rule_for_correction(user_id: Str, correction: Correction, before: State = once_ended()) -> Text {
  broken_rule(user_id, before: before, db => {
    force_edit(edit db, it => { it.marks[0] = :failed })
    db.corrections.put(("faces", 1, 1), correction)
  })
}

test "an ended session's marks change only by a correction" {
  rule = "an ended session's marks change only by a correction"
  mark = each(some(Mark.failed), none)
  expect rule_for_session("mori", before: once_ended(), it => { it.marks[0] = mark }) == rule
  expect rule_for_correction("mori", Correction { ..correction_by("mori"), task: 1 }) == rule
}

test "a correction is never altered or lost" {
  rule = "a correction is never altered or lost"
  var before = once_ended()
  before.corrections.put(("faces", 1, 1), correction_by("aoi"))
  expect broken_rule("mori", before: before, db => db.corrections.remove(("faces", 1, 1))) == rule
  expect broken_rule("aoi", before: before, db => {
    _ = db.corrections.update(("faces", 1, 1), it => { it.reason = "Fell asleep" })
  }) == rule
}

test "a correction says what changed, who changed it and when" {
  rule = "a correction says what changed, who changed it and when"
  true_one = correction_by("aoi")
  for correction in [
    Correction { ..true_one, was: :skipped },
    Correction { ..true_one, now: :skipped },
    Correction { ..true_one, by: "mori" },
    Correction { ..true_one, at: Moment.epoch() + 1h },
  ] {
    expect rule_for_correction("aoi", correction) == rule
  }

  still_open = once_edited(it => { it.marks[0] = :done })
  expect rule_for_correction("aoi", true_one, before: still_open) == rule
}

test "only a task's researcher or a manager can correct its mark" {
  for user in ["aoi", "mori"] { expect rule_for_correction(user, correction_by(user)) == "" }
  expect rule_for_correction("ben", correction_by("ben"))
    == "only a task's researcher or a manager can correct its mark"
}
