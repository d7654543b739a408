import ./state { Task }

// One study's id begins with the other's.
const studies: [Str] = ["faces", "faces2"]

test "the details that are found for a session are the ones on record" (edits: List<(u8, u8)>) {
  var db = State {}
  for study_id in studies {
    for id in 0..2 {
      details = TaskDetails { name: "Task {id}", minutes: 5, notes: "Today in {study_id}" }
      db.tasks.insert((study_id, id), Task { owner_id: "aoi", details })
    }
  }

  for index, (pick, last) in edits[..min(edits.size, 16)] {
    details = TaskDetails { name: "Earlier", minutes: 5, notes: "Edit {index}" }
    key = (studies[Int(pick) % 2], TaskId(Int(pick) / 2 % 2), 2 * Int(last) + 1)
    db.past_details.put(key, Replaced { details })
  }

  for study_id in studies {
    for id in 0..2 {
      for number in [1, 2, 255, 256, 512] {
        found = in_session(db, study_id, number, id)
        tested claim is_on_record(db, study_id, number, id, found)
      }
    }
  }
}
