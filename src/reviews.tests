import test_tabs { becomes_true, css }
import server/scenarios
import ./lab { a, b, c, Lab, lab_with_tasks }
import ./main { play }
import ./state { TaskDetails }

fn Lab.due_for_memory(self) -> List<Text> {
  all = @aoi.send(Server.reviews.due(@study))
  all
    .filter(review => review.task.id == a)
    .flat_map(review => review.others.map(other => copy other.name))
}

fn Lab.confirming_memory(self) -> calls.ExportCall<()> {
  Server.reviews.confirm(@study, a, Seen.of(@aoi.send(Server.reviews.due(@study))[0].versions))
}

fn Lab.edit_ratings(self, minutes: Int, notes: Str) {
  @edit_task(@ben, b, details => TaskDetails { ..details, minutes, notes })
}

test "the manager sees who has yet to confirm their restrictions" with scenarios, test_tabs {
  play(() => {
    lab = lab_with_tasks()
    (mori, aoi) = (lab.open(lab.mori, "/orders"), lab.aoi.open_tab("/"))
    expect mori.texts(css(".waiting li"))
      == ["aoi, for Memory and Gaze", "ben, for Ratings and Emotion"]
    expect aoi.is_visible("Check your restrictions")

    aoi.click("Faces")
    expect not aoi.is_visible("The restrictions on Ratings are complete")
    aoi.click("The restrictions on Memory are complete")
    aoi.click("The restrictions on Gaze are complete")
    expect aoi.texts(css(".review.is-done")) == ["Checked by aoi", "Checked by aoi"]
    expect becomes_true(
      2s,
      () => mori.texts(css(".waiting li")) == ["ben, for Ratings and Emotion"],
    )
    aoi.visit("/")
    expect not aoi.is_visible("Check your restrictions")
  })
}

test "a review is due again for a new task, or one that shows something else" with scenarios {
  play(() => {
    lab = lab_with_tasks()
    expect lab.due_for_memory() == ["Ratings", "Gaze", "Emotion"]
    lab.aoi.send(lab.confirming_memory())
    lab.edit_ratings(minutes: 20, notes: "")
    expect lab.due_for_memory().is_empty()

    lab.edit_ratings(minutes: 20, notes: "Now with the same faces")
    _ = lab.add_task(lab.ben, "Late")
    expect lab.due_for_memory() == ["Ratings", "Late"]
  })
}

test "a review is due again once the task itself shows something else" with scenarios {
  play(() => {
    lab = lab_with_tasks()
    lab.aoi.send(lab.confirming_memory())
    lab.edit_task(lab.aoi, a, details => TaskDetails { ..details, notes: "Now with Ben's faces" })
    expect lab.due_for_memory() == ["Ratings", "Gaze", "Emotion"]
  })
}

test "only its researcher confirms a review, and only of what they saw" with scenarios {
  play(() => {
    lab = lab_with_tasks()
    confirming = lab.confirming_memory()
    expect lab.mori.send(confirming) fails e and e.kind is :forbidden
    lab.edit_ratings(minutes: 8, notes: "Now with the same faces")
    expect lab.aoi.send(confirming) fails e and e.message.contains("have just changed")
  })
}

type Deed = confirm_all | rename | retime | change_notes | add_task

test "the tasks count as checked until one joins or shows something else" (steps: List<(Deed, u8)>)
    with scenarios {
  set_time_limit(120s)
  play(() => {
    lab = lab_with_tasks()
    var task_count = 4, is_checked = false
    for index, (deed, pick) in steps[..min(steps.size, 20)] {
      task = TaskId(Int(pick) % task_count)
      owner = if task == a or task == c { copy lab.aoi } else { copy lab.ben }
      match deed {
        :confirm_all => for researcher in [copy lab.aoi, copy lab.ben] {
          lab.confirm_all(researcher)
        }
        :rename => lab.edit_task(owner, task, it => TaskDetails { ..it, name: "Task {index}" })
        :retime => lab.edit_task(owner, task, it => TaskDetails { ..it, minutes: 20 + index })
        :change_notes =>
          lab.edit_task(owner, task, it => TaskDetails { ..it, notes: "Set {index}" })
        :add_task => task_count = lab.add_task(lab.ben, "Late") + 1
      }

      if deed is :confirm_all { is_checked = true }
      if deed is :change_notes | :add_task { is_checked = false }
      due = lab.mori.send(Server.reviews.due(lab.study))
      expect due.size == if is_checked { 0 } else { task_count }
    }
  })
}
