// The people and the study that most scenes begin with.
import test_tabs { BrowserTab }
import server/scenarios { TestClient }
import ../share/letters { TaskId }
import ./people { invited }
import ./restrictions
import ./state { StudyDetails, TaskDetails }
import ./studies
import ./tasks

// The tasks of `lab_with_tasks`.
pub const a: TaskId = 0
pub const b: TaskId = 1
pub const c: TaskId = 2
pub const d: TaskId = 3

// Mori is the manager, and the others are researchers.
pub data Lab { mori: TestClient, aoi: TestClient, ben: TestClient, study: Text }

pub fn empty_lab() -> Lab {
  (mori, _) = invited("mori", :manager)
  study = mori.send(Server.studies.create(StudyDetails { title: "Faces", notes: "" }))
  Lab { mori, aoi: invited("aoi").0, ben: invited("ben").0, study }
}

// Aoi has tasks A and C, and Ben has B and D.
pub fn lab_with_tasks() -> Lab {
  lab = empty_lab()
  _ = lab.add_task(lab.aoi, "Memory", minutes: 12)
  _ = lab.add_task(lab.ben, "Ratings", minutes: 8)
  _ = lab.add_task(lab.aoi, "Gaze", minutes: 5)
  _ = lab.add_task(lab.ben, "Emotion", minutes: 10)
  lab
}

pub fn Lab.add_task(self, owner: TestClient, name: Str, minutes: Int = 5) -> TaskId {
  owner.send(Server.tasks.add(@study, TaskDetails { name, minutes, notes: "" }))
}

pub fn Lab.restrict(self, owner: TestClient, task: TaskId, barred: TaskId) {
  owner.send(Server.restrictions.add(@study, task, [barred], "Same faces"))
}

// `screen` is what follows the study's address, such as "/orders".
pub fn Lab.open(self, person: TestClient, screen: Str = "") -> BrowserTab {
  person.open_tab("/studies/{@study}{screen}")
}
