// The people and the study that most scenes begin with.
import calls { Edit, Seen }
import csv
import test_tabs { BrowserTab, css }
import server/scenarios { TestClient }
import ../share/letters { TaskId }
import ../share/marks { Mark }
import ./downloads
import ./orders { Arrangement, ListedOrder, OrderId }
import ./outcomes { Rest, StepId }
import ./people { invited }
import ./releases
import ./restrictions
import ./reviews
import ./session_log { RunSheet }
import ./sessions
import ./state { StudyDetails, TaskDetails }
import ./studies
import ./tasks

// The tasks of `lab_with_tasks`.
pub const a: TaskId = 0
pub const b: TaskId = 1
pub const c: TaskId = 2
pub const d: TaskId = 3

// Mori is the manager, and the others are researchers.
pub data Lab { mori: TestClient, aoi: TestClient, ben: TestClient, study: Text }

pub fn empty_lab() -> Lab {
  (mori, _) = invited("mori", :manager)
  study = mori.send(Server.studies.create(StudyDetails { title: "Faces", notes: "" }))
  Lab { mori, aoi: invited("aoi").0, ben: invited("ben").0, study }
}

// Aoi has tasks A and C, and Ben has B and D.
pub fn lab_with_tasks() -> Lab {
  lab = empty_lab()
  _ = lab.add_task(lab.aoi, "Memory", minutes: 12)
  _ = lab.add_task(lab.ben, "Ratings", minutes: 8)
  _ = lab.add_task(lab.aoi, "Gaze", minutes: 5)
  _ = lab.add_task(lab.ben, "Emotion", minutes: 10)
  lab
}

// Aoi has task A, and Ben has B.
pub fn lab_with_two_tasks() -> Lab {
  lab = empty_lab()
  _ = (lab.add_task(lab.aoi, "Memory"), lab.add_task(lab.ben, "Ratings"))
  lab
}

// The tasks of `lab_with_two_tasks`, with AB released for as many sessions as an order can have.
pub fn lab_with_places() -> Lab {
  lab = lab_with_two_tasks()
  lab.release(lab.add_order([a, b], planned: 999))
  lab
}

// Aoi has task A, Ben has B, and Cho, who is returned too, has C. ABC, BCA and CAB are released,
// for one session each.
pub fn lab_in_three_orders() -> (Lab, TestClient) {
  (lab, (cho, _)) = (lab_with_two_tasks(), invited("cho"))
  _ = lab.add_task(cho, "Gaze")
  lab.release_all([lab.add_order([a, b, c]), lab.add_order([b, c, a]), lab.add_order([c, a, b])])
  (lab, cho)
}

// Session 1 skipped B. Session 2 did B, failed C and skipped A. Session 3 did all three.
pub fn lab_with_ended_sessions() -> (Lab, TestClient) {
  (lab, cho) = lab_in_three_orders()
  for code in ["P1", "P2", "P3"] { _ = lab.start(code) }
  lab.mark(lab.aoi, 1, b, :skipped)
  lab.end(1, :done)
  lab.mark(lab.aoi, 2, b, :done)
  lab.mark(lab.aoi, 2, c, :failed)
  lab.end(2, :skipped)
  lab.end(3, :done)
  (lab, cho)
}

// The same people, in a new study that has the tasks of `lab_with_two_tasks`.
pub fn Lab.another_study(self) -> Lab {
  study = @mori.send(Server.studies.create(StudyDetails { title: "Voices", notes: "" }))
  other = Lab { ..self, study }
  _ = (other.add_task(@aoi, "Pitch"), other.add_task(@ben, "Accent"))
  other
}

pub fn Lab.add_task(self, owner: TestClient, name: Str, minutes: Int = 5) -> TaskId {
  owner.send(Server.tasks.add(@study, TaskDetails { name, minutes, notes: "" }))
}

pub fn Lab.edit_task(
  self,
  owner: TestClient,
  task: TaskId,
  changed: fn(TaskDetails) -> TaskDetails,
) {
  details = copy owner.send(Server.tasks.list(@study))[task].details
  _ = owner.send(Server.tasks.update(@study, task, Edit.of(details, changed(details))))
}

pub fn Lab.restrict(self, owner: TestClient, task: TaskId, barred: TaskId) {
  owner.send(Server.restrictions.add(@study, task, [barred], "Same faces"))
}

// Confirms the restrictions on each of this researcher's tasks that's due for a review.
pub fn Lab.confirm_all(self, researcher: TestClient) {
  for review in researcher.send(Server.reviews.due(@study)) {
    if not review.is_mine { continue }
    researcher.send(Server.reviews.confirm(@study, review.task.id, Seen.of(review.versions)))
  }
}

pub fn Lab.withdraw(self, task: TaskId) {
  @mori.send(Server.tasks.set_withdrawn(@study, task, true))
}

pub fn Lab.add_order(self, sequence: List<TaskId>, planned: Int = 1) -> OrderId {
  @mori.send(Server.orders.add(@study, 1, planned))
  added = copy (@orders().last() else panic("it was just added")).arrangement
  @mori.send(Server.orders.rearrange(added.id, added.sequence, sequence))
  added.id
}

pub fn Lab.orders(self) -> List<ListedOrder> { @mori.send(Server.orders.board(@study)).orders }

pub fn Lab.order(self, id: OrderId) -> ListedOrder {
  copy (@orders().first_where(order => order.arrangement.id == id) else panic("it isn't listed"))
}

pub fn Lab.seen(self, id: OrderId) -> Seen<Arrangement> { Seen.of(@order(id).arrangement) }

pub fn Lab.release(self, id: OrderId) { @mori.send(Server.releases.release(@seen(id))) }

pub fn Lab.release_all(self, ids: [OrderId]) {
  @mori.send(Server.releases.release_all(Seen.of(ids.map(id => copy @order(id).arrangement))))
}

pub fn Lab.start(self, volunteer: Str) -> Int {
  @aoi.send(Server.sessions.start(@study, volunteer))
}

pub fn Lab.cancel(self, number: Int) { @aoi.send(Server.sessions.cancel(@study, number)) }

pub fn Lab.replace(self, number: Int) { @mori.send(Server.sessions.replace(@study, number)) }

pub fn Lab.step(self, number: Int, task: TaskId) -> StepId {
  StepId { study_id: @study, number, task }
}

pub fn Lab.mark(self, person: TestClient, number: Int, task: TaskId, mark: Mark?) {
  person.send(Server.outcomes.mark(@step(number, task), mark))
}

pub fn Lab.end(self, number: Int, rest: Rest?) {
  unmarked = @sheet(@ben, number).steps.filter(step => step.mark is none)
  @ben.send(Server.outcomes.end(@study, number, unmarked.map(step => step.task.id), rest))
}

pub fn Lab.correct(
  self,
  person: TestClient,
  number: Int,
  task: TaskId,
  mark: Mark,
  reason: Str = "Checked the data",
) {
  seen = @sheet(@mori, number).steps.first_where(step => step.task.id == task)?.mark else :done
  person.send(Server.outcomes.correct(@step(number, task), Seen.of(seen), mark, reason))
}

pub fn Lab.correct_code(self, person: TestClient, number: Int, code: Str) {
  seen = Seen.of(copy @sheet(@mori, number).session.volunteer)
  person.send(Server.sessions.correct_code(@study, number, seen, code))
}

pub fn Lab.statuses(self) -> Text {
  @mori.send(Server.session_log.list(@study)).sessions.map(it => Text(it.status.label)).join(" ")
}

pub fn Lab.sheet(self, person: TestClient, number: Int) -> RunSheet {
  person.send(Server.session_log.run_sheet(@study, number))
}

// A session's marks in its order's sequence, as in "done - skipped".
pub fn Lab.marks(self, number: Int) -> Text {
  @sheet(@mori, number).steps.map(step => Text(step.mark?.name else "-")).join(" ")
}

// The download's first part, which is all of it in a small study.
pub fn Lab.download(self) -> Text { @ben.send(Server.downloads.sessions(@study, none)).text }

// For a study whose codes and names need no quotes.
pub fn Lab.download_rows(self, columns: Str) -> List<Text> {
  file = @download()
  expect not file.has('"')
  rows_in(file, columns)
}

// Reads a download as an ordinary program would. With "session,letter", a row is as in "1,A".
pub fn rows_in(file: Str, columns: Str) -> List<Text> {
  var reader = csv.named_reader(file, ','), rows = List<Text>()
  while reader.next() {
    cells =
      columns.split(',').list().map(name => Text(reader.get(name) else panic("no such column")))
    rows.push(cells.join(","))
  }

  rows
}

// Reads an order off the screen, as in "BCAD".
pub fn letters_of(tab: BrowserTab, number: Int) -> Text {
  tab.texts(css("#order-{number} .sequence .letter")).join("")
}

// Lifts a task by the keys and moves it one place to the right. Enter then drops it.
pub fn shift_right(tab: BrowserTab, number: Int, position: Int) {
  tab.press_in(css("#order-{number} li:nth-child({position}) button"), "enter")
  tab.press("right")
}

// Presses each button in turn for as long as the page allows, and says whether it allowed them all.
pub fn try_to_press(tab: BrowserTab, buttons: [Str]) -> Bool {
  for button in buttons {
    if not tab.is_visible(button) or tab.is_disabled(button) { return false }
    tab.click(button)
  }

  true
}

// Whether an error's toast has these words.
pub fn has_notice(tab: BrowserTab, words: Str) -> Bool {
  tab.texts(css("[data-kind=error]")).any(text => text.contains(words))
}

pub fn has_no_notice(tab: BrowserTab) -> Bool {
  tab.texts(css("#notices, [data-kind=error]")).all(text => text.is_empty())
}

pub fn dismiss_notice(tab: BrowserTab, words: Str) {
  index = tab.texts(css("[data-kind=error]")).find_where(text => text.contains(words))
    else panic("there's no such notice")
  tab.click(css("[data-kind=error]:nth-child({index + 1}) [aria-label=Dismiss]"))
}

// `screen` is what follows the study's address, such as "/orders".
pub fn Lab.open(self, person: TestClient, screen: Str = "") -> BrowserTab {
  person.open_tab("/studies/{@study}{screen}")
}
