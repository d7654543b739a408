// Plays drawn steps on the server and on a plain model, and compares all that they then show.
import calls { CallError }
import server/scenarios { TestClient }
import ../share/letters { letter, TaskId }
import ../share/marks { Mark }
import ./balance
import ./lab { Lab, lab_with_tasks }
import ./main { play }
import ./outcomes
import ./people { invited }
import ./sessions
import ./usable { follows_in, positions_in }

type Deed = start | mark | clear | end | correct | correct_code | replace | cancel

// Mori is the manager, and Dai has no task.
type Person = mori | aoi | ben | cho | dai

data Move { deed: Deed, person: Person, session: u8, pick: u8, mark: Mark }

// B is withdrawn, which leaves a gap in the letters.
const in_study: List<TaskId> = [0, 2, 3, 4]
const owners: List<Person> = [:aoi, :ben, :aoi, :ben, :cho]
const sequences: List<List<TaskId>> = [[0, 2, 3, 4], [4, 3, 0, 2]]
const places_per_order = 2

data Record {
  code: Text,
  order: Int,
  marks: Map<TaskId, Mark> = Map(),
  corrections: List<Text> = [],
  code_corrections: List<Text> = [],
  has_ended: Bool = false,
  was_replaced: Bool = false,
  was_canceled: Bool = false,
}

fn Record.status(self) -> Text {
  if @was_canceled { return "Canceled" }
  if @was_replaced { return "Replaced" }
  if not @has_ended { return "Open" }
  if in_study.all(task => @marks.get(task) == :done) { "Complete" } else { "Incomplete" }
}

// Returns a task's actual position, and the task that it actually followed.
fn Record.actual(self, task: TaskId) -> (Int, TaskId?)? {
  if not @has_ended or @marks.get(task) == :skipped { return none }
  var position = 1, previous: TaskId? = none
  for earlier in sequences[@order] {
    if earlier == task { break }
    if @marks.get(earlier) != :skipped { (position, previous) = (position + 1, some(earlier)) }
  }

  (position, previous)
}

// Returns whether the move is allowed.
fn Record.apply(edit self, move: Move, task: TaskId) -> Bool {
  if move.person is :dai { return false }
  if @was_canceled { return move.deed is :cancel }
  match move.deed {
    :mark if not @has_ended => @marks[task] = move.mark
    :clear if not @has_ended => _ = @marks.swap_remove(task)
    :end if not @has_ended => {
      if in_study.any(it => not @marks.has(it) and not listed_by(move).has(it)) { return false }
      for other in in_study { _ = @marks.get_or_insert(other, rest_of(move).mark) }
      @has_ended = true
    }
    :correct if @has_ended and (move.person is :mori or move.person == owners[task]) => {
      was = @marks.get(task) else panic("it has ended")
      if was == move.mark { return false }
      @corrections.push("{letter(task)} {was.name} {move.mark.name} {move.person.name}")
      @marks[task] = move.mark
    }
    :replace if move.person is :mori and @status() == "Incomplete" => @was_replaced = true
    :cancel if @marks.all((_, mark) => mark is :skipped) => @was_canceled = true
    else => return false
  }

  true
}

// Half of the endings come from a dialog that left out a task, which may or may not have a mark.
fn listed_by(move: Move) -> List<TaskId> {
  in_study.filter(task => move.pick % 8 < 4 or task != in_study[move.pick % 4])
}

fn rest_of(move: Move) -> outcomes.Rest {
  if move.mark is :done { :done } else { :skipped }
}

data Model { lab: Lab, people: List<TestClient>, records: List<Record> = [] }

fn Model.runs(self) -> List<Int> {
  List.filled_by(sequences.size, order => {
    @records.count(it => it.order == order and not it.was_replaced and not it.was_canceled)
  })
}

// Any failure but a refusal fails the test.
fn goes_through(call: fn() fails CallError) -> Bool {
  call() catch e {
    expect e.kind is :invalid | :forbidden
    return false
  }

  true
}

// There are few codes to pick from, in either case, so that they often clash.
fn code_of(move: Move) -> Text {
  "{if move.pick % 16 < 8 { "P" } else { "p" }}{move.pick % 8}"
}

// Counts the sessions that have this code, in either case.
fn Model.holders(self, code: Str) -> Int {
  @records.count(it => it.code.equals_no_case_ascii(code) and not it.was_canceled)
}

fn Model.start(edit self, move: Move) {
  (code, runs) = (code_of(move), @runs())
  order = if runs[1] < runs[0] { 1 } else { 0 }
  is_allowed = move.person is not :dai and runs[order] < places_per_order and @holders(code) == 0
  expect is_allowed == goes_through(() => {
    _ = @people[Int(move.person)].send(Server.sessions.start(@lab.study, code))
  })

  if is_allowed { @records.push(Record { code, order }) }
}

fn Model.correct_code(edit self, move: Move, number: Int) {
  (was, code) = (copy @records[number - 1].code, code_of(move))
  is_allowed = move.person is not :dai
    and not @records[number - 1].was_canceled
    and code != was
    and (code.equals_no_case_ascii(was) or @holders(code) == 0)
  expect is_allowed
    == goes_through(() => @lab.correct_code(@people[Int(move.person)], number, code))
  if not is_allowed { return }

  @records[number - 1].code_corrections.push("{was} {code} {move.person.name}")
  @records[number - 1].code = code
}

fn Model.play(edit self, move: Move) {
  if move.deed is :start or @records.is_empty() { return @start(move) }
  (number, task) = (Int(move.session) % @records.size + 1, in_study[move.pick % 4])
  if move.deed is :correct_code { return @correct_code(move, number) }
  person = copy @people[Int(move.person)]
  is_allowed = @records[number - 1].apply(move, task)
  expect is_allowed == goes_through(() => match move.deed {
    :mark => @lab.mark(person, number, task, move.mark)
    :clear => @lab.mark(person, number, task, none)
    :end => person.send(Server.outcomes.end(@lab.study, number, listed_by(move), rest_of(move)))
    :correct => @lab.correct(person, number, task, move.mark)
    :replace => person.send(Server.sessions.replace(@lab.study, number))
    :cancel => person.send(Server.sessions.cancel(@lab.study, number))
    :start | :correct_code => panic("it was handled above")
  })
}

// Counts the sessions in which each task was Done, and `is_in_column` holds of what it met.
fn Model.grid(self, is_in_column: fn((Int, TaskId?), Int) -> Bool) -> Text {
  rows = in_study.map(task => List.filled_by(in_study.size, column => {
    sessions = @records.count(it => {
      it.marks.get(task) == :done and it.actual(task) is some(met) and is_in_column(met, column)
    })

    Text("{sessions}")
  }))

  rows.map(row => row.join(" ")).join(" | ")
}

fn Record.rows(self) -> List<Text> {
  if @was_canceled { return [] }
  sequences[@order].map(task => {
    actual = match @actual(task) {
      some((position, previous)) => Text("{position},{previous.map(it => letter(it)) else ""}")
      none => Text(",")
    }

    replaced = if @was_replaced { "yes" } else { "no" }
    Text("{@code},{letter(task)},{@marks.get(task)?.name else ""},{actual},{replaced}")
  })
}

fn Model.expect_same(self) {
  expect @lab.statuses() == @records.map(it => it.status()).join(" ")
  expect @lab.orders().map(order => order.run) == @runs()
  for index, record in @records {
    sheet = @lab.sheet(@lab.ben, index + 1)
    expect sheet.steps.all(step => step.mark == record.marks.get(step.task.id))
    expect sheet.session.volunteer == record.code
    expect record.code_corrections
      == sheet.code_corrections.map(it => Text("{it.was} {it.now} {it.by}"))
    expect sheet.may_cancel
      == (not record.was_canceled and record.marks.all((_, mark) => mark is :skipped))
    expect record.corrections == sheet.corrections.map(it => {
      Text("{letter(it.task.id)} {it.was.name} {it.now.name} {it.by}")
    })
  }

  counts = @lab.ben.send(Server.balance.counts(@lab.study, :usable))
  expect positions_in(counts) == @grid((met, column) => met.0 == column + 1)
  expect follows_in(counts) == @grid((met, column) => met.1 == in_study[column])

  expect @records.flat_map(it => it.rows())
    == @lab.download_rows("volunteer,letter,outcome,actual_position,actual_follows,replaced")
}

test "the server agrees with a plain model of how sessions go" (rounds: [[Move; 30]; 5])
    with scenarios {
  set_time_limit(120s)
  play(() => {
    (lab, (cho, _), (dai, _)) = (lab_with_tasks(), invited("cho"), invited("dai"))
    _ = lab.add_task(cho, "Age")
    lab.withdraw(1)
    lab.release_all(sequences.map(it => lab.add_order(it, planned: places_per_order)))
    var model = Model { lab, people: [copy lab.mori, copy lab.aoi, copy lab.ben, cho, dai] }
    for moves in rounds {
      for move in moves { model.play(move) }
      model.expect_same()
    }

    scenarios.kill()
    scenarios.start([])
    model.expect_same()
  })
}
