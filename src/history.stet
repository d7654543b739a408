// Who changed a study's tasks, restrictions and releases, and when. It's worked out from each
// change's rows, so that no mutation can forget to write it.
import server/backend { User }
import server/saved_state { Tx }
import ../share/letters { TaskId }
import ./access
import ./account
import ./state { Entry, Order, State, Task, TaskDetails }

pub data ListedEntry { key number: Int, by: Text, at: Moment, deeds: List<Text> }

// `next` is what to pass as `before` for the following page, if there is one.
pub data HistoryPage { entries: List<ListedEntry>, next: Text? }

const page_size = 50

// Gives the newest first.
export query list(_user: User, db: State, study_id: Text, before: Text?) -> HistoryPage {
  _ = access.study(db, study_id)
  newest_first = db.history.all().under(study_id).reversed()
  page = newest_first.page(before else "", page_size, (key, entry) => ListedEntry {
    number: key.1,
    by: account.name_of(db, entry.by),
    at: entry.at,
    deeds: entry.deeds,
  })

  HistoryPage { entries: page.items, next: page.next }
}

// Adds one entry to each study in which something of note has happened.
pub fn record(before: State, edit after: State, tx: Tx) {
  claim keeps_entries(old after, after)

  for study_id, deeds in deeds_by_study(before, after) {
    number = after.history.count_under(study_id) + 1
    after.history.insert((study_id, number), Entry { by: tx.user_id, at: tx.now, deeds })
  }
}

spec fn keeps_entries(before: State, after: State) -> Bool {
  every key: (Text, Int) {
    if before.history.row(key) is not none {
      identical(after.history.row(key), before.history.row(key))
    }
  }
}

// A cause comes before its effects, as a restriction does before the orders that it takes back.
fn deeds_by_study(before: State, after: State) -> Map<Text, List<Text>> {
  var deeds = Map<Text, List<Text>>()
  _ = after.tasks.all_changes(
    before.tasks,
    (key, was, now) => note(edit deeds, key.0, task_deed(was, now)),
  )
  _ = after.restrictions.all_changes(before.restrictions, (key, _, reason) => {
    note(edit deeds, key.0, restriction_deed(after, key, is_lifted: reason is none))
  })

  _ = after.orders.all_changes(
    before.orders,
    (key, was, now) => note(edit deeds, key.0, plan_deed(key.1, was, now)),
  )

  // One change may release or take back dozens of orders, so those share a sentence.
  var numbers = Map<(Text, Bool), List<Int>>()
  _ = after.orders.all_changes(before.orders, (key, was, now) => {
    if was is some(previous) and now is some(order) and order.is_released != previous.is_released {
      numbers.get_or_insert((key.0, order.is_released), []).push(key.1)
    }

    true
  })

  for key, orders in numbers {
    _ = note(edit deeds, key.0, release_deed(orders, is_released: key.1))
  }

  deeds
}

// This returns true so that `all_changes` goes on to the next row.
fn note(edit deeds: Map<Text, List<Text>>, study_id: Str, deed: Text?) -> Bool {
  if deed is some(words) { deeds.get_or_insert(study_id, []).push(words) }
  true
}

fn task_deed(was: Task?, now: Task?) -> Text? {
  task = try now
  name = task.details.name
  previous = was else return "Added {name}"
  if task.is_withdrawn != previous.is_withdrawn {
    return if task.is_withdrawn { "Withdrew {name}" } else { "Put back {name}" }
  }

  is_edited = task.details != TaskDetails { ..previous.details, name }
  if name != previous.details.name {
    return "Renamed {previous.details.name} as {name}{if is_edited { ", and edited it" } else { "" }}"
  }

  if is_edited { "Edited {name}" } else { none }
}

fn restriction_deed(db: State, key: (Text, TaskId, TaskId), is_lifted: Bool) -> Text? {
  task = copy (try db.tasks.get((key.0, key.1))).details.name
  barred = copy (try db.tasks.get((key.0, key.2))).details.name
  if is_lifted {
    "Let {barred} come before {task}"
  } else {
    "Barred {barred} from coming before {task}"
  }
}

// Work on a draft isn't recorded.
fn plan_deed(number: Int, was: Order?, now: Order?) -> Text? {
  (previous, order) = (try was, try now)
  if order.is_draft() or order.planned == previous.planned { return none }
  "Changed order {number}'s sessions from {previous.planned} to {order.planned}"
}

fn release_deed(numbers: [Int], is_released: Bool) -> Text {
  verb = if is_released { "Released" } else { "Took back" }
  noun = if numbers.size == 1 { "order" } else { "orders" }
  "{verb} {noun} {numbers.sorted().map(number => Text("{number}")).join(", ")}"
}

expect release_deed([3, 1, 2], is_released: false) == "Took back orders 1, 2, 3"
