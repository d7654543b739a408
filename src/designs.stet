// Builds new orders that keep the restrictions, and even out the counts of those there already.
//
// It begins from a Williams square, which is perfect if nothing is restricted, and then improves
// one order at a time. That's a search with a fixed effort, so a better set may exist.
import random
import ../share/letters { TaskId }
import ./precedence { Precedence }
import ./tally { Tally }

// A Williams square of an odd number of tasks needs each of its rows in both directions.
pub fn balanced_count(task_count: Int) -> Int {
  if task_count % 2 == 0 { task_count } else { 2 * task_count }
}

// Returns `count` sequences, each of which is to be used for `sessions`.
pub fn build(
  tasks: [TaskId],
  limits: Precedence,
  existing: Tally,
  count: Size,
  sessions: Int,
) -> List<List<TaskId>> {
  proved require tasks.all_distinct(task => task)
  claim result.size == count and every built in result { has_each_once(built, tasks) }

  var sequences = List.filled_by(count, row => mended(williams_row(tasks, row), limits))
  var counted = copy existing, rng = random.new(1)

  // Orders that have no sessions yet still have to be balanced against each other.
  weight = max(1, sessions)
  for sequence in sequences { counted.add(sequence, weight) }

  for _ in 0..rounds(tasks.size, count) {
    invariant sequences.size == count and every built in sequences { has_each_once(built, tasks) }

    for edit sequence in sequences {
      invariant sequences.size == count and every built in sequences { has_each_once(built, tasks) }

      counted.add(sequence, -weight)
      sequence = improved(sequence, counted, limits, edit rng)
      counted.add(sequence, weight)
    }
  }

  sequences
}

pub spec fn has_each_once(sequence: [TaskId], tasks: [TaskId]) -> Bool {
  sequence.all_distinct(task => task)
    and every task: TaskId { sequence.has(task) == tasks.has(task) }
}

// A round takes about count × tasks⁴ steps, so the largest studies get fewer.
fn rounds(task_count: Int, count: Int) -> Int {
  (20_000_000 / max(1, count * task_count.pow(4))).clamp(1, 200)
}

// The square is relabeled so that its first row has the tasks as they're given.
fn williams_row(tasks: [TaskId], row: Size) -> List<TaskId> {
  claim if tasks.all_distinct(task => task) { has_each_once(result, tasks) }

  size = tasks.size
  zigzag = List.filled_by(size, i => if i % 2 == 1 { (i + 1) / 2 } else { (size - i / 2) % size })
  sequence =
    zigzag.map(step => tasks[zigzag.find((step + row) % size) else panic("it has every step")])

  // No task is picked twice, and there are as many picks as tasks.
  prove if tasks.all_distinct(task => task) { has_each_once(sequence, tasks) } by {
    pigeonhole(sequence, task => task, tasks)
  }

  if row / size % 2 == 1 { sequence.reversed() } else { sequence }
}

// Holds each task back until all those that have to precede it have been placed.
fn mended(sequence: [TaskId], limits: Precedence) -> List<TaskId> {
  claim is_permutation(result, sequence)

  var waiting = sequence.list(), placed = List<TaskId>()
  while not waiting.is_empty() {
    invariant is_permutation(placed + waiting, sequence)

    next = waiting.find_where(task => not waiting.any(other => limits.must_precede(other, task)))
      else panic("the limits have no circle")
    placed.push(waiting.remove(next))
  }

  placed
}

// Climbs from the sequence and from a shuffle of it. A tie goes to the shuffle, which lets the
// search drift out of a dead end, unless the sequence repeats nothing.
fn improved(
  sequence: [TaskId],
  others: Tally,
  limits: Precedence,
  edit rng: random.Rng,
) -> List<TaskId> {
  claim is_permutation(result, sequence)

  kept = climbed(sequence.list(), others, limits)
  var shuffled = sequence.list()
  rng.shuffle(edit shuffled)
  fresh = climbed(mended(shuffled, limits), others, limits)
  if overlap(kept, others) > 0 and overlap(fresh, others) <= overlap(kept, others) {
    fresh
  } else {
    kept
  }
}

// Makes allowed swaps for as long as one helps.
fn climbed(take sequence: List<TaskId>, others: Tally, limits: Precedence) -> List<TaskId> {
  claim is_permutation(result, old sequence)

  var least = overlap(sequence, others)
  loop {
    at_start = copy least
    for second in 0..sequence.size {
      for first in 0..second {
        if not can_swap(sequence, first, second, limits) { continue }
        sequence.swap(first, second)
        tried = overlap(sequence, others)
        if tried < least { least = tried } else { sequence.swap(first, second) }
      }
    }

    if least == at_start { return sequence }
  }
}

// The less that a sequence repeats the other orders, the more even the counts are with it. The
// positions matter more than the carry-over.
fn overlap(sequence: [TaskId], others: Tally) -> Int {
  2 * others.shared_positions(sequence) + others.shared_neighbors(sequence)
}

// Neither task may pass one that it's tied to.
fn can_swap(sequence: [TaskId], first: Int, second: Int, limits: Precedence) -> Bool {
  not sequence[first..second + 1].any(between => {
    limits.must_precede(sequence[first], between) or limits.must_precede(between, sequence[second])
  })
}
