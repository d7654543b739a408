// Finds the swap of two tasks, in one order, that does most to even out the positions.
//
// Unevenness is the sum of the squares of a grid's counts. Their total is fixed, so that's least
// when they're equal.
import ../share/letters { TaskId }
import ./precedence { Restriction }
import ./swap_gains { swap_gain }
import ./tally { Tally, WeightedOrder }

// `order` is an index into the orders that were searched, and the other two are positions in it.
pub data Swap { order: Size, first: Size, second: Size }

pub fn swapped(sequence: [TaskId], first: Size, second: Size) -> List<TaskId> {
  claim result == sequence.swapped(first, second)

  var changed = sequence.list()
  changed.swap(first, second)
  changed
}

// `counted` is the tally of all of a study's orders, and `drafts` are those that may be changed. Of
// two swaps that do as much for the positions, it picks the one that does more for the carry-over.
pub fn best_swap(counted: Tally, drafts: [WeightedOrder], restrictions: [Restriction]) -> Swap? {
  claim if result is some(swap) {
    is_allowed(swap, drafts, restrictions) and gain_of(swap, counted, drafts) > 0
  }

  claim every other: Swap {
    if is_allowed(other, drafts, restrictions) {
      gain_of(other, counted, drafts) <= gain_of(result, counted, drafts)
    }
  }

  var best: Swap? = none, best_gains = (0, 0)
  for index, draft in drafts {
    invariant best_gains.0 == gain_of(best, counted, drafts)
    invariant is_best_before((index, 0, 0), best, counted, drafts, restrictions)

    var others = copy counted
    others.add(draft.sequence, -draft.sessions)
    for second in 0..draft.sequence.size {
      invariant best_gains.0 == gain_of(best, counted, drafts)

      for first in 0..second {
        // No allowed swap that has been tried gains more than `best`.
        invariant is_best_before((index, second, first), best, counted, drafts, restrictions)

        gain = position_gain(counted, draft, first, second)
        if gain <= 0 or gain < best_gains.0 { continue }

        changed = swapped(draft.sequence, first, second)
        gains = (gain, follow_gain(others, draft, changed))
        if best is not none and gains <= best_gains { continue }
        if breaks_more(draft.sequence, changed, restrictions) { continue }
        (best, best_gains) = (Swap { order: index, first, second }, gains)
      }
    }
  }

  best
}

// The swap is within a draft, which keeps every restriction that it kept before.
pub spec fn is_allowed(swap: Swap, drafts: [WeightedOrder], restrictions: [Restriction]) -> Bool {
  Swap { order, first, second } = swap
  drafts.get(order) is some(draft)
    and first < second < draft.sequence.size
    and every restriction in restrictions {
      if restriction.is_broken_by(draft.sequence.swapped(first, second)) {
        restriction.is_broken_by(draft.sequence)
      }
    }
}

pub spec fn gain_of(swap: Swap?, counted: Tally, drafts: [WeightedOrder]) -> Int {
  Swap { order, first, second } = swap else return 0
  swap_gain(
    (task, position) => counted.count_at(task, position),
    drafts[order].sequence,
    drafts[order].sessions,
    first,
    second,
  )
}

// `reached` is how far the search has got, in the order of its loops.
spec fn is_best_before(
  reached: (Int, Int, Int),
  best: Swap?,
  counted: Tally,
  drafts: [WeightedOrder],
  restrictions: [Restriction],
) -> Bool {
  (if best is some(swap) {
    is_allowed(swap, drafts, restrictions) and gain_of(swap, counted, drafts) > 0
  })
    and every other: Swap {
      if (other.order, other.second, other.first) < reached
          and is_allowed(other, drafts, restrictions) {
        gain_of(other, counted, drafts) <= gain_of(best, counted, drafts)
      }
    }
}

// How much less uneven the positions become. Each of the two tasks takes the order's sessions out
// of one cell and into another.
fn position_gain(counted: Tally, draft: WeightedOrder, first: Size, second: Size) -> Int {
  (earlier, later) = (draft.sequence[first], draft.sequence[second])
  move_gain(counted.at(earlier, first), counted.at(earlier, second), draft.sessions)
    + move_gain(counted.at(later, second), counted.at(later, first), draft.sessions)
}

fn move_gain(from: Int, to: Int, sessions: Int) -> Int {
  claim result == swap_gains.move_gain(from, to, sessions)

  2 * sessions * (from - to - sessions)
}

// The same for the carry-over, given the tally of every other order.
fn follow_gain(others: Tally, draft: WeightedOrder, changed: [TaskId]) -> Int {
  2 * draft.sessions * (others.shared_neighbors(draft.sequence) - others.shared_neighbors(changed))
}

fn breaks_more(before: [TaskId], after: [TaskId], restrictions: [Restriction]) -> Bool {
  restrictions.any(it => it.is_broken_by(after) and not it.is_broken_by(before))
}
