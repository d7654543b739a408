// Offers a study's best swap, and makes it if a manager agrees.
part proofs/suggestions

import calls { Seen }
import server/backend { Staff, User }
import ../share/letters { TaskId, max_tasks }
import ./access
import ./orders { Arrangement, OrderId }
import ./plan
import ./precedence { Restriction }
import ./state { Order, State }
import ./study_rows
import ./swap_gains { share, sum_of_squares }
import ./swaps { Swap, swapped }
import ./tally { Tally, WeightedOrder }
import ./tasks { TaskLabel }

// The positions count from 0.
pub data Proposal { arrangement: Arrangement, first: Size, second: Size }

// A grid's evenness, as percentages.
pub data Effect { before: Int?, after: Int? }

pub data Suggestion {
  proposal: Proposal,
  first_task: TaskLabel,
  second_task: TaskLabel,
  positions: Effect,
  carry_over: Effect,
}

pub type Advice = swap(Suggestion) | already_even | no_drafts | nothing_helps

export query advice(_user: User, db: State, study_id: Text) -> Advice {
  claim succeeds == db.studies.has(study_id)
  claim if succeeds {
    if result is :swap(suggestion) {
      is_best(suggestion.proposal, db, study_id)
    } else {
      no_swap_gains_over(0, db, study_id)
    }
  }

  _ = access.study(db, study_id)
  counted = plan.tally_of(db, study_id, :planned)
  if best_proposal(db, study_id, counted) is some(proposal) {
    return :swap(describe(db, proposal, counted))
  }

  task_count = plan.active_tasks(db, study_id).size
  if counted.position_evenness(task_count) == 100 { return :already_even }
  if db.orders.all().under(study_id).values().any(order => order.is_draft()) {
    :nothing_helps
  } else {
    :no_drafts
  }
}

fn best_proposal(db: State, study_id: Str, counted: Tally) -> Proposal? {
  proved require plan.is_tally_of(counted, db, study_id, :planned)
  claim if result is some(proposal) {
    is_best(proposal, db, study_id)
  } else {
    no_swap_gains_over(0, db, study_id)
  }

  drafts = study_rows.all(db.orders, study_id).filter(row => row.1.is_draft())
  weighted =
    drafts.map(((_, order)) => WeightedOrder { sequence: order.sequence, sessions: order.planned })
  restrictions = plan.active_restrictions(db, study_id)
  best = swaps.best_swap(counted, weighted, restrictions)
  proof search_is_of_saved_rows(db, study_id, counted, drafts, weighted, restrictions)
  prove every number: Int {
    if db.orders.row((study_id, number)) is some(order) and order.is_draft() {
      any row in drafts { identical(row.1, order) }
    }
  }

  prove no_swap_gains_over(swaps.gain_of(best, counted, weighted), db, study_id)
  swap = try best
  (key, order) = drafts[swap.order]
  Proposal {
    arrangement: orders.arrangement(OrderId { study_id, number: key.1 }, order),
    first: swap.first,
    second: swap.second,
  }
}

fn describe(db: State, proposal: Proposal, before: Tally) -> Suggestion {
  claim if succeeds {
    identical(result.proposal, proposal)
      and result.first_task.id == proposal.arrangement.sequence[proposal.first]
      and result.second_task.id == proposal.arrangement.sequence[proposal.second]
  }

  Arrangement { id, sequence, is_used: _ } = proposal.arrangement
  sessions = access.order(db, id).planned
  var after = copy before
  after.add(sequence, -sessions)
  after.add(swapped(sequence, proposal.first, proposal.second), sessions)

  size = sequence.size
  Suggestion {
    proposal,
    first_task: tasks.label(db, id.study_id, sequence[proposal.first]),
    second_task: tasks.label(db, id.study_id, sequence[proposal.second]),
    positions: Effect {
      before: before.position_evenness(size),
      after: after.position_evenness(size),
    },
    carry_over: Effect { before: before.follow_evenness(size), after: after.follow_evenness(size) },
  }
}

// A change to any order or restriction can spoil a swap, so it's only made while it's still the
// best one.
export mutation accept(_: Staff, edit db: State, seen: Seen<Proposal>) {
  spec shown = seen.value
  spec study_id = shown.arrangement.id.study_id
  claim if succeeds { is_best(shown, old db, study_id) }
  claim if succeeds { unevenness(db, study_id) < unevenness(old db, study_id) }

  // Those two tasks change places, and nothing else changes.
  claim if succeeds {
    spec key = (study_id, shown.arrangement.id.number)
    identical(db, State { ..old db, orders: db.orders })
      and db.orders.differs_only_at((old db).orders, key)
      and (old db).orders.row(key) is some(was)
      and db.orders.row(key) is some(now)
      and now == Order { ..was, sequence: now.sequence }
      and now.sequence == was.sequence.swapped(shown.first, shown.second)
  }

  id = seen.value.arrangement.id
  var order = access.order_to_edit(db, id)
  counted = plan.tally_of(db, id.study_id, :planned)
  outdated = "The orders have changed, and that's no longer the swap to make."
  current = best_proposal(db, id.study_id, counted) else fail calls.invalid(outdated)
  seen.check_unchanged(current, message: outdated)

  order.sequence = swapped(order.sequence, current.first, current.second)
  db.orders.put((id.study_id, id.number), order)
  proof rearranging_changes_the_counts(old db, db, (id.study_id, id.number))
}

// What a suggestion promises, said of the saved rows: it's allowed, it makes the positions more
// even, and no allowed swap in any of the study's orders does more.
spec fn is_best(proposal: Proposal, db: State, study_id: Str) -> Bool {
  Proposal { arrangement, first, second } = proposal
  arrangement.id.study_id == study_id
    and db.orders.row((study_id, arrangement.id.number)) is some(order)
    and order.sequence == arrangement.sequence
    and may_swap(db, study_id, order, first, second)
    and fall(db, study_id, order, first, second) > 0
    and no_swap_gains_over(fall(db, study_id, order, first, second), db, study_id)
}

spec fn no_swap_gains_over(most: Int, db: State, study_id: Str) -> Bool {
  every number: Int {
    if db.orders.row((study_id, number)) is some(order) {
      every second: Size {
        every first: Size {
          if may_swap(db, study_id, order, first, second) {
            fall(db, study_id, order, first, second) <= most
          }
        }
      }
    }
  }
}

// The order is a draft, and would keep every restriction that it keeps now.
spec fn may_swap(db: State, study_id: Str, order: Order, first: Int, second: Int) -> Bool {
  not order.is_released
    and not order.is_used
    and 0 <= first < second < order.sequence.size
    and every it: Restriction {
      if plan.is_in_force(db, study_id, it)
          and it.is_broken_by(order.sequence.swapped(first, second)) {
        it.is_broken_by(order.sequence)
      }
    }
}

spec fn unevenness(db: State, study_id: Str) -> Int {
  sum_of_squares((task, position) => plan.sessions_at(db, study_id, :planned, task, position))
}

// How much the unevenness would fall, if the order's sessions were run with two positions swapped.
spec fn fall(db: State, study_id: Str, order: Order, first: Int, second: Int) -> Int {
  opaque

  if not (0 <= first < second < order.sequence.size) { return 0 }
  unevenness(db, study_id)
    - unevenness_with(db, study_id, order, order.sequence.swapped(first, second))
}

spec fn unevenness_with(db: State, study_id: Str, order: Order, changed: [TaskId]) -> Int {
  sum_of_squares((task, position) => count_with(db, study_id, order, changed, task, position))
}

spec fn count_with(
  db: State,
  study_id: Str,
  order: Order,
  changed: [TaskId],
  task: Int,
  position: Int,
) -> Int {
  plan.sessions_at(db, study_id, :planned, task, position)
    - share(order.sequence, order.planned, task, position)
    + share(changed, order.planned, task, position)
}
