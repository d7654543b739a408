// Offers a study's best swap, and makes it if a manager agrees.
import calls { Seen }
import server/backend { Staff, User }
import ./access
import ./orders { Arrangement, OrderId }
import ./plan
import ./state { State }
import ./swaps { swapped }
import ./tally { Tally, WeightedOrder }
import ./tasks { TaskLabel }

// The positions count from 0.
pub data Proposal { arrangement: Arrangement, first: Size, second: Size }

// A grid's evenness, as percentages.
pub data Effect { before: Int?, after: Int? }

pub data Suggestion {
  proposal: Proposal,
  first_task: TaskLabel,
  second_task: TaskLabel,
  positions: Effect,
  carry_over: Effect,
}

pub type Advice = swap(Suggestion) | already_even | no_drafts | nothing_helps

export query advice(_user: User, db: State, study_id: Text) -> Advice {
  _ = access.study(db, study_id)
  counted = plan.tally_of(db, study_id, :planned)
  if best_proposal(db, study_id, counted) is some(proposal) {
    return :swap(describe(db, proposal, counted))
  }

  task_count = plan.active_tasks(db, study_id).size
  if counted.position_evenness(task_count) == 100 { return :already_even }
  if db.orders.all().under(study_id).values().any(order => order.is_draft()) {
    :nothing_helps
  } else {
    :no_drafts
  }
}

fn best_proposal(db: State, study_id: Str, counted: Tally) -> Proposal? {
  drafts = db.orders.all().under(study_id).to_list().filter(row => row.1.is_draft())
  weighted =
    drafts.map(((_, order)) => WeightedOrder { sequence: order.sequence, sessions: order.planned })
  swap = try swaps.best_swap(counted, weighted, plan.active_restrictions(db, study_id))
  (key, order) = drafts[swap.order]
  Proposal {
    arrangement: orders.arrangement(OrderId { study_id, number: key.1 }, order),
    first: swap.first,
    second: swap.second,
  }
}

fn describe(db: State, proposal: Proposal, before: Tally) -> Suggestion {
  Arrangement { id, sequence } = proposal.arrangement
  sessions = access.order(db, id).planned
  var after = copy before
  after.add(sequence, -sessions)
  after.add(swapped(sequence, proposal.first, proposal.second), sessions)

  size = sequence.size
  Suggestion {
    proposal,
    first_task: tasks.label(db, id.study_id, sequence[proposal.first]),
    second_task: tasks.label(db, id.study_id, sequence[proposal.second]),
    positions: Effect {
      before: before.position_evenness(size),
      after: after.position_evenness(size),
    },
    carry_over: Effect { before: before.follow_evenness(size), after: after.follow_evenness(size) },
  }
}

// A change to any order or restriction can spoil a swap, so it's only made while it's still the
// best one.
export mutation accept(_: Staff, edit db: State, seen: Seen<Proposal>) {
  id = seen.value.arrangement.id
  var order = access.order_to_edit(db, id)
  counted = plan.tally_of(db, id.study_id, :planned)
  outdated = "The orders have changed, and that's no longer the swap to make."
  current = best_proposal(db, id.study_id, counted) else fail calls.invalid(outdated)
  seen.check_unchanged(current, message: outdated)

  order.sequence = swapped(order.sequence, current.first, current.second)
  db.orders.put((id.study_id, id.number), order)
}
