// The steps from the plain values that swaps.stet searches to the saved rows.
part of suggestions

// Searching these values is the same as searching the study's saved drafts.
proof fn search_is_of_saved_rows(
  db: State,
  study_id: Str,
  counted: Tally,
  drafts: [((Text, Int), Order)],
  weighted: [WeightedOrder],
  restrictions: [Restriction],
) {
  require plan.is_tally_of(counted, db, study_id, :planned)
  require weighted.size == drafts.size
  require every index, row in drafts {
    row.1.is_draft()
      and weighted[index].sequence == row.1.sequence
      and weighted[index].sessions == row.1.planned
  }

  require every it: Restriction { restrictions.has(it) == plan.is_in_force(db, study_id, it) }
  claim every index, row in drafts {
    every second: Size {
      every first: Size {
        swap = Swap { order: index, first, second }
        swaps.is_allowed(swap, weighted, restrictions)
            == may_swap(db, study_id, row.1, first, second)
          and if first < second < row.1.sequence.size {
            fall(db, study_id, row.1, first, second) == swaps.gain_of(swap, counted, weighted)
          }
      }
    }
  } by {
    fall_is_the_gain(db, study_id, counted, row.1, first, second)
  }
}

proof fn fall_is_the_gain(
  db: State,
  study_id: Str,
  counted: Tally,
  order: Order,
  first: Int,
  second: Int,
) {
  require plan.is_tally_of(counted, db, study_id, :planned)
  require 0 <= first < second < order.sequence.size <= max_tasks
  claim fall(db, study_id, order, first, second) == swap_gains.swap_gain(
    (task, position) => counted.count_at(task, position),
    order.sequence,
    order.planned,
    first,
    second,
  )

  changed = order.sequence.swapped(first, second)
  swap_gains.gain_is_the_fall(
    (task, position) => plan.sessions_at(db, study_id, :planned, task, position),
    (task, position) => count_with(db, study_id, order, changed, task, position),
    order.sequence,
    order.planned,
    first,
    second,
  )
}

// Saving a new sequence for one order moves just that order's share of each count.
proof fn rearranging_changes_the_counts(before: State, after: State, key: (Text, Int)) {
  require after.orders.differs_only_at(before.orders, key)
  claim if before.orders.row(key) is some(was)
      and after.orders.row(key) is some(now)
      and now.planned == was.planned {
    unevenness(after, key.0) == unevenness_with(before, key.0, was, now.sequence)
  }

  (some(was), some(now)) = (before.orders.row(key), after.orders.row(key)) else return
  if now.planned != was.planned { return }
  (rows, new_rows) = (plan.saved_orders(before, key.0), plan.saved_orders(after, key.0))
  prove rows.has((key, was))
  at = rows.find_where(row => row.0 == key) else return
  prove every j in 0..rows.size {
    every i in 0..j { rows[i].0 < rows[j].0 }
  }

  prove every j in 0..new_rows.size {
    every i in 0..j { new_rows[i].0 < new_rows[j].0 }
  }

  prove identical(rows[at], (key, was))
  edited = rows.with_item_at(at, (key, now))
  prove every row in edited { new_rows.has(row) }
  prove every row in new_rows { edited.has(row) }
  same_members_sorted(new_rows, edited, (a, b) => a.0 < b.0)
  prove every task in 0..max_tasks {
    every position in 0..max_tasks {
      plan.sessions_at(after, key.0, :planned, task, position)
        == count_with(before, key.0, was, now.sequence, task, position)
    }
  }

  swap_gains.same_counts(
    (task, position) => plan.sessions_at(after, key.0, :planned, task, position),
    (task, position) => count_with(before, key.0, was, now.sequence, task, position),
  )
}
