// The changes that show before they're saved. In an outage the page gives up on each call in turn,
// so a later one can go through without them. Whatever makes them final has to ask here first.
//
// Each action runs until its change is saved, or else until its notice has gone.
import calls { CallError }
import widgets/toasts
import ../../share/letters { TaskId }
import ../../share/marks { Mark }
import ../../src/orders { ListedOrder, OrderId, Planned }
import ../../src/outcomes { StepId }
import ../../src/suggestions

pub type Progress = saved | saving | lost

// The notice stays until it's dismissed, or the action that's waiting for it starts again.
fn report(change: Str, error: CallError) {
  fate = if error.kind is :uncertain { "may not have been saved" } else { "wasn't saved" }
  _ = await toasts.show_with_button(
    "{change} {fate}. {error.message}",
    "OK",
    kind: :error,
    duration: 0s,
  )
}

pub action set_mark(id: StepId, name: Text, mark: Mark?) {
  restart if running for id

  await Server.outcomes.mark(id, mark) catch e {
    change = if mark is some(it) { "Marking {name} {it.label}" } else { "Clearing {name}'s mark" }
    await report("{change} in session {id.number}", e)
  }
}

pub fn shown_mark(id: StepId, saved: Mark?) -> Mark? {
  if Server.outcomes.mark.pending_for(id) is some(call) { call.mark } else { saved }
}

pub fn of_marks(ids: [StepId]) -> Progress {
  if ids.any(id => Server.outcomes.mark.pending_for(id) is not none) { return :saving }
  if ids.any(id => set_mark.running_for(id)) { :lost } else { :saved }
}

// A lifted task shows in its new place, but that isn't sent until it's dropped.
var lifted_in: Set<OrderId> = Set()

// This runs until its caller is stopped.
pub fn hold_while_lifted(id: OrderId) {
  _ = @lifted_in.add(id)
  on_exit(() => { _ = @lifted_in.swap_remove(id) })
  await until false
}

pub action rearrange(id: OrderId, from: List<TaskId>, to: List<TaskId>) {
  restart if running for id

  await Server.orders.rearrange(id, from, to) catch e {
    await report("A move in order {id.number}", e)
  }
}

pub fn shown_sequence(order: ListedOrder) -> List<TaskId> {
  Server.orders.rearrange.pending_for(order.arrangement.id)?.to else order.arrangement.sequence
}

pub action set_planned(id: OrderId, typed: Text) {
  restart if running for id

  {
    planned =
      Planned.of(typed.to_int() else -1) else fail calls.invalid("Plan from 0 to 999 sessions.")
    await Server.orders.set_planned(id, planned)
  } catch e {
    await report("The number of sessions for order {id.number}", e)
  }
}

pub fn shown_planned(order: ListedOrder) -> Planned {
  Server.orders.set_planned.pending_for(order.arrangement.id)?.planned else order.planned
}

// A swap or a deletion doesn't show until it's saved, but it would get a release refused as stale.
fn is_changing(id: OrderId) -> Bool {
  Server.orders.rearrange.pending_for(id) is not none
    or Server.suggestions.accept.pending.any(call => call.args.seen.value.arrangement.id == id)
    or Server.orders.delete.pending.any(call => call.args.seen.value.id == id)
}

fn is_planning(id: OrderId) -> Bool { Server.orders.set_planned.pending_for(id) is not none }

// This leaves out a number of sessions that's on its way. The press on Release may be what took the
// focus from its field, so that's accepted, and then calls `wait_for_plans`.
pub fn of_orders(ids: [OrderId]) -> Progress {
  if ids.any(id => @lifted_in.has(id) or is_changing(id)) { return :saving }
  is_lost = ids.any(
    id => rearrange.running_for(id) or (set_planned.running_for(id) and not is_planning(id))
  )
  if is_lost { :lost } else { :saved }
}

// Returns false if one was lost.
pub fn wait_for_plans(ids: [OrderId]) -> Bool {
  await until not ids.any(id => is_planning(id))
  not ids.any(id => set_planned.running_for(id))
}

pub view ReleaseWait(ids: List<OrderId>) {
  <span class="release-wait muted">
    if ids.any(id => @lifted_in.has(id)) {
      "Drop the task to save it."
    } else if of_orders(ids) is :lost {
      "Not saved. See the notice."
    } else if of_orders(ids) is :saving or ids.any(id => is_planning(id)) {
      "Saving, so Release waits…"
    }
  </span>
}
