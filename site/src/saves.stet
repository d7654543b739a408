// The changes that show before they're saved. In an outage the page gives up on each call in turn,
// so a later one can go through without them. Whatever makes them final has to ask here first.
//
// Each action first waits for its call, and if that fails, for its notice to go. So an action
// that's still running with no call on its way means that its change was lost or refused.
import calls { CallError }
import widgets/toasts
import ../../share/letters { TaskId }
import ../../share/marks { Mark }
import ../../src/orders { ListedOrder, OrderId, Planned }
import ../../src/outcomes { StepId }
import ../../src/suggestions

// The notice stays until it's dismissed, or the action that's waiting for it starts again.
fn report(change: Str, error: CallError) {
  fate = if error.kind is :uncertain { "may not have been saved" } else { "wasn't saved" }
  _ = await toasts.show_with_button(
    "{change} {fate}. {error.message}",
    "OK",
    kind: :error,
    duration: 0s,
  )
}

pub action set_mark(id: StepId, name: Text, mark: Mark?) {
  restart if running for id

  await Server.outcomes.mark(id, mark) catch e {
    change = if mark is some(it) { "Marking {name} {it.label}" } else { "Clearing {name}'s mark" }
    await report("{change} in session {id.number}", e)
  }
}

pub fn shown_mark(id: StepId, saved: Mark?) -> Mark? {
  if Server.outcomes.mark.pending_for(id) is some(call) { call.mark } else { saved }
}

fn is_marking(id: StepId) -> Bool { Server.outcomes.mark.pending_for(id) is not none }
fn is_mark_lost(id: StepId) -> Bool { set_mark.running_for(id) and not is_marking(id) }

pub type EndingHold = marking | lost

// Says why the session with these tasks can't be ended or canceled yet, or returns none if it can.
pub fn ending_hold(ids: [StepId]) -> EndingHold? {
  if ids.any(id => is_marking(id)) { return :marking }
  if ids.any(id => is_mark_lost(id)) { :lost } else { none }
}

// A lifted task shows in its new place, but that isn't sent until it's dropped.
var lifted_in: Set<OrderId> = Set()

// This runs until its caller is stopped.
pub fn hold_while_lifted(id: OrderId) {
  _ = @lifted_in.add(id)
  on_exit(() => { _ = @lifted_in.swap_remove(id) })
  await until false
}

pub action rearrange(id: OrderId, from: List<TaskId>, to: List<TaskId>) {
  restart if running for id

  await Server.orders.rearrange(id, from, to) catch e {
    await report("A move in order {id.number}", e)
  }
}

pub fn shown_sequence(order: ListedOrder) -> List<TaskId> {
  Server.orders.rearrange.pending_for(order.arrangement.id)?.to else order.arrangement.sequence
}

fn is_moving(id: OrderId) -> Bool { Server.orders.rearrange.pending_for(id) is not none }
fn is_move_lost(id: OrderId) -> Bool { rearrange.running_for(id) and not is_moving(id) }

pub action set_planned(id: OrderId, typed: Text) {
  restart if running for id

  {
    planned =
      Planned.of(typed.to_int() else -1) else fail calls.invalid("Plan from 0 to 999 sessions.")
    await Server.orders.set_planned(id, planned)
  } catch e {
    await report("The number of sessions for order {id.number}", e)
  }
}

pub fn shown_planned(order: ListedOrder) -> Planned {
  Server.orders.set_planned.pending_for(order.arrangement.id)?.planned else order.planned
}

fn is_planning(id: OrderId) -> Bool { Server.orders.set_planned.pending_for(id) is not none }
fn is_plan_lost(id: OrderId) -> Bool { set_planned.running_for(id) and not is_planning(id) }

// Returns false if one was lost.
pub fn wait_for_plans(ids: [OrderId]) -> Bool {
  await until not ids.any(id => is_planning(id))
  not ids.any(id => is_plan_lost(id))
}

// A swap or a deletion doesn't show until it's saved, but it would get a release refused as stale.
fn is_changing(id: OrderId) -> Bool {
  is_moving(id)
    or Server.suggestions.accept.pending.any(call => call.args.seen.value.arrangement.id == id)
    or Server.orders.delete.pending.any(call => call.args.seen.value.id == id)
}

pub type ReleaseHold = lifted | changing | lost | planning

// Gives the first reason why these orders can't be released yet, or returns none if they can.
pub fn release_hold(ids: [OrderId]) -> ReleaseHold? {
  if ids.any(id => @lifted_in.has(id)) { return :lifted }
  if ids.any(id => is_changing(id)) { return :changing }
  if ids.any(id => is_move_lost(id) or is_plan_lost(id)) { return :lost }
  if ids.any(id => is_planning(id)) { :planning } else { none }
}
