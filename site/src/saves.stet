// The changes that show before they're saved. In an outage the page gives up on each call in turn,
// so a later one can go through without them. Whatever makes them final has to ask here first.
//
// Each action runs until its change is saved, or else until its notice has gone.
import calls { CallError }
import widgets/toasts
import ../../share/marks { Mark }
import ../../src/outcomes { StepId }
import ../../src/session_log { Step }

pub type Progress = saved | saving | lost

// The notice stays until it's dismissed, or the action that's waiting for it starts again.
fn report(change: Str, error: CallError) {
  fate = if error.kind is :uncertain { "may not have been saved" } else { "wasn't saved" }
  _ = await toasts.show_with_button(
    "{change} {fate}. {error.message}",
    "OK",
    kind: :error,
    duration: 0s,
  )
}

pub action set_mark(id: StepId, name: Text, mark: Mark?) {
  restart if running for id

  await Server.outcomes.mark(id, mark) catch e {
    change = if mark is some(it) { "Marking {name} {it.label}" } else { "Clearing {name}'s mark" }
    await report("{change} in session {id.number}", e)
  }
}

pub fn shown_mark(id: StepId, saved: Mark?) -> Mark? {
  if Server.outcomes.mark.pending_for(id) is some(call) { call.mark } else { saved }
}

pub fn of_marks(ids: [StepId]) -> Progress {
  if ids.any(id => Server.outcomes.mark.pending_for(id) is not none) { return :saving }
  if ids.any(id => set_mark.running_for(id)) { :lost } else { :saved }
}
