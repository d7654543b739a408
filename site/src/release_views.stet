// The buttons that release orders wait for those orders' changes, and the page says why.
import calls { deciding_on, Seen }
import ../../src/orders { OrderId }
import ./saves

// `ids` has the orders whose changes it waits for.
pub view ReleaseButton<T: Owned + Copy + Equal>(
  ids: List<OrderId>,
  decision: deciding_on<T>,
  is_allowed: Bool = true,
  on.release: Seen<T>,
  children: view(),
  ...button,
) {
  // The press may be what took the focus from a number's field, so it's accepted and then waits.
  live is_held = saves.release_hold(ids) is some(:lifted | :changing | :lost)

  <button
    disabled={not is_allowed or @is_held}
    on.click={
      seen = decision.seen
      if await saves.wait_for_plans(ids) { await on.release(seen) }
    }
    ...
  >
    children()
  </button>
}

pub view ReleaseWait(ids: List<OrderId>) {
  <span class="release-wait muted">
    match saves.release_hold(ids) {
      none => {}
      some(:lifted) => "Drop the task to save it."
      some(:changing | :planning) => "Saving, so Release waits…"
      some(:lost) => "Not saved. See the notice."
    }
  </span>
}
