// A task's mark, on the screen and on paper, and a session's status.
import ../../share/marks { Mark, Status }
import ../../src/outcomes { StepId }
import ./saves

// A tap shows at once, and goes back by itself if it can't be saved. Clear has a button of its
// own, so that a double tap can't undo a mark.
pub view MarkButtons(id: StepId, name: Text, saved: Mark?) {
  live shown = saves.shown_mark(id, saved)

  <div class="marks" role="group" aria-label="How {name} went">
    for mark in Mark.all {
      <button
        class="mark-{mark.name}"
        aria-label="Mark {name} {mark.label}"
        aria-pressed={@shown == mark}
        on.click={saves.set_mark(id, name, mark)}
      >
        {mark.label}
      </button>
    }
    <button
      class="ghost"
      aria-label="Clear {name}'s mark"
      disabled={@shown is none}
      on.click={saves.set_mark(id, name, none)}
    >
      "Clear"
    </button>
  </div>
}

pub view MarkBadge(mark: Mark?) {
  <span
    class="mark badge"
    class.success={mark == :done}
    class.danger={mark == :failed}
    class.warning={mark == :skipped}
  >
    {mark?.label else "Unmarked"}
  </span>
}

pub view PrintedBoxes(saved: Mark?) {
  <ul class="boxes">
    for mark in Mark.all {
      <li>
        <span class="box">
          if saved == mark { "✓" }
        </span>
        {mark.label}
      </li>
    }
  </ul>
}

pub view StatusBadge(status: Status) {
  <span
    class="badge"
    class.primary={status is :open}
    class.success={status is :complete}
    class.warning={status is :incomplete}
  >
    {status.label}
  </span>
}
