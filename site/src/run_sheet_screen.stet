// One session's tasks in their order, for the experimenter to follow on the screen or on paper.
import browser { window }
import icons { Icon }
import locale
import widgets/dialog
import ../../src/outcomes { StepId }
import ../../src/session_log { Step }
import ../../src/sessions
import ./mark_views { MarkBadge, MarkButtons, PrintedBoxes }
import ./restriction_views { BrokenRestrictions }
import ./study_layout { StudyLayout }
import ./task_names { TaskName }

view RunSheetScreen(
  study_id: Text,
  number: Int,
) at "/studies/{study_id}/sessions/{number}" in StudyLayout {
  live sheet = await Server.session_log.run_sheet(study_id, number)
  live session = @sheet.session

  action cancel() {
    skip if running

    if await dialog.confirm(
      "Cancel session {number}?",
      detail: "This is for a session that didn't take place. It stays in the log, but isn't counted.",
      accept: "Cancel it",
      decline: "Keep it",
      is_destructive: true,
    ) {
      await Server.sessions.cancel(study_id, number)
    }
  }

  <div class="sheet stack">
    <header class="row">
      <hgroup>
        <h2>"Session {number}: {@session.volunteer}"</h2>
        <p>
          "Order {@session.order_number} · {@session.started_by} · {locale.date_time(@session.started_at)}"
        </p>
      </hgroup>
      if @session.is_canceled {
        <span class="badge warning end">"Canceled"</span>
      } else {
        <button class="ghost end" on.click={cancel()}>"Cancel session"</button>
        <button on.click={window.print()}><Icon name={icons.printer}/>"Print"</button>
      }
    </header>
    if not @sheet.broken.is_empty() {
      <div class="alert danger" role="alert">
        <div>
          <strong>"This order breaks a restriction that was added after the session began."</strong>
          <BrokenRestrictions broken={@sheet.broken}/>
        </div>
      </div>
    }
    <ol class="steps">
      for index, step in @sheet.steps key step.task.id {
        starts = @sheet.steps[..index].sum(earlier => earlier.details.minutes)
        <StepRow
          id={StepId { study_id, number, task: step.task.id }}
          position={index + 1}
          step={step}
          starts={starts}
          is_open={not @session.is_canceled}
        />
      }
    </ol>
  </div>
}

view StepRow(id: StepId, position: Int, step: Step, starts: Int, is_open: Bool) {
  <li class="step">
    <span class="position">"{position}"</span>
    <div class="about">
      <h3><TaskName task={step.task}/></h3>
      <p class="muted">
        <span class="minutes">"{starts}–{starts + step.details.minutes} min"</span>
        " · {step.task.owner}"
      </p>
      if not step.details.notes.is_blank() { <p class="prose">{step.details.notes}</p> }
    </div>
    <div class="outcome" class.is-open={is_open}>
      if is_open {
        <MarkButtons id={id} name={step.task.name} saved={step.mark}/>
      } else {
        <MarkBadge mark={step.mark}/>
      }
    </div>
    <PrintedBoxes saved={step.mark}/>
  </li>
}
