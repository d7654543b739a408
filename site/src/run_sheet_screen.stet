// One session's tasks in their order, for the experimenter to follow on the screen or on paper.
import browser { window }
import icons { Icon }
import locale
import widgets/dialog
import ../../src/outcomes { Rest, StepId }
import ../../src/session_log { RunSheet, Step }
import ../../src/sessions
import ./correction_views { CodeCorrections, CorrectButton, CorrectCodeButton, Corrections }
import ./layout { FormDialog }
import ./mark_views { MarkBadge, MarkButtons, PrintedBoxes, StatusBadge }
import ./restriction_views { BrokenRestrictions }
import ./saves
import ./study_layout { StudyLayout }
import ./task_names { TaskName }

view RunSheetScreen(
  study_id: Text,
  number: Int,
) at "/studies/{study_id}/sessions/{number}" in StudyLayout {
  live sheet = await Server.session_log.run_sheet(study_id, number)
  live is_open = @sheet.session.status is :open

  <div class="sheet stack">
    <SheetHeading study_id={study_id} sheet={@sheet}/>
    if not @sheet.broken.is_empty() {
      <div class="alert danger" role="alert">
        <div>
          <strong>"This order breaks a restriction that was added after the session began."</strong>
          <BrokenRestrictions broken={@sheet.broken}/>
        </div>
      </div>
    }
    <ol class="steps">
      for index, step in @sheet.steps key step.task.id {
        starts = @sheet.steps[..index].sum(earlier => earlier.details.minutes)
        // allow(old-index): a session's tasks never move.
        <StepRow
          id={StepId { study_id, number, task: step.task.id }}
          position={index + 1}
          step={step}
          starts={starts}
          is_open={@is_open}
        />
      }
    </ol>
    if @is_open {
      <EndButton study_id={study_id} number={number} steps={@sheet.steps}/>
    }
    if not @sheet.corrections.is_empty() { <Corrections corrections={@sheet.corrections}/> }
    if not @sheet.code_corrections.is_empty() {
      <CodeCorrections corrections={@sheet.code_corrections}/>
    }
  </div>
}

view SheetHeading(study_id: Text, sheet: RunSheet) {
  live session = sheet.session
  live number = @session.number

  <header class="row">
    <hgroup>
      <h2 class="prose">"Session {@number}: {@session.volunteer}"</h2>
      <p>
        "Order {@session.order_number} · {@session.started_by} · {locale.date_time(@session.started_at)}"
      </p>
    </hgroup>
    <StatusBadge status={@session.status}/>
    if @session.status is not :canceled {
      <div class="row end">
        <CorrectCodeButton study_id={study_id} number={@number} saved={@session.volunteer}/>
        if sheet.may_cancel {
          <CancelButton study_id={study_id} number={@number} steps={sheet.steps}/>
        }
        if sheet.may_replace { <ReplaceButton study_id={study_id} number={@number}/> }
        <button on.click={window.print()}><Icon name={icons.printer}/>"Print"</button>
      </div>
    }
  </header>
}

fn ids_of(study_id: Str, number: Int, steps: [Step]) -> List<StepId> {
  steps.map(step => StepId { study_id, number, task: step.task.id })
}

view CancelButton(study_id: Text, number: Int, steps: List<Step>) {
  live ids = ids_of(study_id, number, steps)

  // The sheet's `may_cancel` goes by the saved marks, and this by those that are on their way.
  live is_saving_data = @ids.any(id => saves.shown_mark(id, saved: none)?.was_shown == true)

  action cancel() {
    skip if running

    if await dialog.confirm(
      "Cancel session {number}?",
      detail: "This is for a session that didn't take place. It stays in the log, but isn't counted.",
      accept: "Cancel it",
      decline: "Keep it",
      is_destructive: true,
    ) {
      await Server.sessions.cancel(study_id, number)
    }
  }

  if not @is_saving_data {
    <button class="ghost" disabled={saves.ending_hold(@ids) is not none} on.click={cancel()}>
      "Cancel session"
    </button>
  }
}

view ReplaceButton(study_id: Text, number: Int) {
  action replace_session() {
    skip if running

    if await dialog.confirm(
      "Replace session {number}?",
      detail: "Its place goes to another volunteer, and this can't be undone. Its Done tasks still count as usable data, and its volunteer can't take part again.",
      accept: "Replace it",
      decline: "Keep it",
      is_destructive: true,
    ) {
      await Server.sessions.replace(study_id, number)
    }
  }

  <button on.click={replace_session()}>"Replace session"</button>
}

// The dialog is modal, so no mark can be made between this button and its dialog's.
view EndButton(study_id: Text, number: Int, steps: List<Step>) {
  live hold = saves.ending_hold(ids_of(study_id, number, steps))
  var is_ending = false

  <div class="row">
    <span class="unsaved muted">
      match @hold {
        none => {}
        some(:marking) => "Waiting for the marks to be saved…"
        some(:lost) => "A mark wasn't saved. Mark that task again, or dismiss the notice."
      }
    </span>
    <button class="primary end" disabled={@hold is not none} on.click={@is_ending = true}>
      "End session"
    </button>
  </div>
  if @is_ending {
    <EndDialog study_id={study_id} number={number} steps={steps} on.close={@is_ending = false}/>
  }
}

view EndDialog(study_id: Text, number: Int, steps: List<Step>, on.close) {
  live unmarked = steps.filter(step => step.mark is none).map(step => copy step.task)

  action end(rest: Rest?) {
    skip if running

    await Server.outcomes.end(study_id, number, @unmarked.map(task => task.id), rest)
  }

  <FormDialog title="End session {number}?" on.close={on.close()}>
    <div class="ending stack">
      <p class="prose">
        if @unmarked.is_empty() {
          "Every task has a mark."
        } else {
          "Still unmarked: {@unmarked.map(task => Text(task.name)).join(", ")}."
        }
      </p>
      <p class="muted">
        "It can't be reopened. From then on, only a task's researcher or a manager can correct a mark."
      </p>
      if @unmarked.is_empty() {
        <button class="primary" on.click={end(none)}>"End it"</button>
      } else {
        <button on.click={end(:done)}>"End with the rest Done"</button>
        <button on.click={end(:skipped)}>"End with the rest Skipped"</button>
      }
      <button class="ghost" autofocus on.click={on.close()}>"Keep it open"</button>
    </div>
  </FormDialog>
}

view StepRow(id: StepId, position: Int, step: Step, starts: Int, is_open: Bool) {
  <li class="step">
    <span class="position">"{position}"</span>
    <div class="about">
      <h3><TaskName task={step.task}/></h3>
      <p class="muted">
        <span class="minutes">"{starts}–{starts + step.details.minutes} min"</span>
        " · {step.task.owner}"
      </p>
      if not step.details.notes.is_blank() { <p class="prose">{step.details.notes}</p> }
    </div>
    <div class="outcome" class.is-open={is_open}>
      if is_open {
        <MarkButtons id={id} name={step.task.name} saved={step.mark}/>
      } else {
        <MarkBadge mark={step.mark}/>
        if step.may_correct and step.mark is some(saved) {
          <CorrectButton id={id} name={step.task.name} saved={saved}/>
        }
      }
    </div>
    <PrintedBoxes saved={step.mark}/>
  </li>
}
