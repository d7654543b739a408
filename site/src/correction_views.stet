// Correcting a session's code, or a mark once the session has ended, and the corrections so far.
import calls
import locale
import ../../share/marks { Mark }
import ../../src/outcomes { StepId }
import ../../src/session_log { ListedCodeCorrection, ListedCorrection }
import ../../src/sessions
import ./layout { Field, FormButtons, FormDialog }
import ./task_names { TaskName }

pub view CorrectButton(id: StepId, name: Text, saved: Mark) {
  var is_correcting = false

  <button class="small" aria-label="Correct {name}'s mark" on.click={@is_correcting = true}>
    "Correct"
  </button>
  if @is_correcting {
    <CorrectionDialog id={id} name={name} saved={saved} on.close={@is_correcting = false}/>
  }
}

view CorrectionDialog(id: StepId, name: Text, saved: Mark, on.close) {
  live decision = calls.deciding_on(saved)

  <FormDialog title="Correct {name} in session {id.number}" on.close={on.close()}>
    <form
      data-never-store=""
      on.submit={
        await Server.outcomes.correct(id, @decision.seen, form)
        on.close()
      }
    >
      <fieldset>
        <legend>"It's marked {saved.label}. Change it to"</legend>
        for mark in Mark.all if mark != saved {
          <label><input type="radio" name="mark" value={mark.name} required/> {mark.label}</label>
        }
      </fieldset>
      <Field label="Reason" name="reason" autocomplete="off" required/>
      <p class="muted">
        "The study's team will see this on the run sheet, where it stays for good."
      </p>
      <FormButtons submit="Save correction" on.cancel={on.close()}/>
    </form>
  </FormDialog>
}

pub view Corrections(corrections: List<ListedCorrection>) {
  <section class="corrections">
    <h3>"Corrections"</h3>
    <ol class="list">
      for correction in corrections {
        <li>
          <div>
            <p>
              <TaskName task={correction.task}/>
              <span class="change">": {correction.was.label} → {correction.now.label}"</span>
            </p>
            <p class="reason prose">{correction.reason}</p>
            <small>"{correction.by} · {locale.date_time(correction.at)}"</small>
          </div>
        </li>
      }
    </ol>
  </section>
}

pub view CorrectCodeButton(study_id: Text, number: Int, saved: Text) {
  var is_correcting = false

  <button class="ghost" on.click={@is_correcting = true}>"Correct code"</button>
  if @is_correcting {
    <CodeDialog
      study_id={study_id}
      number={number}
      saved={saved}
      on.close={@is_correcting = false}
    />
  }
}

view CodeDialog(study_id: Text, number: Int, saved: Text, on.close) {
  live decision = calls.deciding_on(saved)

  <FormDialog title="Correct the code in session {number}" on.close={on.close()}>
    <form
      data-never-store=""
      on.submit={
        await Server.sessions.correct_code(study_id, number, @decision.seen, form)
        on.close()
      }
    >
      <p class="prose">"It's saved as {saved}."</p>
      <Field label="New code" name="volunteer" autocomplete="off" required autofocus/>
      <p class="muted">
        "The study's team will see both codes on the run sheet, where they stay for good."
      </p>
      <FormButtons submit="Save correction" on.cancel={on.close()}/>
    </form>
  </FormDialog>
}

pub view CodeCorrections(corrections: List<ListedCodeCorrection>) {
  <section class="corrections">
    <h3>"Corrections of the code"</h3>
    <ol class="list">
      for correction in corrections {
        <li>
          <div>
            <p class="change prose">"{correction.was} → {correction.now}"</p>
            <small>"{correction.by} · {locale.date_time(correction.at)}"</small>
          </div>
        </li>
      }
    </ol>
  </section>
}
