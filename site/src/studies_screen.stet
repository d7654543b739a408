// The first screen lists the lab's studies.
import icons { Icon }
import router
import ../../src/account
import ../../src/studies { StudySummary }
import ./layout { Field, FormButtons, FormDialog, LongField, Shell }
import ./task_names { TaskName }

view StudiesScreen() at "/" in Shell {
  live all_studies = await Server.studies.list()
  live is_manager = await Server.account.is_manager()
  var is_creating = false

  <title>"Studies"</title>
  <header>
    <hgroup>
      <h1>"Studies"</h1>
      <p>"Each study is one testing session that several researchers share."</p>
    </hgroup>
    if @is_manager {
      <button class="primary" on.click={@is_creating = true}>
        <Icon name={icons.plus}/>
        "New study"
      </button>
    }
  </header>
  if @all_studies.is_empty() {
    <div class="empty">
      <h2>"There are no studies yet."</h2>
      <p>"A lab manager creates one, and then researchers put their tasks in it."</p>
    </div>
  }
  <ul class="cards">
    for study in @all_studies { <StudyCard study={study}/> }
  </ul>
  if @is_creating { <NewStudyDialog on.close={@is_creating = false}/> }
}

view StudyCard(study: StudySummary) {
  <li class="study card stack">
    <header>
      <h2><a href="/studies/{study.id}">{study.details.title}</a></h2>
      match study.stage {
        :planning => <span class="badge">"Planning"</span>
        :testing => <span class="badge primary">"Testing"</span>
        :finished => <span class="badge success">"Finished"</span>
      }
    </header>
    if not study.details.notes.is_blank() { <p class="muted prose">{study.details.notes}</p> }
    <ul class="study-tasks">
      for task in study.tasks { <li><TaskName task={task}/></li> }
    </ul>
    if study.needs_my_review and study.stage is not :finished {
      <p class="status warning">"Check your restrictions"</p>
    }
    <progress aria-label="Sessions run" value={study.run} max={max(1, study.planned)}></progress>
    <small class="muted">"{study.tasks.size.with_noun("task", "tasks")} · {progress(study)}"</small>
  </li>
}

fn progress(study: StudySummary) -> Text {
  if study.planned == 0 { return "no sessions planned yet" }
  "{study.run} of {study.planned.with_noun("session", "sessions")} run"
}

view NewStudyDialog(on.close) {
  <FormDialog title="Create a study" on.close={on.close()}>
    <form
      on.submit={
        id = await Server.studies.create(form)
        router.push("/studies/{id}")
      }
    >
      <Field label="Title" name="title" required autofocus/>
      <LongField label="Notes" name="notes" placeholder="Where, when and with whom it's run"/>
      <FormButtons submit="Create study" on.cancel={on.close()}/>
    </form>
  </FormDialog>
}
