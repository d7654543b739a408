// The heading that a study's screens share.
import editing { Draft }
import icons { Icon }
import router
import ../../src/account
import ../../src/studies { StudySummary }
import ./layout { Field, FormButtons, FormDialog, LongField, Shell }

pub view StudyLayout(study_id: Text, children: view()) at "/studies/{study_id}" in Shell {
  live study = await Server.studies.one(study_id)
  live is_manager = await Server.account.is_manager()
  live section = router.segments().get(2) else ""
  var is_editing = false

  <title>{@study.details.title}</title>
  <header>
    <hgroup>
      <h1 class="prose">{@study.details.title}</h1>
      if not @study.details.notes.is_blank() { <p class="prose">{@study.details.notes}</p> }
    </hgroup>
    if @is_manager {
      <button class="ghost" aria-label="Edit study" on.click={@is_editing = true}>
        <Icon name={icons.pencil}/>
        <span class="wide-only">"Edit study"</span>
      </button>
    }
  </header>
  <nav class="sections" aria-label="This study">
    <a href="/studies/{study_id}" aria-current={if @section == "" { "page" }}>
      "Tasks"
    </a>
    <a href="/studies/{study_id}/orders" aria-current={if @section == "orders" { "page" }}>
      "Orders"
    </a>
    <a href="/studies/{study_id}/balance" aria-current={if @section == "balance" { "page" }}>
      "Balance"
    </a>
    if @study.is_on_team {
      <a href="/studies/{study_id}/sessions" aria-current={if @section == "sessions" { "page" }}>
        "Sessions"
      </a>
    }
  </nav>
  children()
  if @is_editing {
    <StudyEditor study={@study} on.close={@is_editing = false}/>
  }
}

view StudyEditor(study: StudySummary, on.close) {
  var draft = Draft.of(study.details)

  <FormDialog title="Edit this study" on.close={on.close()}>
    <form
      edits={edit @draft}
      key={study.id}
      on.submit={
        await Server.studies.update(study.id, form)
        on.close()
      }
    >
      <Field label="Title" value={edit @draft.title} required autofocus/>
      <LongField label="Notes" value={edit @draft.notes}/>
      <FormButtons submit="Save" on.cancel={on.close()}/>
    </form>
  </FormDialog>
}
