// The heading that a study's screens share.
import calls
import editing { Draft }
import icons { Icon }
import router
import widgets/dialog
import ../../src/account
import ../../src/studies { StudyRecord, StudySummary }
import ./layout { Field, FormButtons, FormDialog, LongField, Shell }

pub view StudyLayout(study_id: Text, children: view()) at "/studies/{study_id}" in Shell {
  live study = await Server.studies.one(study_id)
  live is_manager = await Server.account.is_manager()
  var is_editing = false

  <title>{@study.details.title}</title>
  <header>
    <hgroup>
      <h1 class="prose">{@study.details.title}</h1>
      if not @study.details.notes.is_blank() { <p class="prose">{@study.details.notes}</p> }
    </hgroup>
    if @is_manager {
      if @study.can_be_deleted { <DeleteButton study={@study}/> }
      <button class="ghost" aria-label="Edit study" on.click={@is_editing = true}>
        <Icon name={icons.pencil}/>
        <span class="wide-only">"Edit study"</span>
      </button>
    }
  </header>
  <nav class="sections" aria-label="This study">
    <SectionLink section="" href="/studies/{study_id}">"Tasks"</SectionLink>
    <SectionLink section="orders" href="/studies/{study_id}/orders">"Orders"</SectionLink>
    <SectionLink section="balance" href="/studies/{study_id}/balance">"Balance"</SectionLink>
    if @study.is_on_team {
      <SectionLink section="sessions" href="/studies/{study_id}/sessions">"Sessions"</SectionLink>
    }
    <SectionLink section="history" href="/studies/{study_id}/history">"History"</SectionLink>
  </nav>
  children()
  if @is_editing {
    <StudyEditor study={@study} on.close={@is_editing = false}/>
  }
}

// `section` is what follows the study's id in the address.
view SectionLink(section: Str, children: view(), ...a) {
  live is_current = (router.segments().get(2) else "") == section

  <a aria-current={if @is_current { "page" }} ...>
    children()
  </a>
}

view DeleteButton(study: StudySummary) {
  live decision = calls.deciding_on(StudyRecord { id: study.id, details: study.details })

  action delete() {
    skip if running

    if await dialog.confirm(
      "Delete {study.details.title}?",
      accept: "Delete",
      is_destructive: true,
    ) {
      await Server.studies.delete(@decision.seen)
      router.replace("/")
    }
  }

  <button class="ghost" aria-label="Delete study" on.click={delete()}>
    <Icon name={icons.trash_2}/>
    <span class="wide-only">"Delete study"</span>
  </button>
}

view StudyEditor(study: StudySummary, on.close) {
  var draft = Draft.of(study.details)

  <FormDialog title="Edit this study" on.close={on.close()}>
    <form
      edits={edit @draft}
      key={study.id}
      on.submit={
        await Server.studies.update(study.id, form)
        on.close()
      }
    >
      <Field label="Title" value={edit @draft.title} required autofocus/>
      <LongField label="Notes" value={edit @draft.notes}/>
      <FormButtons submit="Save" on.cancel={on.close()}/>
    </form>
  </FormDialog>
}
