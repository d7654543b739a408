// The dialogs that add a task and edit one.
import editing { Draft }
import ../../src/tasks { ListedTask, TaskDetails }
import ./layout { Field, FormButtons, FormDialog, LongField }

pub view NewTaskDialog(study_id: Text, on.close) {
  var draft = Draft<TaskDetails>.blank()

  <FormDialog title="Add your task" on.close={on.close()}>
    <form
      edits={edit @draft}
      key={study_id}
      on.submit={
        _ = await Server.tasks.add(study_id, form)
        on.close()
      }
    >
      <TaskFields details={edit @draft}/>
      <p class="muted">"It goes at the end of any orders, for the manager to place and release."</p>
      <FormButtons submit="Add task" on.cancel={on.close()}/>
    </form>
  </FormDialog>
}

pub view TaskEditor(study_id: Text, task: ListedTask, on.close) {
  var draft = Draft.of(task.details)

  <FormDialog title="Edit your task" on.close={on.close()}>
    <form
      edits={edit @draft}
      key={task.label.id}
      on.submit={
        await Server.tasks.update(study_id, task.label.id, form)
        on.close()
      }
    >
      <TaskFields details={edit @draft}/>
      <FormButtons submit="Save" on.cancel={on.close()}/>
    </form>
  </FormDialog>
}

view TaskFields(edit details: Draft<TaskDetails>) {
  <Field label="Name" value={edit @details.name} required autofocus/>
  <Field label="Minutes" inputmode="numeric" value={edit @details.minutes} required/>
  <LongField
    label="What volunteers see"
    placeholder="Name the face set, so that others can tell if it overlaps with theirs."
    value={edit @details.notes}
  />
}
