// Restrictions as they're shown on a task's card and on an order, and the dialog that adds more.
import calls
import icons { Icon }
import text_search
import widgets/combobox { Option }
import widgets/dialog
import ../../share/letters { letter }
import ../../src/restrictions { ListedRestriction }
import ../../src/tasks { ListedTask, TaskLabel }
import ./layout { Field, FormButtons, FormDialog }
import ./task_names { TaskName }

fn sentence(restriction: ListedRestriction) -> Text {
  "{restriction.barred.name} mustn't come before {restriction.task.name}"
}

// Draws nothing unless some restrictions go round in a circle.
pub view Contradictions(all: List<ListedRestriction>) {
  live circle = all.filter(restriction => restriction.is_contradicted)

  if not @circle.is_empty() {
    <div class="contradiction alert danger" role="alert">
      <div>
        <strong>
          "No order can keep all of these, so none can be released until one is lifted."
        </strong>
        <ul>
          for restriction in @circle key (restriction.task.id, restriction.barred.id) {
            <li>"{restriction.task.owner}: {sentence(restriction)}"</li>
          }
        </ul>
      </div>
    </div>
  }
}

pub view TaskRestrictions(
  study_id: Text,
  task: ListedTask,
  all: List<ListedRestriction>,
  labels: List<TaskLabel>,
) {
  live own = all.filter(restriction => restriction.task.id == task.label.id)
  live unbarred = labels.filter(
    other => other.id != task.label.id and not @own.any(it => it.barred.id == other.id)
  )
  var is_adding = false

  <div class="restrictions">
    <h4>
      if @own.is_empty() { "Any task may come before it" } else { "Mustn't come before it" }
    </h4>
    <ul>
      for restriction in @own key restriction.barred.id {
        <RestrictionRow study_id={study_id} restriction={restriction} may_lift={task.is_mine}/>
      }
    </ul>
    if task.is_mine and not @unbarred.is_empty() {
      <button
        class="small"
        aria-label="Add a restriction to {task.label.name}"
        on.click={@is_adding = true}
      >
        <Icon name={icons.ban}/>
        "Add a restriction"
      </button>
    }
  </div>
  if @is_adding {
    <RestrictionDialog
      study_id={study_id}
      task={task.label}
      others={@unbarred}
      on.close={@is_adding = false}
    />
  }
}

view RestrictionRow(study_id: Text, restriction: ListedRestriction, may_lift: Bool) {
  live wish = "Let {restriction.barred.name} come before {restriction.task.name}"

  action lift() {
    skip if running

    detail = "A manager can then release orders that run them that way round."
    if await dialog.confirm("{@wish}?", detail: detail, accept: "Lift restriction") {
      await Server.restrictions.lift(study_id, restriction.task.id, restriction.barred.id)
    }
  }

  <li class="restriction">
    <div>
      <TaskName task={restriction.barred}/>
      if not restriction.reason.is_blank() {
        <small class="muted prose">{restriction.reason}</small>
      }
    </div>
    if may_lift {
      <button class="ghost small" aria-label={@wish} on.click={lift()}>"Lift"</button>
    }
  </li>
}

view RestrictionDialog(study_id: Text, task: TaskLabel, others: List<TaskLabel>, on.close) {
  var search = ""
  var chosen: List<Option> = []
  live options = others
    .map(other => Option { value: "{other.id}", label: "{letter(other.id)} · {other.name}" })
    .filter(option => text_search.contains(option.label, @search))

  <FormDialog title="Restrict what comes before {task.name}" on.close={on.close()}>
    // allow(unchecked-edit): it only adds, and `others` leaves out the tasks that are barred already.
    <form
      on.submit={
        // The form has only the chips, so a name that's just typed would be left out.
        if not @search.is_blank() {
          fail calls.invalid("Choose that task from the list, or remove the text.", field: "barred")
        }

        await Server.restrictions.add(study_id, task.id, form)
        on.close()
      }
    >
      <fieldset name="barred" class="bare">
        <label for="barred">"Tasks that mustn't come before it"</label>
        <combobox.MultiSelect
          id="barred"
          name="barred"
          placeholder="Choose tasks, or type a name"
          options={@options}
          chosen={@chosen}
          on.search={@search = value}
          on.change={@chosen = value}
        />
      </fieldset>
      <Field label="Reason" name="reason" placeholder="It shows the same faces"/>
      <p class="muted">
        "This covers anywhere earlier in the session, and only you can lift it. "
        "Any released order that breaks it is taken back at once."
      </p>
      <FormButtons submit="Add restriction" on.cancel={on.close()}/>
    </form>
  </FormDialog>
}

pub view BrokenRestrictions(broken: List<ListedRestriction>) {
  if not broken.is_empty() {
    <ul class="broken">
      for restriction in broken key (restriction.task.id, restriction.barred.id) {
        reason = if restriction.reason.is_blank() { "" } else { ": {restriction.reason}" }
        <li>
          <Icon name={icons.ban}/>
          <span>"{sentence(restriction)} ({restriction.task.owner}{reason})"</span>
        </li>
      }
    </ul>
  }
}
