// A study's tasks, with a card for each that has its restrictions.
import icons { Icon }
import widgets/dialog
import widgets/menus
import ../../src/tasks { ListedTask }
import ../../src/restrictions
import ../../src/reviews
import ../../src/studies
import ./restriction_views { Contradictions, TaskRestrictions }
import ./review_views { ReviewStatus }
import ./study_layout { StudyLayout }
import ./task_forms { NewTaskDialog, TaskEditor }
import ./task_names { Letter, TaskName }

view TasksScreen(study_id: Text) at "/studies/{study_id}" in StudyLayout {
  live all_tasks = await Server.tasks.list(study_id)
  live study = await Server.studies.one(study_id)
  live all_restrictions = await Server.restrictions.list(study_id)
  live due = await Server.reviews.due(study_id)
  live active = @all_tasks.filter(task => not task.is_withdrawn)
  live withdrawn = @all_tasks.filter(task => task.is_withdrawn)
  live minutes = @active.sum(task => task.details.minutes)
  var is_adding = false

  <div class="row toolbar">
    <h2>
      "{@active.size.with_noun("task", "tasks")}, {@minutes.with_noun("minute", "minutes")} in all"
    </h2>
    if @study.stage is :planning {
      <button class="primary end" on.click={@is_adding = true}>
        <Icon name={icons.plus}/>
        "Add my task"
      </button>
    } else {
      <p class="muted end">
        <Icon name={icons.lock}/>" Testing has begun, so tasks can't join or leave."
      </p>
    }
  </div>
  <Contradictions all={@all_restrictions}/>
  if @active.is_empty() {
    <p class="empty">
      "Each researcher adds their own tasks, and says what mustn't come before them."
    </p>
  }
  <ul class="cards">
    for task in @active key task.label.id {
      <TaskCard study_id={study_id} task={task}>
        <TaskRestrictions
          study_id={study_id}
          task={task}
          all={@all_restrictions}
          labels={@study.tasks}
        />
        if @active.size > 1 {
          <ReviewStatus study_id={study_id} task={task.label} due={@due}/>
        }
      </TaskCard>
    }
  </ul>
  if not @withdrawn.is_empty() {
    <h2>"Withdrawn"</h2>
    <ul class="list">
      for task in @withdrawn key task.label.id { <WithdrawnRow study_id={study_id} task={task}/> }
    </ul>
  }
  if @is_adding {
    <NewTaskDialog study_id={study_id} on.close={@is_adding = false}/>
  }
}

view TaskCard(study_id: Text, task: ListedTask, children: view()) {
  <li class="task card stack">
    <header>
      <Letter id={task.label.id}/>
      <div>
        <h3 class="prose">{task.label.name}</h3>
        <p class="byline muted">"{task.label.owner} · {task.details.minutes} min"</p>
      </div>
      if task.is_mine { <span class="badge primary">"Yours"</span> }
      if task.is_mine or task.may_withdraw { <TaskMenu study_id={study_id} task={task}/> }
    </header>
    if not task.details.notes.is_blank() { <p class="prose">{task.details.notes}</p> }
    children()
  </li>
}

view TaskMenu(study_id: Text, task: ListedTask) {
  var is_editing = false

  action withdraw() {
    skip if running

    if await dialog.confirm(
      "Withdraw {task.label.name}?",
      detail: "It leaves every order, and released ones go back to draft. Only {task.label.owner} can put it back.",
      accept: "Withdraw task",
      is_destructive: true,
    ) {
      await Server.tasks.set_withdrawn(study_id, task.label.id, true)
    }
  }

  <menus.Menu class="ghost icon small" aria-label="More for {task.label.name}">
    view label() { <Icon name={icons.ellipsis}/> }
    if task.is_mine {
      <menus.MenuItem on.click={@is_editing = true}>"Edit"</menus.MenuItem>
    }
    if task.may_withdraw {
      <menus.MenuItem on.click={withdraw()}>"Withdraw"</menus.MenuItem>
    }
  </menus.Menu>
  if @is_editing {
    <TaskEditor study_id={study_id} task={task} on.close={@is_editing = false}/>
  }
}

view WithdrawnRow(study_id: Text, task: ListedTask) {
  <li>
    <div><TaskName task={task.label}/><small>{task.label.owner}</small></div>
    if task.may_put_back {
      <button
        aria-label="Put back {task.label.name}"
        on.click={await Server.tasks.set_withdrawn(study_id, task.label.id, false)}
      >
        "Put back"
      </button>
    }
  </li>
}
