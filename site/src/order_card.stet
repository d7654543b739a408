// One running order: its tasks, its number of sessions, and what stands in its way.
import calls
import icons { Icon }
import extra/sortable
import widgets/dialog
import ../../share/letters { TaskId }
import ../../src/orders { ListedOrder, OrderId, OrderPlan }
import ../../src/tasks { TaskLabel }
import ../../src/releases
import ./release_views { ReleaseButton, ReleaseWait }
import ./restriction_views { BrokenRestrictions }
import ./saves
import ./task_names { TaskTile }

// `marked` has the tasks that the suggested swap would move in this order.
pub view OrderCard(
  order: ListedOrder,
  labels: List<TaskLabel>,
  marked: List<TaskId>,
  may_manage: Bool,
) {
  live number = order.arrangement.id.number

  <article id="order-{@number}" class="order card" class.is-blocked={not order.broken.is_empty()}>
    <header class="row">
      <h3>"Order {@number}"</h3>
      <OrderStatus order={order}/>
      if may_manage and not order.is_released { <ReleaseWait ids={[order.arrangement.id]}/> }
      <div class="row end">
        if may_manage {
          <PlannedField order={order}/>
          <OrderButtons order={order}/>
        } else {
          <span class="muted">{order.planned.with_noun("session", "sessions")}</span>
        }
      </div>
    </header>
    <Sequence
      order={order}
      labels={labels}
      marked={marked}
      may_edit={may_manage and not order.is_released and not order.arrangement.is_used}
    />
    <BrokenRestrictions broken={order.broken}/>
    <UnrunSessions order={order} may_manage={may_manage}/>
  </article>
}

view OrderStatus(order: ListedOrder) {
  if order.is_released {
    <span class="badge success">"Released"</span>
  } else if not order.broken.is_empty() {
    <span class="badge danger">"Blocked"</span>
  } else if order.arrangement.is_used {
    <span class="badge warning">"Stopped"</span>
  } else {
    <span class="badge">"Draft"</span>
  }
  if order.arrangement.is_used {
    <span class="badge"><Icon name={icons.lock}/>"Used · {order.run} run"</span>
  }
}

view PlannedField(order: ListedOrder) {
  live id = order.arrangement.id

  <label class="planned">
    <input
      type="number"
      min={order.run}
      aria-label="Sessions for order {@id.number}"
      value="{saves.shown_planned(order)}"
      on.change={saves.set_planned(@id, value)}
    />
    <span class="muted">"sessions"</span>
  </label>
}

view OrderButtons(order: ListedOrder) {
  if order.is_released {
    <button
      class="small"
      aria-label="Take back order {order.arrangement.id.number}"
      on.click={await Server.releases.take_back(order.arrangement.id)}
    >
      "Take back"
    </button>
  } else {
    <UnreleasedButtons order={order}/>
  }
}

// The decision begins with this view, so a session that began before it doesn't stop a press.
view UnreleasedButtons(order: ListedOrder) {
  live number = order.arrangement.id.number
  live decision = calls.deciding_on(order.arrangement)

  action delete() {
    skip if running

    if await dialog.confirm("Delete order {@number}?", accept: "Delete", is_destructive: true) {
      await Server.orders.delete(@decision.seen)
    }
  }

  <ReleaseButton
    class="small"
    aria-label="Release order {@number}"
    ids={[order.arrangement.id]}
    decision={@decision}
    is_allowed={order.can_be_released}
    on.release={await Server.releases.release(value)}
  >
    "Release"
  </ReleaseButton>
  if not order.arrangement.is_used {
    <button class="ghost icon small" aria-label="Delete order {@number}" on.click={delete()}>
      <Icon name={icons.trash_2}/>
    </button>
  }
}

// A used order that isn't released can't be mended, so its plan may never be met.
view UnrunSessions(order: ListedOrder, may_manage: Bool) {
  live left = order.planned - order.run

  if order.arrangement.is_used and not order.is_released and @left > 0 {
    <p class="unrun row muted">
      "The balance still counts {@left.with_noun("session", "sessions")} that can't start on it."
      if may_manage { <PlanNoMoreButton order={order}/> }
    </p>
  }
}

view PlanNoMoreButton(order: ListedOrder) {
  live decision = calls.deciding_on(OrderPlan {
    id: order.arrangement.id,
    planned: order.planned,
    run: order.run,
    is_released: order.is_released,
  })

  <button
    class="small"
    aria-label="Plan no more on order {order.arrangement.id.number}"
    on.click={await Server.orders.plan_no_more(@decision.seen)}
  >
    "Plan no more"
  </button>
}

// A move shows at once, and goes back by itself if it can't be saved.
view Sequence(order: ListedOrder, labels: List<TaskLabel>, marked: List<TaskId>, may_edit: Bool) {
  live id = order.arrangement.id
  live sequence = saves.shown_sequence(order)
  live steps = @sequence.filter_map(task => labels.first_where(label => label.id == task))

  fn save(move: sortable.Move<TaskId>) {
    var moved = copy @sequence
    move.apply(edit moved, task => task)
    saves.rearrange(@id, @sequence, moved)
  }

  if may_edit {
    <MovableTasks id={@id} steps={@steps} marked={marked} on.move={save(value)}/>
  } else {
    <ol class="sequence" aria-label="Order {@id.number}">
      for step in @steps {
        <li><TaskTile task={step} is_marked={marked.has(step.id)}/></li>
      }
    </ol>
  }
}

// This is a board of one list, since a Sortable doesn't say when a task is lifted.
view MovableTasks(
  id: OrderId,
  steps: List<TaskLabel>,
  marked: List<TaskId>,
  on.move: sortable.Move<TaskId>,
) {
  live board = sortable.board(
    [steps],
    step => step.id,
    step => step.name,
    flow: :across,
    on.move: on.move(value),
  )

  task hold_release {
    run while @board.planned is not none

    await saves.hold_while_lifted(id)
  }

  <sortable.Column class="sequence" board={@board} index={0} label="Order {id.number}">
    view row(step) { <TaskTile task={step} is_marked={marked.has(step.id)}/> }
  </sortable.Column>
}
