// A study's running orders. Managers build them here, and everyone else can watch.
import calls
import icons { Icon }
import ../../share/letters { TaskId }
import ../../src/balance
import ../../src/orders { Board, ListedOrder, Planned }
import ../../src/releases
import ../../src/restrictions
import ../../src/reviews
import ../../src/suggestions { Advice }
import ./balance_panel { BalancePanel }
import ./layout { Field, FormButtons, FormDialog }
import ./order_card { OrderCard }
import ./release_views { ReleaseButton, ReleaseWait }
import ./restriction_views { Contradictions }
import ./review_views { ReleasesWaiting, WaitingForReviews }
import ./study_layout { StudyLayout }

view OrdersScreen(study_id: Text) at "/studies/{study_id}/orders" in StudyLayout {
  live board = await Server.orders.board(study_id)
  live all_restrictions = await Server.restrictions.list(study_id)
  live due = await Server.reviews.due(study_id)
  live counts = await Server.balance.counts(study_id, :planned)
  live advice = await Server.suggestions.advice(study_id)
  live planned = @board.orders.sum(order => order.planned)

  <div class="row toolbar">
    <h2>
      "{@board.orders.size.with_noun("order", "orders")} for {@planned.with_noun("session", "sessions")}"
    </h2>
    if @board.may_manage {
      <ReleaseWait ids={@board.orders.map(order => copy order.arrangement.id)}/>
      <div class="row end">
        <AddButtons study_id={study_id} board={@board}/>
        <ReleaseReadyButton all={@board.orders}/>
      </div>
    }
  </div>
  <Contradictions all={@all_restrictions}/>
  <ReleasesWaiting study_id={study_id} awaited={@board.awaited}/>
  <WaitingForReviews due={@due}/>
  if @board.orders.is_empty() {
    <p class="empty">"Once the tasks are in, the lab manager arranges them in several orders."</p>
  } else if @board.tasks.size < 2 {
    <div class="alert danger" role="alert">
      "These orders can't be released, since they have fewer than two tasks."
    </div>
  }
  <div class="workbench" class.is-large={@board.tasks.size > 8}>
    <div class="orders stack">
      for order in @board.orders key order.arrangement.id.number {
        <OrderCard
          order={order}
          labels={@board.tasks}
          marked={swapped_in(order, @advice)}
          may_manage={@board.may_manage}
        />
      }
    </div>
    if @planned > 0 {
      <BalancePanel counts={@counts} advice={@advice} may_manage={@board.may_manage}/>
    }
  </div>
}

fn swapped_in(order: ListedOrder, advice: Advice) -> List<TaskId> {
  :swap(suggestion) = advice else return []
  if suggestion.proposal.arrangement != order.arrangement { return [] }
  [suggestion.first_task.id, suggestion.second_task.id]
}

view AddButtons(study_id: Text, board: Board) {
  live planned: Planned = board.orders.last()?.planned else 1
  var is_building = false

  <button on.click={await Server.orders.add(study_id, 1, @planned)}>
    <Icon name={icons.plus}/>
    "Add an order"
  </button>
  <button class.primary={board.orders.is_empty()} on.click={@is_building = true}>
    <Icon name={icons.grid_3x3}/>
    "Build a set"
  </button>
  if @is_building {
    <SetDialog study_id={study_id} board={board} on.close={@is_building = false}/>
  }
}

view SetDialog(study_id: Text, board: Board, on.close) {
  <FormDialog title="Build a set of orders" on.close={on.close()}>
    // allow(unchecked-edit): it only adds, and its fields start from suggestions.
    <form
      on.submit={
        await Server.orders.add(study_id, form)
        on.close()
      }
    >
      <p class="muted">
        "The new drafts keep the restrictions, and even out any orders that you already have. "
        "A balanced square of {board.tasks.size.with_noun("task", "tasks")} takes {board.balanced_count} orders."
      </p>
      <Field
        label="Orders to add"
        name="count"
        inputmode="numeric"
        value="{board.balanced_count}"
        required
      />
      <Field label="Sessions for each" name="planned" inputmode="numeric" value="4" required/>
      <FormButtons submit="Build orders" on.cancel={on.close()}/>
    </form>
  </FormDialog>
}

// This leaves out a used order that has been stopped, which the manager may mean to keep that way.
view ReleaseReadyButton(all: List<ListedOrder>) {
  live ready = all
    .filter(
      order => not order.is_released and not order.arrangement.is_used and order.can_be_released
    )
    .map(order => copy order.arrangement)
  live decision = calls.deciding_on(@ready)

  if not @ready.is_empty() {
    <ReleaseButton
      class="primary"
      ids={all.map(order => copy order.arrangement.id)}
      decision={@decision}
      on.release={await Server.releases.release_all(value)}
    >
      "Release {@ready.size.with_noun("ready order", "ready orders")}"
    </ReleaseButton>
  }
}
