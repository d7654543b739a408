// A study's running orders. Managers build them here, and everyone else can watch.
import calls
import icons { Icon }
import ../../src/balance
import ../../src/orders { ListedOrder }
import ../../src/releases
import ../../src/restrictions
import ../../src/suggestions
import ./balance_panel { BalancePanel }
import ./order_card { OrderCard }
import ./restriction_views { Contradictions }
import ./study_layout { StudyLayout }

view OrdersScreen(study_id: Text) at "/studies/{study_id}/orders" in StudyLayout {
  live board = await Server.orders.board(study_id)
  live all_restrictions = await Server.restrictions.list(study_id)
  live counts = await Server.balance.counts(study_id, :planned)
  live advice = await Server.suggestions.advice(study_id)
  live planned = @board.orders.sum(order => order.planned)

  <div class="row toolbar">
    <h2>
      "{@board.orders.size.with_noun("order", "orders")} for {@planned.with_noun("session", "sessions")}"
    </h2>
    if @board.may_manage {
      <button class="end" on.click={await Server.orders.add(study_id, 1)}>
        <Icon name={icons.plus}/>
        "Add an order"
      </button>
      <ReleaseReadyButton all={@board.orders}/>
    }
  </div>
  <Contradictions all={@all_restrictions}/>
  if @board.orders.is_empty() {
    <p class="empty">"Once the tasks are in, the lab manager arranges them in several orders."</p>
  }
  <div class="workbench">
    <div class="orders stack">
      for order in @board.orders key order.arrangement.id.number {
        <OrderCard order={order} labels={@board.tasks} may_manage={@board.may_manage}/>
      }
    </div>
    if @planned > 0 {
      <BalancePanel counts={@counts} advice={@advice} may_manage={@board.may_manage}/>
    }
  </div>
}

// This leaves out a used order that has been stopped, which the manager may mean to keep that way.
view ReleaseReadyButton(all: List<ListedOrder>) {
  live ready = all
    .filter(order => not order.is_released and not order.is_used and order.broken.is_empty())
    .map(order => copy order.arrangement)
  live decision = calls.deciding_on(@ready)

  if not @ready.is_empty() {
    <button class="primary" on.click={await Server.releases.release_all(@decision.seen)}>
      "Release {@ready.size.with_noun("ready order", "ready orders")}"
    </button>
  }
}
