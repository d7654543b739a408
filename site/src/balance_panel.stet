// Beside the orders: the suggested swap, and the counts as they stand.
import calls
import icons { Icon }
import widgets/tabs
import ../../src/balance { Balance }
import ../../src/suggestions { Advice, Effect, Suggestion }
import ./count_grids { FollowGrid, Legend, ordinal, percent, PositionGrid }
import ./task_names { TaskName }

type Grid = positions | carry_over

pub view BalancePanel(counts: Balance, advice: Advice, may_manage: Bool) {
  var shown = Grid.positions

  <aside class="panel" aria-label="Balance">
    match advice {
      :swap(suggestion) => <SuggestionCard suggestion={suggestion} may_manage={may_manage}/>
      :already_even => <p class="alert success">"The positions are perfectly even."</p>
      :no_drafts => <p class="alert">
        "There's no swap to suggest, since only a draft can be changed."
      </p>
      :nothing_helps => <p class="alert">
        "No allowed swap in a draft makes the positions more even."
      </p>
    }
    <div class="card stack">
      <tabs.Tabs
        id="grid"
        aria-label="Counts"
        items={Grid.all}
        selected={@shown}
        on.select={@shown = value}
      >
        view label(grid) {
          match grid {
            :positions => "Positions {percent(counts.position_evenness)}"
            :carry_over => "Carry-over {percent(counts.follow_evenness)}"
          }
        }
      </tabs.Tabs>
      <tabs.Panel id="grid">
        match @shown {
          :positions => <PositionGrid counts={counts} is_compact/>
          :carry_over => <FollowGrid counts={counts} is_compact/>
        }
      </tabs.Panel>
      <Legend counts={counts}/>
    </div>
  </aside>
}

view SuggestionCard(suggestion: Suggestion, may_manage: Bool) {
  live proposal = suggestion.proposal
  live decision = calls.deciding_on(@proposal)
  live first = ordinal(@proposal.first + 1)
  live second = ordinal(@proposal.second + 1)

  <div class="suggestion card stack">
    <h3>
      <Icon name={icons.arrow_left_right}/>
      "Suggested swap in order {@proposal.arrangement.id.number}"
    </h3>
    <ul>
      <li>
        <TaskName task={suggestion.first_task}/><span class="move">"{@first} → {@second}"</span>
      </li>
      <li>
        <TaskName task={suggestion.second_task}/><span class="move">"{@second} → {@first}"</span>
      </li>
    </ul>
    <dl>
      <div><dt>"Even positions"</dt><dd>{change(suggestion.positions)}</dd></div>
      <div><dt>"Even carry-over"</dt><dd>{change(suggestion.carry_over)}</dd></div>
    </dl>
    if may_manage {
      <button on.click={await Server.suggestions.accept(@decision.seen)}>"Make this swap"</button>
    }
  </div>
}

fn change(effect: Effect) -> Text { "{percent(effect.before)} → {percent(effect.after)}" }
