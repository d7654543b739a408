// How often every task takes each position, and follows each other task.
import ../../src/balance { Balance, Basis }
import ./count_grids {
  FollowGrid, Legend, percent, PositionGrid, UsableFollowGrid, UsablePositionGrid,
}
import ./study_layout { StudyLayout }

view BalanceScreen(
  study_id: Text,
  edit basis: Basis = :planned,
) at "/studies/{study_id}/balance" in StudyLayout {
  live counts = await Server.balance.counts(study_id, @basis)
  live noun = if @basis is :usable { "ended session" } else { "session" }

  <div class="row toolbar">
    <h2>"Counted over {@counts.sessions.with_noun(@noun, "{@noun}s")}"</h2>
    <div class="segmented end" role="group" aria-label="Which sessions to count">
      <button aria-pressed={@basis is :planned} on.click={@basis = :planned}>"All planned"</button>
      <button aria-pressed={@basis is :run} on.click={@basis = :run}>"Run so far"</button>
      <button aria-pressed={@basis is :usable} on.click={@basis = :usable}>"Usable data"</button>
    </div>
  </div>
  if @basis is :usable {
    <UsableGrids counts={@counts}/>
  } else if @counts.sessions == 0 {
    <p class="empty">
      if @basis is :planned {
        "No order has any sessions planned yet."
      } else {
        "No sessions have been run yet."
      }
    </p>
  } else {
    <Warnings counts={@counts}/>
    <div class="grids" class.is-large={@counts.rows.size > 8}>
      <GridCard
        title="Positions"
        about="How often each task takes each place."
        evenness={percent(@counts.position_evenness)}
      >
        <PositionGrid counts={@counts}/>
      </GridCard>
      <GridCard
        title="Carry-over"
        about="How often each task directly follows each other."
        evenness={percent(@counts.follow_evenness)}
      >
        <FollowGrid counts={@counts}/>
      </GridCard>
    </div>
    <Legend counts={@counts}/>
    <small class="muted">
      "Each order counts once for every session that uses it. A grid is 100% even if all its counts are equal, and 0% if every session has the same order."
    </small>
  }
}

view UsableGrids(counts: Balance) {
  if counts.rows.is_empty() {
    <p class="empty">"This study has no tasks yet."</p>
  } else {
    <div class="grids" class.is-large={counts.rows.size > 8}>
      <GridCard title="Positions" about="How often each task was Done in each place.">
        <UsablePositionGrid counts={counts}/>
      </GridCard>
      <GridCard title="Carry-over" about="How often each task was Done directly after each other.">
        <UsableFollowGrid counts={counts}/>
      </GridCard>
    </div>
    <small class="muted">
      "Only the Done tasks of ended sessions count, including sessions that were replaced. A Skipped task is left out, so the later ones move up. A Failed task keeps its place, and the next one follows it."
    </small>
  }
}

view GridCard(title: Str, about: Str, evenness: Text? = none, children: view()) {
  <div class="card stack">
    <header class="row">
      <hgroup><h3>{title}</h3><p>{about}</p></hgroup>
      if evenness is some(shown) {
        <p class="evenness end"><strong>{shown}</strong>" even"</p>
      }
    </header>
    children()
  </div>
}

view Warnings(counts: Balance) {
  live sentences = warnings(counts)

  if not @sentences.is_empty() {
    <div class="warnings alert warning">
      <ul>
        for index, sentence in @sentences key index { <li>{sentence}</li> }
      </ul>
    </div>
  }
}

// Names each task that comes last, or follows the same one, in most of the sessions.
fn warnings(counts: Balance) -> List<Text> {
  var sentences = List<Text>()
  for row in counts.rows {
    if how_often(row.positions.last()?.sessions else 0, counts) is some(share) {
      sentences.push("{row.task.name} comes last in {share}.")
    }

    for index, cell in row.follows {
      previous = counts.rows.get(index)?.task else continue
      if how_often(cell.sessions, counts) is some(share) {
        sentences.push("{row.task.name} follows {previous.name} in {share}.")
      }
    }
  }

  sentences
}

// Returns none unless it's over half of the sessions. An odd one over doesn't count, since with two
// tasks that can't be helped.
fn how_often(sessions: Int, counts: Balance) -> Text? {
  if sessions <= counts.sessions.ceil_div(2) { return none }
  if sessions == counts.sessions {
    "every session"
  } else {
    "{sessions} of {counts.sessions} sessions"
  }
}
