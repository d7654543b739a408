// The two grids of counts: by position, and by the task before.
import locale
import ../../src/balance { Balance, Cell, TaskCounts }
import ./task_names { Letter, TaskName }

// The grids of sessions that are planned or run. With `is_compact`, a row is headed by just its
// task's letter, and has no mean.
pub view PositionGrid(counts: Balance, is_compact: Bool = false) {
  <PositionTable counts={counts} is_compact={is_compact} summary_heading="Mean">
    view count(cell, tip) {
      <ShadedCell cell={cell} share={even_share(counts)} tip={tip}/>
    }
    view summary(row) { <td class="mean">{mean_position(row)}</td> }
  </PositionTable>
}

pub view FollowGrid(counts: Balance, is_compact: Bool = false) {
  <FollowTable counts={counts} is_compact={is_compact}>
    view count(cell, tip) {
      <ShadedCell cell={cell} share={even_share(counts)} tip={tip}/>
    }
  </FollowTable>
}

// It's shaded by how far it is from an even share.
view ShadedCell(cell: Cell, share: F64, tip: Text) {
  live excess = F64(cell.sessions) - share

  // A count that's within one session of its share is as even as whole sessions allow.
  live shade = if @excess.abs() < 1.0 { 0.0 } else { min(1.0, @excess.abs() / share) }
  live note = if cell.is_ruled_out { ", which a restriction rules out" } else { "" }

  <td
    class="count"
    class.over={@excess >= 1.0}
    class.under={@excess <= -1.0}
    class.ruled-out={cell.is_ruled_out}
    style.--shade="{@shade}"
    data-tip="{tip}{@note}"
  >
    "{cell.sessions}"
  </td>
}

// The grids of usable data, which has no even share to be measured against.
pub view UsablePositionGrid(counts: Balance) {
  <PositionTable counts={counts} summary_heading="Total">
    view count(cell, tip) { <UsableCell cell={cell} tip={tip}/> }
    view summary(row) {
      <td class="total">"{row.positions.sum(cell => cell.sessions)}"</td>
    }
  </PositionTable>
}

pub view UsableFollowGrid(counts: Balance) {
  <FollowTable counts={counts}>
    view count(cell, tip) { <UsableCell cell={cell} tip={tip}/> }
  </FollowTable>
}

view UsableCell(cell: Cell, tip: Text) {
  <td class="count" data-tip="{tip}, with usable data">"{cell.sessions}"</td>
}

// Unless it's compact, each row ends with its summary.
view PositionTable(
  counts: Balance,
  is_compact: Bool = false,
  summary_heading: Str,
  count: view(Cell, Text),
  summary: view(TaskCounts),
) {
  <div class="grid-box" tabindex="0" role="region" aria-label="Sessions by position">
    <table class="positions counts" class.is-dense={is_compact and counts.rows.size > 8}>
      <thead>
        <tr>
          <th scope="col"><span class="sr-only">"Task"</span></th>
          for position in 1..=counts.rows.size { <th scope="col">{ordinal(position)}</th> }
          if not is_compact { <th scope="col">{summary_heading}</th> }
        </tr>
      </thead>
      <tbody>
        for row in counts.rows key row.task.id {
          <tr>
            <RowHeading row={row} is_compact={is_compact}/>
            for index, cell in row.positions key index {
              count(cell, "{row.task.name} comes {ordinal(index + 1)} in {out_of(cell, counts)}")
            }
            if not is_compact { summary(row) }
          </tr>
        }
      </tbody>
    </table>
  </div>
}

view FollowTable(counts: Balance, is_compact: Bool = false, count: view(Cell, Text)) {
  <div class="grid-box" tabindex="0" role="region" aria-label="Sessions by the task before">
    <table class="follows counts" class.is-dense={is_compact and counts.rows.size > 8}>
      <thead>
        <tr>
          <th scope="col"><span class="corner">"follows"</span></th>
          for column in counts.rows key column.task.id {
            <th scope="col" aria-label={column.task.name} data-tip={column.task.name}>
              <Letter id={column.task.id}/>
            </th>
          }
        </tr>
      </thead>
      <tbody>
        for row in counts.rows key row.task.id {
          <tr>
            <RowHeading row={row} is_compact={is_compact}/>
            for index, cell in row.follows key index {
              previous = counts.rows.get(index)?.task else continue
              if previous.id == row.task.id {
                <td class="itself">"·"</td>
              } else {
                count(cell, "{row.task.name} follows {previous.name} in {out_of(cell, counts)}")
              }
            }
          </tr>
        }
      </tbody>
    </table>
  </div>
}

view RowHeading(row: TaskCounts, is_compact: Bool) {
  if is_compact {
    <th scope="row" aria-label={row.task.name} data-tip={row.task.name}>
      <Letter id={row.task.id}/>
    </th>
  } else {
    <th scope="row" class="named" aria-label={row.task.name}><TaskName task={row.task}/></th>
  }
}

fn out_of(cell: Cell, counts: Balance) -> Text {
  "{cell.sessions} of {counts.sessions.with_noun("session", "sessions")}"
}

pub view Legend(counts: Balance) {
  <ul class="legend">
    <li><span class="key"></span>"Even is {locale.number(even_share(counts), max_decimals: 1)}"</li>
    <li><span class="key over"></span>"More"</li>
    <li><span class="key under"></span>"Fewer"</li>
    <li><span class="key ruled-out"></span>"Ruled out by a restriction"</li>
  </ul>
}

// This is the same for both grids. A task has some other directly before it in all but its share of
// the sessions, and there's one fewer to choose from.
fn even_share(counts: Balance) -> F64 { F64(counts.sessions) / F64(max(1, counts.rows.size)) }

fn mean_position(row: TaskCounts) -> Text {
  var sessions = 0, total = 0
  for index, cell in row.positions {
    sessions += cell.sessions
    total += (index + 1) * cell.sessions
  }

  if sessions == 0 { "–" } else { (F64(total) / F64(sessions)).to_fixed(1) }
}

pub fn ordinal(number: Int) -> Text {
  match (number % 10, number % 100) {
    (_, 11..=13) => "{number}th"
    (1, _) => "{number}st"
    (2, _) => "{number}nd"
    (3, _) => "{number}rd"
    else => "{number}th"
  }
}

expect [1, 2, 3, 4, 11, 13, 21, 22].map(ordinal).join(" ") == "1st 2nd 3rd 4th 11th 13th 21st 22nd"

pub fn percent(evenness: Int?) -> Text {
  if evenness is some(value) { "{value}%" } else { "–" }
}
