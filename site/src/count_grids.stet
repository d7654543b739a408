// The two grids of counts. A cell is shaded by how far it is from an even share.
import locale
import ../../src/balance { Balance, Cell, TaskCounts }
import ./task_names { Letter, TaskName }

// With `is_compact`, a row is headed by just its task's letter. With `is_usable`, nothing is
// shaded, and a row ends with its total.
pub view PositionGrid(counts: Balance, is_compact: Bool = false, is_usable: Bool = false) {
  <div class="grid-box" tabindex="0" role="region" aria-label="Sessions by position">
    <table class="positions counts" class.is-dense={is_compact and counts.rows.size > 8}>
      <thead>
        <tr>
          <th scope="col"><span class="sr-only">"Task"</span></th>
          for position in 1..=counts.rows.size { <th scope="col">{ordinal(position)}</th> }
          if is_usable {
            <th scope="col">"Total"</th>
          } else if not is_compact {
            <th scope="col">"Mean"</th>
          }
        </tr>
      </thead>
      <tbody>
        for row in counts.rows key row.task.id {
          <tr>
            <RowHeading row={row} is_compact={is_compact}/>
            for index, cell in row.positions key index {
              <CountCell
                cell={cell}
                counts={counts}
                is_usable={is_usable}
                what="{row.task.name} comes {ordinal(index + 1)}"
              />
            }
            if is_usable {
              <td class="total">"{row.positions.sum(cell => cell.sessions)}"</td>
            } else if not is_compact {
              <td class="mean">{mean_position(row)}</td>
            }
          </tr>
        }
      </tbody>
    </table>
  </div>
}

pub view FollowGrid(counts: Balance, is_compact: Bool = false, is_usable: Bool = false) {
  <div class="grid-box" tabindex="0" role="region" aria-label="Sessions by the task before">
    <table class="follows counts" class.is-dense={is_compact and counts.rows.size > 8}>
      <thead>
        <tr>
          <th scope="col"><span class="corner">"follows"</span></th>
          for column in counts.rows key column.task.id {
            <th scope="col" aria-label={column.task.name} data-tip={column.task.name}>
              <Letter id={column.task.id}/>
            </th>
          }
        </tr>
      </thead>
      <tbody>
        for row in counts.rows key row.task.id {
          <tr>
            <RowHeading row={row} is_compact={is_compact}/>
            for index, cell in row.follows key index {
              previous = counts.rows.get(index)?.task else continue
              if previous.id == row.task.id {
                <td class="itself">"·"</td>
              } else {
                <CountCell
                  cell={cell}
                  counts={counts}
                  is_usable={is_usable}
                  what="{row.task.name} follows {previous.name}"
                />
              }
            }
          </tr>
        }
      </tbody>
    </table>
  </div>
}

view RowHeading(row: TaskCounts, is_compact: Bool) {
  if is_compact {
    <th scope="row" aria-label={row.task.name} data-tip={row.task.name}>
      <Letter id={row.task.id}/>
    </th>
  } else {
    <th scope="row" class="named" aria-label={row.task.name}><TaskName task={row.task}/></th>
  }
}

view CountCell(cell: Cell, counts: Balance, is_usable: Bool, what: Text) {
  live excess = if is_usable { 0.0 } else { F64(cell.sessions) - even_share(counts) }

  // A count that's within one session of its share is as even as whole sessions allow.
  live shade = if @excess.abs() < 1.0 { 0.0 } else { min(1.0, @excess.abs() / even_share(counts)) }
  live note = if is_usable {
    ", with usable data"
  } else if cell.is_ruled_out {
    ", which a restriction rules out"
  } else {
    ""
  }

  <td
    class="count"
    class.over={@excess >= 1.0}
    class.under={@excess <= -1.0}
    class.ruled-out={cell.is_ruled_out}
    style.--shade="{@shade}"
    data-tip="{what} in {cell.sessions} of {counts.sessions.with_noun("session", "sessions")}{@note}"
  >
    "{cell.sessions}"
  </td>
}

pub view Legend(counts: Balance) {
  <ul class="legend">
    <li><span class="key"></span>"Even is {locale.number(even_share(counts), max_decimals: 1)}"</li>
    <li><span class="key over"></span>"More"</li>
    <li><span class="key under"></span>"Fewer"</li>
    <li><span class="key ruled-out"></span>"Ruled out by a restriction"</li>
  </ul>
}

// This is the same for both grids. A task has some other directly before it in all but its share of
// the sessions, and there's one fewer to choose from.
fn even_share(counts: Balance) -> F64 { F64(counts.sessions) / F64(max(1, counts.rows.size)) }

fn mean_position(row: TaskCounts) -> Text {
  var sessions = 0, total = 0
  for index, cell in row.positions {
    sessions += cell.sessions
    total += (index + 1) * cell.sessions
  }

  if sessions == 0 { "–" } else { (F64(total) / F64(sessions)).to_fixed(1) }
}

pub fn ordinal(number: Int) -> Text {
  match (number % 10, number % 100) {
    (_, 11..=13) => "{number}th"
    (1, _) => "{number}st"
    (2, _) => "{number}nd"
    (3, _) => "{number}rd"
    else => "{number}th"
  }
}

expect [1, 2, 3, 4, 11, 13, 21, 22].map(ordinal).join(" ") == "1st 2nd 3rd 4th 11th 13th 21st 22nd"

pub fn percent(evenness: Int?) -> Text {
  if evenness is some(value) { "{value}%" } else { "–" }
}
