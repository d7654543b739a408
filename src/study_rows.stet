// Reads one study's rows from a table whose key is a study's id and a number.
import server/store { Indexes, InMemory, Table }

// Returns them with their keys, from the lowest number up.
pub fn all<Row: Copy + Owned, By: Indexes<(Text, Int), Row>>(
  saved: Table<(Text, Int), Row, InMemory, By>,
  study_id: Str,
) -> List<((Text, Int), Row)> {
  claim identical(result, saved.entries().filter(row => row.0.0 == study_id))

  // The claims about counts add up that very list. The store only says which rows a walk has and
  // that they're in order, so these steps show that two such lists are the same.
  rows = saved.all().under(study_id).to_list()
  spec wanted = saved.entries().filter(row => row.0.0 == study_id)
  prove every j in 0..rows.size {
    every i in 0..j { rows[i].0 < rows[j].0 }
  }

  prove every j in 0..wanted.size {
    every i in 0..j { wanted[i].0 < wanted[j].0 }
  }

  prove every row in rows { wanted.has(row) }
  prove every row in wanted { rows.has(row) }
  proof same_members_sorted(rows, wanted, (a, b) => a.0 < b.0)
  rows
}
