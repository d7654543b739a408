// CSV for a file that a program joins to other data, and that a person may open in a spreadsheet.
import csv

// Returns one line, in which each cell is as it's given unless it could run as a formula.
pub fn line(cells: [Text]) -> Text {
  marked = marked_line(cells)
  if not marked.has('\'') { return marked }

  // The writer also marks some text that can't run, such as '001, so that its own reader can undo
  // the marks. Other programs can't, so here each cell is judged alone. All of them are quoted, so
  // that a spreadsheet that's set to another separator can't join two into a formula.
  fields = cells.map(cell => {
    if could_run(cell) { Text(marked_line([cell]).trim_suffix("\r\n")) } else { quoted(cell) }
  })

  "{fields.join(",")}\r\n"
}

// This has an apostrophe wherever a formula could begin. Don't list a column as :words or :codes,
// which would mark 001 too.
fn marked_line(cells: [Text]) -> Text {
  var writer = csv.Writer.for_people(',')
  writer.write_row(cells)
  writer.take_text()
}

// Asks the writer, having hidden the two things that it marks although they can't run: an
// apostrophe, and Excel's "sep=", which only means something on a file's first line.
fn could_run(cell: Str) -> Bool {
  marked_line([cell.lower_ascii().replace("sep=", "x").replace("'", "x")]).has('\'')
}

fn quoted(cell: Str) -> Text { "\"{cell.replace("\"", "\"\"")}\"" }
