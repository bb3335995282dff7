// Reads a report back from its text.
import ../heap { Remedy }

// Returns the cells of each row of a section, or no rows if the report doesn't have it.
pub fn rows_under(title: Str, output: Str) -> List<List<Text>> {
  section = output.split_text("\n\n").first_where(part => part.starts_with(title)) else return []
  section.lines()[1..].map(line => {
    line.split_text("  ").filter(cell => not cell.is_blank()).map(cell => "{cell.trim()}")
  })
}

pub fn number_in(cell: Str) -> Int {
  cell.replace(",", "").to_int() else panic("expected a number")
}

pub fn counts_under(title: Str, output: Str) -> List<Int> {
  rows_under(title, output).map(row => number_in(row[0]))
}

fn remedy_in(cell: Str) -> Remedy {
  match cell {
    "pad to whole lines" => :pad
    "its own pool" => :pool
    "a pool per thread" => :thread_pools
    else => panic("expected a remedy")
  }
}

// A printed row's label and remedy.
pub type Row = (Int, Remedy)

// A printed recommendation.
pub data Shown { saved: Int, cost: Int, fixes: List<Row> = [] }

// Reads the recommendations, and checks that they're numbered and added up correctly.
pub fn shown_in(output: Str) -> List<Shown> {
  var shown = List<Shown>()
  rows = rows_under("Recommendations", output.trim_start())
  expect rows.is_empty() == output.contains("No recommendations")
  if rows.is_empty() { return shown }

  for row in rows[1..rows.size - 1] {
    if row[0] != "with" {
      expect row[0] == "{shown.size + 1}."
      shown.push(Shown { saved: number_in(row[1]), cost: number_in(row[2]) })
    }

    shown[shown.size - 1].fixes.push((number_in(row[row.size - 2]), remedy_in(row[row.size - 1])))
  }

  expect rows[rows.size - 1][..2].map(number_in)
    == [shown.sum(step => step.saved), shown.sum(step => step.cost)]
  shown
}
