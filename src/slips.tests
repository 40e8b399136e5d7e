// Makes the mistakes and the mess that a clerk might, in a random company's files.
import random { Rng }
import time { Date }
import ./simulation { later }

// Each of these leaves the cells well formed, and may or may not make the records contradictory.
pub type Slip = lost_row | repeated_row | wrong_cell | day_early | day_late

pub fn with_slip(file: Str, slip: Slip, edit rng: Rng) -> Text {
  var rows = cells_of(file)
  at = 1 + rng.below(rows.size - 1)
  match slip {
    :lost_row => _ = rows.remove(at)
    :repeated_row => rows.push(rows[at])
    :wrong_cell => rows[at] = with_wrong_cell(rows, at, edit rng)
    :day_early | :day_late => for edit cell in rows[at] {
      date = Date.parse(cell) else continue
      cell = "{later(date, if slip == :day_early { -1 } else { 1 })}"
    }
  }

  text_of(rows)
}

// Copies a cell from another row. In the chart, that row has to be the same kind of change.
fn with_wrong_cell(rows: [List<Text>], at: Int, edit rng: Rng) -> List<Text> {
  var row = rows[at]
  alike = rows[1..].filter(other => rows[0][1] != "change" or other[1] == row[1])
  column = rng.below(row.size)
  row[column] = alike[rng.below(alike.size)][column]
  row
}

// Spoils the form of about one row in ten. Returns the file, and the lines of those rows.
pub fn with_malformed_rows(file: Str, edit rng: Rng) -> (Text, List<Int>) {
  var rows = cells_of(file), lines = List<Int>()
  for at in 1 + rng.below(3)..rows.size by 10 {
    edit row = rows[at]
    dates = date_columns(row)
    if rng.below(2) == 0 {
      row[rng.below(3)] = " "  // Both files need their first three cells.
    } else {
      row[dates[rng.below(dates.size)]] = ["2025-02-29", "2025-1-1", "01/02/2025"][rng.below(3)]
    }

    lines.push(at + 1)
  }

  (text_of(rows), lines)
}

// Makes the changes that an export might, none of which alters a record: it adds columns and blank
// lines, and puts the columns in another order.
pub fn with_clutter(file: Str, edit rng: Rng) -> Text {
  var rows = cells_of(file)
  for _ in 0..rng.below(5) {
    for at, edit row in rows {
      choices = if at == 0 {
        ["Note", "note", "", " "]
      } else {
        ["", "U1", "2024-01-01", `"a,""b"`]
      }

      row.push(choices[rng.below(4)])
    }
  }

  var order = List.filled_by(rows[0].size, at => at)
  rng.shuffle(edit order)
  for edit row in rows { row = order.map(at => row[at]) }
  for _ in 0..rng.below(4) {
    blank = List.filled(1 + rng.below(12), copy ["", " ", "\t"][rng.below(3)])
    rows.insert([0, rng.below(rows.size), rows.size][rng.below(3)], blank)
  }

  text_of(rows)
}

pub fn with_rows_shuffled(file: Str, order: u32) -> Text {
  var lines = file.lines(), rng = random.new(order)
  rng.shuffle(edit lines[1..])
  lines.join("\n")
}

fn date_columns(row: [Text]) -> List<Int> {
  List.filled_by(row.size, at => at).filter(at => Date.parse(row[at]) is not none)
}

fn cells_of(file: Str) -> List<List<Text>> {
  file.lines().map(line => line.split(',').map(cell => copy cell))
}

fn text_of(rows: [List<Text>]) -> Text { rows.map(row => row.join(",")).join("\n") }
