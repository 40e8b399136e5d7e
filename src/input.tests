import random

// Returns each row's line and cells, or else the lines for which the file is refused.
type Outcome = accepted(List<(Int, List<Text>)>) | refused(List<Int>)

fn outcome_of(file: Str) -> Outcome {
  rows = read_rows(file, ["id"], row => (row.line(), copy row.reader.row)) catch e {
    return :refused(e.problems.map(problem => problem.line))
  }

  :accepted(rows)
}

test "no record vanishes from an accepted file, wherever ditto marks are put" {
  mark = each(`"`, `" `, "\"\t", ` "`)
  line_end = each("\n", "\r\n")
  last_line_end = each("", line_end)
  ids = ["id", "ann", "bo", "cy"]

  // Each bit of `marked` puts a mark in one of the three cells around an id.
  for marked in 0..1 << 12 {
    var lines = List<Text>()
    for at, id in ids {
      cells = List.filled_by(3, column => {
        if (marked >> (3 * at + column)) & 1 == 0 { "" } else if at < 2 { mark } else { `"` }
      })

      lines.push("{cells[0]},{id},{cells[1]},{cells[2]}")
    }

    match outcome_of("{lines.join(line_end)}{last_line_end}") {
      :accepted(rows) => expect rows.map(((line, _)) => line) == [2, 3, 4]
      :refused(_) => expect marked != 0
    }
  }
}

test "a quoted cell is read as written, unless it runs on from a lone quote" (seed: u32) {
  pieces = [" ", "\u{a0}", ",", "\n", "\r\n", `"`, "x", "x", "é"]
  var rng = random.new(seed)
  for _ in 0..20 {
    var file: Text = "before,id,after", rows = List<(Int, List<Text>)>(), lone = List<Int>()
    for id in ["ann", "bo"] {
      file.add("\n")
      var cells = List<Text>()
      first_line = file.count("\n") + 1
      for after_cell in [",{id},", ""] {
        drawn = List.filled_by(rng.below(5), _ => pieces[rng.below(pieces.size)])
        cell = drawn.join("")
        first_mark = drawn.first_where(piece => piece != " " and piece != "\u{a0}")
        if cell.contains("\n") and first_mark is some("," | "\n" | "\r\n") {
          lone.push(file.count("\n") + 1)
        }

        file.add("\"{cell.replace(`"`, `""`)}\"{after_cell}")
        cells.push(cell)
      }

      cells.insert(1, id)
      rows.push((first_line, cells))
    }

    expected: Outcome = if lone.is_empty() { :accepted(rows) } else { :refused([lone[0]]) }
    expect outcome_of(file) == expected
  }
}

test "a ditto mark is blamed where it stands, whatever the next quote is" {
  next = each(`"`, `" `, `""`, `"Li, Ann"`, `5"`, "")
  expect outcome_of("id,note\nann,\"\nbo,\ncy,{next}\n") == :refused([2])
}

test "a ditto mark is refused in the header, and on a line that would otherwise be blank" {
  expect outcome_of("\u{feff}\",id\n\",ann\n,bo\n") == :refused([1])
  expect outcome_of("id\nann\n\"\n\"\n") == :refused([3])
}

test "mistakes above a ditto mark are reported too, up to any other stray quote" {
  expect outcome_of("id,note\nann\nbo,\"\ncy,\"\ndi\n") == :refused([2, 3])
  stray = each(`5"`, `"a"b`, `"a" "`, "a\rb")
  expect outcome_of("id,note\nann,{stray}\nbo,\"\ncy,\"\n") == :refused([2])
}
