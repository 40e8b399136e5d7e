// What the input files have in common: the CSV format, and how their mistakes are reported.
import csv
import unicode
import ./days { Day }

// A mistake on one line of a file.
pub data Problem { line: Int, message: Text }

// The failure for a file that can't be used. Its problems are in the order of their lines.
pub data Rejected { problems: List<Problem> }

pub fn reject_if_any(problems: [Problem]) {
  if not problems.is_empty() {
    fail Rejected { problems: problems.sorted_by(each => each.line) }
  }
}

pub type Row { reader: read csv.Reader, header: [Text] }

pub fn Row.line(self) -> Int { @reader.line }

pub fn Row.problem(self, message: Str) -> Problem { Problem { line: @line(), message } }

pub fn Row.cell(self, column: Str) -> Str {
  at = @header.find_where(name => name == column) else panic("read_rows checks the header")
  unicode.trim(@reader.row[at])
}

pub fn Row.required(self, column: Str) -> Str {
  cell = @cell(column)
  if cell.is_empty() { fail @problem("the {column} is missing") }
  cell
}

pub fn Row.day(self, column: Str) -> Day {
  cell = @required(column)
  days.parse(cell) else fail @problem("the {column} '{cell}' isn't a date such as 2026-03-01")
}

// Parses each row that isn't blank, and reports all the invalid ones together.
pub fn read_rows<T: Owned>(
  text: Str,
  columns: [Str],
  parse: fn(Row) -> T fails Problem,
) -> List<T> {
  var items = List<T>(), problems = List<Problem>()
  {
    // csv.named_reader would refuse a repeated name that isn't used, and a short blank line.
    var reader = csv.reader(text, ',')
    header = read_header(edit reader, columns)
    while next_row(edit reader) {
      row = Row { reader, header }
      if reader.row.size != header.size {
        problems.push(row.problem("a row has a different number of cells than the header"))
        continue
      }

      item = parse(row) catch problem {
        problems.push(problem)
        continue
      }

      items.push(item)
    }
  } catch csv.ParseError(e) {
    problems.push(Problem { line: e.line, message: "{e.kind.message()}" })
  }

  reject_if_any(problems)
  items
}

// Goes on to the next row that isn't blank. Returns false if there's none.
fn next_row(edit reader: csv.Reader) -> Bool {
  while reader.next() {
    if reader.row.any(cell => not unicode.trim(cell).is_empty()) { return true }
  }

  false
}

// Returns the names of all the columns, among which each of `columns` has to be just once.
fn read_header(edit reader: csv.Reader, columns: [Str]) -> List<Text> {
  header: List<Text> = if next_row(edit reader) {
    reader.row.map(name => unicode.trim(name).lower_ascii())
  } else {
    []
  }

  var problems = List<Problem>()
  missing = columns.filter(column => not header.any(name => name == column))
  if not missing.is_empty() {
    message = "the header has no column for {missing.join(", ")}"
    problems.push(Problem { line: reader.line, message })
  }

  for column in columns {
    if header.count(name => name == column) > 1 {
      problems.push(Problem {
        line: reader.line,
        message: "the header has more than one {column} column",
      })
    }
  }

  reject_if_any(problems)
  header
}
