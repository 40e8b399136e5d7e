// What the two input files have in common: the CSV format, and how their mistakes are reported.
import csv
import unicode
import ./days { Day }

// A mistake on one line of a file.
pub data Problem { line: Int, message: Text }

// The failure for a file that can't be used. Its problems are in the order of their lines.
pub data Rejected { problems: List<Problem> }

pub fn reject_if_any(problems: [Problem]) {
  if not problems.is_empty() {
    fail Rejected { problems: problems.sorted_by(each => each.line) }
  }
}

pub type Row { reader: read csv.Reader }

pub fn Row.line(self) -> Int { @reader.line }

pub fn Row.problem(self, message: Str) -> Problem { Problem { line: @line(), message } }

pub fn Row.cell(self, column: Str) -> Str {
  unicode.trim(@reader.get(column) else panic("read_rows checks the header"))
}

pub fn Row.required(self, column: Str) -> Str {
  cell = @cell(column)
  if cell.is_empty() { fail @problem("the {column} is missing") }
  cell
}

pub fn Row.day(self, column: Str) -> Day {
  cell = @required(column)
  days.parse(cell) else fail @problem("the {column} '{cell}' isn't a date such as 2026-03-01")
}

// Parses each row that isn't blank, and reports all the invalid ones together.
pub fn read_rows<T: Owned>(
  text: Str,
  columns: [Str],
  parse: fn(Row) -> T fails Problem,
) -> List<T> {
  var items = List<T>(), problems = List<Problem>()
  {
    var reader = open_reader(text, columns)
    while reader.next() {
      if reader.row.all(cell => unicode.trim(cell).is_empty()) { continue }
      item = parse(Row { reader }) catch problem {
        problems.push(problem)
        continue
      }

      items.push(item)
    }
  } catch csv.ParseError(e) {
    problems.push(Problem { line: e.line, message: "{e.kind.message()}" })
  }

  reject_if_any(problems)
  items
}

fn open_reader(text: Str, columns: [Str]) -> csv.Reader {
  var reader = csv.named_reader(text, ',')
  reader.rename_columns(name => unicode.trim(name).lower_ascii())
  missing = columns.filter(column => not reader.names.any(name => name == column))
  if not missing.is_empty() {
    message = "the header has no column for {missing.join(", ")}"
    fail Rejected { problems: [Problem { line: reader.line, message }] }
  }

  reader
}
