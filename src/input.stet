// What the input files have in common: the CSV format, and how their mistakes are reported.
import csv
import unicode
import ./days { Day }

// A mistake on one line of a file.
pub data Problem { line: Int, message: Text }

// The failure for a file that can't be used. Its problems are in the order of their lines.
pub data Rejected { problems: List<Problem> }

pub fn Rejected.new(problems: [Problem]) -> Rejected {
  Rejected { problems: problems.sorted_by(each => each.line) }
}

pub fn reject_if_any(problems: [Problem]) {
  if not problems.is_empty() { fail Rejected(problems) }
}

pub type Row { reader: read csv.Reader, header: [Text] }

pub fn Row.line(self) -> Int { @reader.line }

pub fn Row.problem(self, message: Str) -> Problem { Problem { line: @line(), message } }

pub fn Row.cell(self, column: Str) -> Str {
  at = @header.find_where(name => name == column) else panic("read_rows checks the header")
  unicode.trim(@reader.row[at])
}

pub fn Row.required(self, column: Str) -> Str {
  cell = @cell(column)
  if cell.is_empty() { fail @problem("the {column} is missing") }
  cell
}

pub fn Row.day(self, column: Str) -> Day {
  cell = @required(column)
  days.parse(cell) else fail @problem("the {column} '{cell}' isn't a date such as 2026-03-01")
}

// Parses each row that isn't blank, and reports all the invalid ones together.
pub fn read_rows<T: Owned>(
  text: Str,
  columns: [Str],
  parse: fn(Row) -> T fails Problem,
) -> List<T> {
  // The reader stops at a ditto mark, which it then finds to be a quote that isn't closed.
  ditto_mark = find_ditto_mark(text)
  readable = if ditto_mark is some(at) { text[..at + 1] } else { text }

  var items = List<T>(), problems = List<Problem>()
  {
    // csv.named_reader would refuse a repeated name that isn't used, and a short blank line.
    var reader = csv.reader(readable, ',')
    header = read_header(edit reader, columns)
    while next_row(edit reader) {
      row = Row { reader, header }
      if reader.row.size != header.size {
        problems.push(row.problem("a row has a different number of cells than the header"))
        continue
      }

      item = parse(row) catch problem {
        problems.push(problem)
        continue
      }

      items.push(item)
    }
  } catch csv.ParseError(e) {
    message: Text = if e.kind == :unclosed_quote and ditto_mark is not none {
      "a lone quote, such as a ditto mark, would join this line to the next"
    } else {
      "{e.kind.message()}"
    }

    problems.push(Problem { line: e.line, message })
  }

  reject_if_any(problems)
  items
}

// Finds the first quote that looks like a cell by itself, but opens one that runs past its line.
// CSV allows that, but the cell would swallow every row up to the next quote.
fn find_ditto_mark(text: Str) -> Int? {
  var from = 0
  while text[from..].find('"') is some(offset) {
    opening = from + offset
    closing = closing_quote(text, opening)
    (first_line, later_lines) = text[opening + 1..(closing else text.size)].cut('\n')
    if later_lines is not none and unicode.trim(first_line.cut(',').0).is_empty() { return opening }
    from = (try closing) + 1
  }

  none
}

// Finds the quote that closes a cell, passing over any doubled ones.
fn closing_quote(text: Str, opening: Int) -> Int? {
  var at = opening + 1
  loop {
    at += try text[at..].find('"')
    if text.get(at + 1) != '"' { return at }
    at += 2
  }
}

// Goes on to the next row that isn't blank. Returns false if there's none.
fn next_row(edit reader: csv.Reader) -> Bool {
  while reader.next() {
    if reader.row.any(cell => not unicode.trim(cell).is_empty()) { return true }
  }

  false
}

// Returns the names of all the columns, among which each of `columns` has to be just once.
fn read_header(edit reader: csv.Reader, columns: [Str]) -> List<Text> {
  header: List<Text> = if next_row(edit reader) {
    reader.row.map(name => unicode.trim(name).lower_ascii())
  } else {
    []
  }

  var problems = List<Problem>()
  missing = columns.filter(column => not header.any(name => name == column))
  if not missing.is_empty() {
    message = "the header has no column for {missing.join(", ")}"
    problems.push(Problem { line: reader.line, message })
  }

  for column in columns {
    if header.count(name => name == column) > 1 {
      problems.push(Problem {
        line: reader.line,
        message: "the header has more than one {column} column",
      })
    }
  }

  reject_if_any(problems)
  header
}
