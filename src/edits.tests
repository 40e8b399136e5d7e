import ./samples { chart_header, problems }

test "every kind of edit is read, in order of date" {
  rows = """
    2025-09-01,close,A,,,
    2025-01-01,open,A,Alpha,,
    2025-01-01,Open,B,Beta,A,
    2025-02-01,rename,B,Bravo,,
    2025-03-01,move,B,,,
    2025-04-01,move,B,,A,
    2025-05-01,split,B,,,B; C
    2025-06-01,split,B,,,C;D
    2025-07-01,merge,C,,,D
    """
  expect read_edits("{chart_header}{rows}").map(each => "{each.unit} {each.action.describe()}") == [
    "A opened as Alpha",
    "B opened as Beta under A",
    "B renamed Bravo",
    "B moved to the top level",
    "B moved under A",
    "B spun off C",
    "B split into C, D",
    "C merged into D",
    "A closed",
  ]
}

test "every invalid row is reported" {
  rows = """
    soon,close,A,,,
    2025-01-01,shut,A,,,
    2025-01-01,open,A,,,
    2025-01-01,rename,A,Alpha,B,
    2025-01-01,merge,A,,,A
    2025-01-01,split,A,,,B
    2025-01-01,split,A,,,B;B
    2025-01-01,split,A,,,B;
    """
  expect problems(() => { _ = read_edits("{chart_header}{rows}") }) == [
    "2: the date 'soon' isn't a date such as 2026-03-01",
    "3: the change 'shut' isn't open, rename, move, merge, split or close",
    "4: the name is missing",
    "5: the parent column has to be empty for 'rename'",
    "6: a merge needs another unit to go into",
    "7: a split needs two or more different units to go into, as in A;B",
    "8: a split needs two or more different units to go into, as in A;B",
    "9: a split needs two or more different units to go into, as in A;B",
  ]
}

test "each kind of edit refuses every cell that it doesn't use" {
  rows: List<Text> = [
    "open,A,Alpha,,B",
    "rename,A,Alpha,B,",
    "rename,A,Alpha,,B",
    "move,A,Alpha,,",
    "move,A,,,B",
    "merge,A,Alpha,,B",
    "merge,A,,B,B",
    "split,A,Alpha,,B;C",
    "split,A,,B,B;C",
    "close,A,Alpha,,",
    "close,A,,B,",
    "close,A,,,B",
  ]
  for row in rows {
    found = problems(() => { _ = read_edits("{chart_header}2025-01-01,{row}") })
    expect found.size == 1 and found[0].contains("column has to be empty")
  }
}
