// Row 1 holds 3 and 4, and row 2 holds 5.
fn sample() -> Tree {
  var tree = Tree.new()
  for parent in [0, 0, 1, 1, 2] { _ = tree.add_row(parent) }
  tree
}

fn rows_entered(from: Int, to: Int) -> List<Int> {
  var tally = Tally.new()
  tally.count_entry(sample(), from, to)
  [0, 1, 2, 3, 4, 5].filter(row => tally.at(row) == 1)
}

expect rows_entered(outside, 3) == [0, 1, 3]
expect rows_entered(3, 4) == [4]
expect rows_entered(3, 5) == [2, 5]
expect rows_entered(1, 3) == [3]
expect rows_entered(3, 1) == []
expect rows_entered(3, outside) == []

expect sample().common_row(3, 4) == 1
expect sample().common_row(3, 1) == 1
expect sample().common_row(3, 5) == root

expect sample().in_reading_order(row => "{9 - row}")
  == [(0, 0), (2, 1), (5, 2), (1, 1), (4, 2), (3, 2)]
