// The rows of a report, as a tree. A row counts the people in it and in every row below it.

// Row 0 is the whole organization, and someone who isn't employed is `outside` every row.
pub const root = 0
pub const outside = -1

pub type Tree { pub readonly parents: List<Int> = [outside] }
  claim @parents.size > 0 and @parents[root] == outside
  claim every row in 1..@parents.size { root <= @parents[row] < row }

pub fn Tree.new() -> Tree { Tree {} }

pub fn Tree.size(self) -> Size { @parents.size }

// Says whether `inner` is `row`, or a row somewhere below it.
pub spec fn Tree.holds(self, row: Int, inner: Int) -> Bool {
  decreases max(inner + 1, 0)
  claim if result { root <= row <= inner }
  claim if row == root and root <= inner < @size() { result }

  if not root <= inner < @size() { return false }
  inner == row or @holds(row, @parents[inner])
}

pub proof fn holding_is_transitive(tree: Tree, inner: Int) {
  decreases max(inner + 1, 0)
  claim every row: Int, middle: Int {
    if tree.holds(row, middle) and tree.holds(middle, inner) { tree.holds(row, inner) }
  }

  if root <= inner < tree.size() { holding_is_transitive(tree, tree.parents[inner]) }
}

// Says whether going between two rows takes a person into `row` from outside it.
pub spec fn Tree.enters(self, row: Int, from: Int, to: Int) -> Bool {
  @holds(row, to) and not @holds(row, from)
}

pub spec fn one_if(condition: Bool) -> Int {
  if condition { 1 } else { 0 }
}

// Returns the new row.
pub fn Tree.add_row(edit self, parent: Int) -> Int {
  require root <= parent < @size()
  claim every row: Int, inner: Int {
    if inner < result { @holds(row, inner) == (old self).holds(row, inner) }
  } by {
    later_rows_change_nothing(old self, self, row, inner)
  }

  @parents.push(parent)
  @parents.size - 1
}

proof fn later_rows_change_nothing(before: Tree, after: Tree, row: Int, inner: Int) {
  require before.size() <= after.size()
  require every at, parent in before.parents { after.parents[at] == parent }
  decreases max(inner + 1, 0)
  claim if inner < before.size() { after.holds(row, inner) == before.holds(row, inner) }

  if root <= inner < before.size() {
    later_rows_change_nothing(before, after, row, before.parents[inner])
  }
}

// Returns the lowest row that holds both.
pub fn Tree.common_row(self, first: Int, second: Int) -> Int {
  require root <= first < @size(), root <= second < @size()
  claim root <= result < @size()
  claim every row: Int {
    @holds(row, result) == (@holds(row, first) and @holds(row, second))
  }

  var a = first, b = second
  while a != b {
    invariant every row: Int {
      (@holds(row, a) and @holds(row, b)) == (@holds(row, first) and @holds(row, second))
    }

    if a > b { a = @parents[a] } else { b = @parents[b] }
  }

  a
}

// A number for each row.
pub type Tally { counts: Map<Int, Int> = Map() }

pub fn Tally.new() -> Tally {
  claim every row: Int { result.at(row) == 0 }

  Tally {}
}

pub fn Tally.at(self, row: Int) -> Int { @counts.get(row) else 0 }

// Adds one for each row that a person enters by going between these two. Swapping them gives the
// rows that the person leaves.
pub fn Tally.count_entry(edit self, tree: Tree, from: Int, to: Int) {
  require outside <= from < tree.size(), outside <= to < tree.size()
  claim every row: Int {
    @at(row) == (old self).at(row) + one_if(tree.enters(row, from, to))
  }

  // Parents come before their children, so the later of two rows can't hold the other.
  var origin = from, destination = to
  while origin != destination {
    invariant every row: Int {
      @at(row) + one_if(tree.enters(row, origin, destination))
        == (old self).at(row) + one_if(tree.enters(row, from, to))
    }

    if origin > destination {
      origin = tree.parents[origin]
    } else {
      @counts.get_or_insert(destination, 0) += 1
      destination = tree.parents[destination]
    }
  }
}

// Adds one for a row and for each row above it.
pub fn Tally.count_in(edit self, tree: Tree, inner: Int) {
  claim every row: Int {
    @at(row) == (old self).at(row) + one_if(tree.holds(row, inner))
  }

  @count_entry(tree, outside, inner)
}

// One of several tallies, and its number for a row.
pub data Leader { position: Int, count: Int }

// Says whether this is the largest of the counts, or the first of those that tie. There's none if
// nothing was counted.
pub spec fn is_leader(leader: Leader?, counts: [Int]) -> Bool {
  top = leader else return every count in counts { count <= 0 }
  top.count > 0 and counts.get(top.position) == top.count and every at, count in counts {
    if at < top.position { count < top.count } else { count <= top.count }
  }
}

// Finds the tally that leads at each row.
pub fn leaders(tallies: [Tally]) -> Map<Int, Leader> {
  claim every row: Int {
    is_leader(result.get(row), tallies.map(tally => tally.at(row)))
  }

  var found = Map<Int, Leader>()
  for position, tally in tallies {
    for row, count in tally.counts {
      if count > (found.get(row)?.count else 0) { found[row] = Leader { position, count } }
    }
  }

  found
}

// Lists each row, with its depth, ahead of the rows below it. Siblings are in order of `key`.
pub fn Tree.in_reading_order<K: Ordered + Owned>(self, key: fn(Int) -> K) -> List<(Int, Int)> {
  var children = List.filled(@size(), List<Int>())
  for row in 1..@size() { children[@parents[row]].push(row) }

  var ordered = List<(Int, Int)>(), pending: List<(Int, Int)> = [(root, 0)]
  while pending.pop() is some((row, depth)) {
    ordered.push((row, depth))
    for child in reverse children[row].sorted_by(each => key(each)) {
      pending.push((child, depth + 1))
    }
  }

  ordered
}
