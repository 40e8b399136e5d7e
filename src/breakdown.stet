// Divides each row's departures by why people left.
import ./days { Period }
import ./employment { Employment }
import ./headcount { departs_from }
import ./leaving { Kind, Reasons }
import ./retention { is_starter, left_before }
import ./tree { Leader, Tally }
import ./views { View }

// The headcount table's Departures, or the retention table's Left in first year.
pub type Leavers = in_period | in_first_year

pub spec fn Leavers.includes(
  self,
  person: Employment,
  view: View,
  period: Period,
  row: Int,
) -> Bool {
  match self {
    :in_period => departs_from(person, view, period, row)
    :in_first_year => is_starter(person, view, period, row) and left_before(person, :year_1)
  }
}

// Returns the lowest row that counts the person, if they're one of these leavers.
fn Leavers.row_of(self, person: Employment, view: View, period: Period) -> Int? {
  gone = try person.departure
  match self {
    :in_period if period.has(gone) => view.row_of(person.last_place())
    :in_first_year if period.has(person.start) and retention.left_early(person) =>
      view.row_of(person.hired_into)
    else => none
  }
}

spec fn Leavers.of_kind(
  self,
  staff: [Employment],
  view: View,
  period: Period,
  row: Int,
  kind: Kind,
) -> Int {
  staff.count(person => @includes(person, view, period, row) and person.why_left.kind == kind)
}

// Adds up a row's five kinds.
pub spec fn all_kinds(tallies: [Tally], row: Int) -> Int? {
  [resigned, dismissed, unknown, planned, layoff] = tallies else return none
  resigned.at(row) + dismissed.at(row) + unknown.at(row) + planned.at(row) + layoff.at(row)
}

// Returns a tally for each kind.
pub fn by_kind(staff: [Employment], view: View, period: Period, leavers: Leavers) -> List<Tally> {
  claim result.size == Kind.all.size
  claim every at, tally in result {
    every row: Int {
      tally.at(row) == leavers.of_kind(staff, view, period, row, Kind.all[at])
    }
  }

  // Nobody is missed, or counted under two kinds.
  claim every row: Int {
    all_kinds(result, row) == staff.count(person => leavers.includes(person, view, period, row))
  }

  Kind.all.map(kind => count_kind(staff, view, period, leavers, kind))
}

fn count_kind(
  staff: [Employment],
  view: View,
  period: Period,
  leavers: Leavers,
  kind: Kind,
) -> Tally {
  claim every row: Int {
    result.at(row) == leavers.of_kind(staff, view, period, row, kind)
  }

  var tally = Tally.new()
  for person in staff {
    if person.why_left.kind == kind and leavers.row_of(person, view, period) is some(row) {
      tally.count_in(view.tree, row)
    }
  }

  tally
}

// For each listed reason, how many of a row's starters resigned or were dismissed for it in their
// first year.
pub spec fn reason_counts(
  staff: [Employment],
  view: View,
  period: Period,
  reasons: Reasons,
  row: Int,
) -> [Int] {
  range_list(0, reasons.listed.size).map(
    position => staff.count(
      person => Leavers.in_first_year.includes(person, view, period, row)
        and is_lost_for(person, position)
    )
  )
}

pub spec fn is_lost_for(person: Employment, position: Int) -> Bool {
  person.why_left.kind is :resigned | :dismissed
    and person.why_left.reason is some(id)
    and Int(id) == position
}

// Finds each row's commonest reason among those who resigned or were dismissed in their first year.
// A leader's position is that reason's in the list.
pub fn top_reasons(
  staff: [Employment],
  view: View,
  period: Period,
  reasons: Reasons,
) -> Map<Int, Leader> {
  claim every row: Int {
    tree.is_leader(result.get(row), reason_counts(staff, view, period, reasons, row))
  }

  tree.leaders(by_reason(staff, view, period, reasons))
}

fn by_reason(staff: [Employment], view: View, period: Period, reasons: Reasons) -> List<Tally> {
  claim result.size == reasons.listed.size
  claim every position, tally in result {
    every row: Int {
      tally.at(row) == staff.count(
        person => Leavers.in_first_year.includes(person, view, period, row)
          and is_lost_for(person, position)
      )
    }
  }

  var tallies = List.filled(reasons.listed.size, Tally.new())
  for person in staff {
    if person.why_left.kind is :resigned | :dismissed
        and person.why_left.reason is some(id)
        and Leavers.in_first_year.row_of(person, view, period) is some(row) {
      tallies[Int(id)].count_in(view.tree, row)
    }
  }

  tallies
}
