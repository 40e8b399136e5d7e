// Divides each row's departures by why people left.
import ./days { Period }
import ./employment { Employment }
import ./headcount { departs_from }
import ./leaving { Kind, Reasons }
import ./retention { is_starter, left_before }
import ./tree { Leader, Tally }
import ./views { View }

// The headcount table's Departures, or the retention table's Left in first year.
pub type Leavers = in_period | in_first_year

pub spec fn Leavers.includes(
  self,
  person: Employment,
  view: View,
  period: Period,
  row: Int,
) -> Bool {
  match self {
    :in_period => departs_from(person, view, period, row)
    :in_first_year => is_starter(person, view, period, row) and left_before(person, :year_1)
  }
}

// Returns the lowest row that counts the person, if they're one of these leavers.
fn Leavers.row_of(self, person: Employment, view: View, period: Period) -> Int? {
  gone = try person.departure
  match self {
    :in_period if period.has(gone) => view.row_of(person.last_place())
    :in_first_year if period.has(person.start) and retention.left_early(person) =>
      view.row_of(person.hired_into)
    else => none
  }
}

// Returns a tally for each kind.
pub fn by_kind(staff: [Employment], view: View, period: Period, leavers: Leavers) -> List<Tally> {
  Kind.all.map(kind => count_kind(staff, view, period, leavers, kind))
}

fn count_kind(
  staff: [Employment],
  view: View,
  period: Period,
  leavers: Leavers,
  kind: Kind,
) -> Tally {
  claim every row: Int {
    result.at(row) == staff.count(
      person => leavers.includes(person, view, period, row) and person.why_left.kind == kind
    )
  }

  var tally = Tally.new()
  for person in staff {
    if person.why_left.kind == kind and leavers.row_of(person, view, period) is some(row) {
      tally.count_in(view.tree, row)
    }
  }

  tally
}

// Finds each row's commonest reason among those who resigned or were dismissed in their first year.
// A leader's position is that reason's in the list.
pub fn top_reasons(
  staff: [Employment],
  view: View,
  period: Period,
  reasons: Reasons,
) -> Map<Int, Leader> {
  tree.leaders(by_reason(staff, view, period, reasons))
}

fn by_reason(staff: [Employment], view: View, period: Period, reasons: Reasons) -> List<Tally> {
  var tallies = List.filled(reasons.listed.size, Tally.new())
  for person in staff {
    if person.why_left.kind is :resigned | :dismissed
        and person.why_left.reason is some(id)
        and Leavers.in_first_year.row_of(person, view, period) is some(row) {
      tallies[Int(id)].count_in(view.tree, row)
    }
  }

  tallies
}
