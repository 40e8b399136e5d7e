// Counts all of a report's figures, for each row of a view. This is the last step that's proved.
import ./breakdown { all_kinds }
import ./days { Day, Period }
import ./employment { Employment }
import ./headcount { Headcount, departs_from }
import ./leaving { Kind, Reasons }
import ./retention { Milestone, Outcome, has_totals, is_starter, left_before }
import ./tree { Leader, Tally }
import ./views { View }

pub type Figures {
  pub readonly movements: Headcount,
  pub readonly early_departures: Tally,
  pub readonly outcomes: List<Outcome>,    // One for each milestone.
  pub readonly explanation: Explanation?,  // It's none without --reasons.
}

// Why people left.
pub data Explanation {
  reasons: Reasons,
  departures: List<Tally>,        // One for each kind.
  early_departures: List<Tally>,  // The same.
  top_reasons: Map<Int, Leader>,  // By row.
}

fn Explanation.new(
  staff: [Employment],
  view: View,
  period: Period,
  reasons: Reasons,
) -> Explanation {
  claim result.has_totals(staff, period)
  claim every row: Int {
    all_kinds(result.departures, row)
      == staff.count(person => departs_from(person, view, period, row))
  }

  claim every row: Int {
    all_kinds(result.early_departures, row) == staff.count(
      person => is_starter(person, view, period, row) and left_before(person, :year_1)
    )
  }

  Explanation {
    reasons,
    departures: breakdown.by_kind(staff, view, period, :in_period),
    early_departures: breakdown.by_kind(staff, view, period, :in_first_year),
    top_reasons: breakdown.top_reasons(staff, view, period, reasons),
  }
}

// Says whether the whole organization's figures are right. No chart comes into them.
spec fn Explanation.has_totals(self, staff: [Employment], period: Period) -> Bool {
  counts = range_list(0, @reasons.listed.size).map(
    position => staff.count(
      person => period.has(person.start)
        and left_before(person, :year_1)
        and breakdown.is_lost_for(person, position)
    )
  )

  tree.is_leader(@top_reasons.get(tree.root), counts) and every at, kind in Kind.all {
    @departures.get(at) is some(left)
      and @early_departures.get(at) is some(early)
      and left.at(tree.root) == staff.count(
        person => person.departure is some(day) and period.has(day) and person.why_left.kind == kind
      )
      and early.at(tree.root) == staff.count(
        person => period.has(person.start)
          and left_before(person, :year_1)
          and person.why_left.kind == kind
      )
  }
}

pub fn Figures.new(
  staff: [Employment],
  view: View,
  period: Period,
  today: Day,
  reasons: Reasons?,
) -> Figures {
  // The figures that the table's columns pick out balance, on every row.
  claim every row: Int {
    figure(result.movements, :opening, row)
        + figure(result.movements, :hires, row)
        + figure(result.movements, :rehires, row)
        + figure(result.movements, :transfers_in, row)
        + figure(result.movements, :reorganized_in, row)
        - figure(result.movements, :departures, row)
        - figure(result.movements, :transfers_out, row)
        - figure(result.movements, :reorganized_out, row)
      == figure(result.movements, :closing, row)
  }

  // No total in either table depends on the view, so choosing the other chart can't change one.
  claim every column: Column {
    figure(result.movements, column, tree.root) == total(staff, period, column)
  }

  claim result.early_departures.at(tree.root)
    == staff.count(person => period.has(person.start) and left_before(person, :year_1))
  claim result.outcomes.size == Milestone.all.size
  claim every at, outcome in result.outcomes {
    has_totals(outcome, staff, period, Milestone.all[at], today)
  }

  // On every row, the five kinds add up to the figure that they divide.
  claim (result.explanation is none) == (reasons is none)
  claim if result.explanation is some(why) {
    every row: Int {
      all_kinds(why.departures, row) == figure(result.movements, :departures, row)
        and all_kinds(why.early_departures, row) == result.early_departures.at(row)
    }
  }

  // Nor does the view come into the whole organization's kinds, or its top reason.
  claim if result.explanation is some(why) { why.has_totals(staff, period) }

  movements = headcount.count(staff, view, period)
  early_departures = retention.early_departures(staff, view, period)
  outcomes = Milestone.all.map(each => retention.at_milestone(staff, view, period, each, today))
  explanation: Explanation? = if reasons is some(list) {
    Explanation(staff, view, period, list)
  } else {
    none
  }

  Figures { movements, early_departures, outcomes, explanation }
}

// The headcount table's columns, in order.
pub type Column =
  | opening
  | hires
  | rehires
  | transfers_in
  | reorganized_in
  | departures
  | transfers_out
  | reorganized_out
  | closing
  | transfers_within
  | conversions

pub fn figure(movements: Headcount, column: Column, row: Int) -> Int {
  match column {
    :opening => movements.opening.at(row)
    :hires => movements.hires.at(row)
    :rehires => movements.rehires.at(row)
    :transfers_in => movements.transfers_in.at(row)
    :reorganized_in => movements.reorganized_in.at(row)
    :departures => movements.departures.at(row)
    :transfers_out => movements.transfers_out.at(row)
    :reorganized_out => movements.reorganized_out.at(row)
    :closing => movements.closing.at(row)
    :transfers_within => movements.transfers_within.at(row)
    :conversions => movements.conversions.at(row)
  }
}

// A figure for the whole organization, which no move enters or leaves.
spec fn total(staff: [Employment], period: Period, column: Column) -> Int {
  match column {
    :opening => staff.count(person => person.is_employed_on(period.from - 1))
    :hires => staff.count(person => not person.is_rehire and period.has(person.start))
    :rehires => staff.count(person => person.is_rehire and period.has(person.start))
    :transfers_in | :reorganized_in | :transfers_out | :reorganized_out => 0
    :departures => staff.count(person => person.departure is some(day) and period.has(day))
    :closing => staff.count(person => person.is_employed_on(period.to))
    :transfers_within => staff.sum(
      person => person.moves.count(move => move.cause == :transfer and period.has(move.day))
    )
    :conversions => staff.sum(person => person.conversions.count(each => period.has(each.day)))
  }
}
