// Puts the figures into tables.
import unicode
import ./breakdown { all_kinds }
import ./days { Day, Period }
import ./employment { Employment }
import ./headcount { Headcount, departs_from }
import ./leaving { Kind, Reasons }
import ./retention { Milestone, Outcome, has_totals, is_starter, left_before }
import ./together { TogetherRow }
import ./tree { Leader, Tally }
import ./views { View }

pub type Report {
  view: View,
  period: Period,
  today: Day,
  pub readonly movements: Headcount,
  early_departures: Tally,
  outcomes: List<Outcome>,    // One for each milestone.
  explanation: Explanation?,  // It's none without --reasons.
}

// Why people left.
data Explanation {
  reasons: Reasons,
  departures: List<Tally>,        // One for each kind.
  early_departures: List<Tally>,  // The same.
  top_reasons: Map<Int, Leader>,  // By row.
}

fn Explanation.new(
  staff: [Employment],
  view: View,
  period: Period,
  reasons: Reasons,
) -> Explanation {
  claim result.has_totals(staff, period)
  claim every row: Int {
    all_kinds(result.departures, row)
      == staff.count(person => departs_from(person, view, period, row))
  }

  claim every row: Int {
    all_kinds(result.early_departures, row) == staff.count(
      person => is_starter(person, view, period, row) and left_before(person, :year_1)
    )
  }

  Explanation {
    reasons,
    departures: breakdown.by_kind(staff, view, period, :in_period),
    early_departures: breakdown.by_kind(staff, view, period, :in_first_year),
    top_reasons: breakdown.top_reasons(staff, view, period, reasons),
  }
}

// Says whether the whole organization's figures are right. No chart comes into them.
spec fn Explanation.has_totals(self, staff: [Employment], period: Period) -> Bool {
  counts = range_list(0, @reasons.listed.size).map(
    position => staff.count(
      person => period.has(person.start)
        and left_before(person, :year_1)
        and breakdown.is_lost_for(person, position)
    )
  )

  tree.is_leader(@top_reasons.get(tree.root), counts) and every at, kind in Kind.all {
    @departures.get(at) is some(left)
      and @early_departures.get(at) is some(early)
      and left.at(tree.root) == staff.count(
        person => person.departure is some(day) and period.has(day) and person.why_left.kind == kind
      )
      and early.at(tree.root) == staff.count(
        person => period.has(person.start)
          and left_before(person, :year_1)
          and person.why_left.kind == kind
      )
  }
}

pub fn Report.new(
  staff: [Employment],
  take view: View,
  period: Period,
  today: Day,
  reasons: Reasons?,
) -> Report {
  // The figures that the table's columns pick out balance, on every row.
  claim every row: Int {
    figure(result.movements, :opening, row)
        + figure(result.movements, :hires, row)
        + figure(result.movements, :rehires, row)
        + figure(result.movements, :transfers_in, row)
        + figure(result.movements, :reorganized_in, row)
        - figure(result.movements, :departures, row)
        - figure(result.movements, :transfers_out, row)
        - figure(result.movements, :reorganized_out, row)
      == figure(result.movements, :closing, row)
  }

  // No total in either table depends on the view, so choosing the other chart can't change one.
  claim every column: Column {
    figure(result.movements, column, tree.root) == total(staff, period, column)
  }

  claim result.early_departures.at(tree.root)
    == staff.count(person => period.has(person.start) and left_before(person, :year_1))
  claim result.outcomes.size == Milestone.all.size
  claim every at, outcome in result.outcomes {
    has_totals(outcome, staff, period, Milestone.all[at], today)
  }

  // On every row, the five kinds add up to the figure that they divide.
  claim (result.explanation is none) == (reasons is none)
  claim if result.explanation is some(why) {
    every row: Int {
      all_kinds(why.departures, row) == figure(result.movements, :departures, row)
        and all_kinds(why.early_departures, row) == result.early_departures.at(row)
    }
  }

  // Nor does the view come into the whole organization's kinds, or its top reason.
  claim if result.explanation is some(why) { why.has_totals(staff, period) }

  movements = headcount.count(staff, view, period)
  early_departures = retention.early_departures(staff, view, period)
  outcomes = Milestone.all.map(each => retention.at_milestone(staff, view, period, each, today))
  explanation: Explanation? = if reasons is some(list) {
    Explanation(staff, view, period, list)
  } else {
    none
  }

  Report { view, period, today, movements, early_departures, outcomes, explanation }
}

// A heading takes two lines, to keep the table narrow.
table Column       | upper: Str | lower: Str {
  opening          | ""         | "Opening"
  hires            | ""         | "Hires"
  rehires          | ""         | "Rehires"
  transfers_in     | "Transfer" | "in"
  reorganized_in   | "Reorg"    | "in"
  departures       | ""         | "Departures"
  transfers_out    | "Transfer" | "out"
  reorganized_out  | "Reorg"    | "out"
  closing          | ""         | "Closing"
  transfers_within | "Transfer" | "within"
  conversions      | ""         | "Conversions"
}

fn figure(movements: Headcount, column: Column, row: Int) -> Int {
  match column {
    :opening => movements.opening.at(row)
    :hires => movements.hires.at(row)
    :rehires => movements.rehires.at(row)
    :transfers_in => movements.transfers_in.at(row)
    :reorganized_in => movements.reorganized_in.at(row)
    :departures => movements.departures.at(row)
    :transfers_out => movements.transfers_out.at(row)
    :reorganized_out => movements.reorganized_out.at(row)
    :closing => movements.closing.at(row)
    :transfers_within => movements.transfers_within.at(row)
    :conversions => movements.conversions.at(row)
  }
}

// A figure for the whole organization, which no move enters or leaves.
spec fn total(staff: [Employment], period: Period, column: Column) -> Int {
  match column {
    :opening => staff.count(person => person.is_employed_on(period.from - 1))
    :hires => staff.count(person => not person.is_rehire and period.has(person.start))
    :rehires => staff.count(person => person.is_rehire and period.has(person.start))
    :transfers_in | :reorganized_in | :transfers_out | :reorganized_out => 0
    :departures => staff.count(person => person.departure is some(day) and period.has(day))
    :closing => staff.count(person => person.is_employed_on(period.to))
    :transfers_within => staff.sum(
      person => person.moves.count(move => move.cause == :transfer and period.has(move.day))
    )
    :conversions => staff.sum(person => person.conversions.count(each => period.has(each.day)))
  }
}

// Lists the rows that had anyone, with their depths. The total is always there.
fn Report.shown_rows(self) -> List<(Int, Int)> {
  ordered = @view.tree.in_reading_order(row => {
    label = @view.labels[row]
    (unicode.name_key(label.name), copy label.code)
  })

  ordered.filter(((row, _)) => row == tree.root or @movements.has_anyone(row))
}

pub fn Report.as_text(self, together: TogetherRow?) -> Text {
  span = "from {days.show(@period.from)} to {days.show(@period.to)}"
  text = [
    "Headcount {span}, under {@view.title}\n",
    @headcount_table(together),
    "Retention of those who started {span}, as of {days.show(@today)}\n",
    @retention_table(together),
    "Starters count for the unit that hired them, and only at milestones they've had time to reach.\n",
  ].join("\n")
  if @explanation is none { return text }
  text
    + [
      "Planned ends and layoffs are left out of the milestones that they cut short.\n",
      "Why people left {span}\n",
      @departures_table(together),
      "Why those who started {span} left in their first year\n",
      @early_departures_table(together),
    ].join("\n")
}

fn Report.headcount_table(self, together: TogetherRow?) -> Text {
  headings: List<List<Text>> = [
    line("", Column.all.map(column => copy column.upper)),
    line("Unit", Column.all.map(column => copy column.lower)),
  ]
  align(headings + @body(together, headcount_cells, _ => true))
}

fn Report.retention_table(self, together: TogetherRow?) -> Text {
  headings: List<List<Text>> = [
    line("", ["", "Left in"]) + Milestone.all.map(_ => copy "Still here"),
    line("Unit", ["Started", "first year"]) + Milestone.all.map(each => "at {each.title}"),
  ]
  align(headings + @body(together, retention_cells, row => @started(row) > 0))
}

fn Report.departures_table(self, together: TogetherRow?) -> Text {
  body = @body(together, departure_cells, row => @movements.departures.at(row) > 0)
  align([kind_headings("Departures")] + body)
}

fn Report.early_departures_table(self, together: TogetherRow?) -> Text {
  body = @body(together, early_departure_cells, row => @early_departures.at(row) > 0)
  align([kind_headings("Left") + ["Top reason"]] + body, last: :left)
}

// Returns the lines below a table's headings.
fn Report.body(
  self,
  together: TogetherRow?,
  cells: fn(Report, Int) -> List<Text>,
  is_wanted: fn(Int) -> Bool,
) -> List<List<Text>> {
  var lines = List<List<Text>>()
  for (row, depth) in @shown_rows() {
    if row == tree.root or is_wanted(row) {
      lines.push(line(@caption(row, depth), cells(self, row)))
    }
  }

  if together is some(last) { lines.push(line(last.caption, cells(last.report, last.row))) }

  lines
}

fn headcount_cells(report: Report, row: Int) -> List<Text> {
  Column.all.map(column => figure(report.movements, column, row).with_commas())
}

fn retention_cells(report: Report, row: Int) -> List<Text> {
  [report.started(row).with_commas(), report.early_departures.at(row).with_commas()]
    + report.outcomes.map(outcome => share(outcome, row))
}

fn departure_cells(report: Report, row: Int) -> List<Text> {
  kind_cells(report.movements.departures.at(row), report.why().departures, row)
}

fn early_departure_cells(report: Report, row: Int) -> List<Text> {
  kind_cells(report.early_departures.at(row), report.why().early_departures, row)
    + [report.why().top_reason(row)]
}

fn Report.started(self, row: Int) -> Int { @movements.hires.at(row) + @movements.rehires.at(row) }

fn Report.why(self) -> read Explanation {
  @explanation else panic("the tables of why people left are only printed with --reasons")
}

fn Explanation.top_reason(self, row: Int) -> Text {
  top = @top_reasons.get(row) else return "-"
  "{@reasons.listed[top.position].wording} ({top.count.with_commas()})"
}

fn kind_headings(total_heading: Str) -> List<Text> {
  line("Unit", [total_heading]) + Kind.all.map(kind => copy kind.title)
}

fn kind_cells(left: Int, by_kind: [Tally], row: Int) -> List<Text> {
  [left.with_commas()] + by_kind.map(tally => tally.at(row).with_commas())
}

fn share(outcome: Outcome, row: Int) -> Text {
  retained = outcome.retained.at(row)
  eligible = outcome.eligible.at(row)
  if eligible == 0 { return "-" }
  percent = "{retention.percent(retained, eligible)}%"
  "{retained.with_commas()}/{eligible.with_commas()} {percent.pad_start(4)}"
}

// The code tells apart units that share a name, and is how the list of changes refers to them.
fn Report.caption(self, row: Int, depth: Int) -> Text {
  label = @view.labels[row]
  code = if row == tree.root { "" } else { " [{label.code}]" }
  notes = if label.notes.is_empty() { "" } else { " ({label.notes.join(", ")})" }
  "{"  ".repeat(depth)}{label.name}{code}{notes}"
}

fn line(caption: Str, cells: [Text]) -> List<Text> {
  var whole: List<Text> = [caption]
  whole.extend(cells)
  whole
}

// The captions are aligned to the left, and the figures to the right.
fn align(lines: [List<Text>], last: unicode.Align = :right) -> Text {
  var alignments = List.filled(lines[0].size, unicode.Align.right)
  alignments[0] = :left
  alignments[alignments.size - 1] = last
  unicode.format_table(lines, alignments)
}
