// Prints the figures as tables. Nothing here is proved: the claims end in figures.stet.
import unicode
import ./days { Day, Period }
import ./figures { Column, Explanation, Figures, figure }
import ./leaving { Kind }
import ./retention { Milestone, Outcome }
import ./together { TogetherRow }
import ./tree { Tally }
import ./views { Label, View }

// `counted` has the figures for the view's rows. Any Together row ends each table.
pub fn as_text(
  view: View,
  counted: Figures,
  together: TogetherRow?,
  period: Period,
  today: Day,
) -> Text {
  var tables = Tables {}
  for (row, depth) in shown_rows(view, counted) {
    tables.add_row(caption_of(view.labels[row], depth), counted, row, is_total: row == tree.root)
  }

  if together is some(last) {
    tables.add_row(last.caption, last.figures, last.row, is_total: true)
  }

  span = "from {days.show(period.from)} to {days.show(period.to)}"
  text = [
    "Headcount {span}, under {view.title}\n",
    headcount_table(tables.headcount),
    "Retention of those who started {span}, as of {days.show(today)}\n",
    retention_table(tables.retention),
    "Starters count for the unit that hired them, and only at milestones they've had time to reach.\n",
  ].join("\n")
  if counted.explanation is none { return text }
  text
    + [
      "Planned ends and layoffs are left out of the milestones that they cut short.\n",
      "Why people left {span}\n",
      departures_table(tables.departures),
      "Why those who started {span} left in their first year\n",
      early_departures_table(tables.early_departures),
    ].join("\n")
}

// Lists the rows that had anyone, with their depths. The whole organization is always there.
fn shown_rows(view: View, counted: Figures) -> List<(Int, Int)> {
  ordered = view.tree.in_reading_order(row => {
    label = view.labels[row]
    (unicode.name_key(label.name), copy label.code)
  })

  ordered.filter(((row, _)) => row == tree.root or counted.movements.has_anyone(row))
}

// A caption, and then the cells beside it.
type Line = List<Text>

// The lines below each table's headings. The last two have none without --reasons.
type Tables {
  headcount: List<Line> = [],
  retention: List<Line> = [],
  departures: List<Line> = [],
  early_departures: List<Line> = [],
}

// A total goes in every table, and a unit only in those that count someone in it.
fn Tables.add_row(edit self, caption: Str, counted: Figures, row: Int, is_total: Bool) {
  @headcount.push(
    line(caption, Column.all.map(column => figure(counted.movements, column, row).with_commas()))
  )

  started = counted.movements.hires.at(row) + counted.movements.rehires.at(row)
  left_early = counted.early_departures.at(row)
  if is_total or started > 0 {
    shares = counted.outcomes.map(outcome => share(outcome, row))
    @retention.push(line(caption, [started.with_commas(), left_early.with_commas()] + shares))
  }

  why = counted.explanation else return
  left = counted.movements.departures.at(row)
  if is_total or left > 0 {
    @departures.push(line(caption, kind_cells(left, why.departures, row)))
  }

  if is_total or left_early > 0 {
    cells = kind_cells(left_early, why.early_departures, row) + [top_reason(why, row)]
    @early_departures.push(line(caption, cells))
  }
}

fn headcount_table(take body: List<Line>) -> Text {
  headings: List<Line> = [
    line("", Column.all.map(column => copy heading(column).0)),
    line("Unit", Column.all.map(column => copy heading(column).1)),
  ]
  align(headings + body)
}

// A heading takes two lines, to keep the table narrow.
table heading(column: Column) -> (Str, Str) {
  :opening          => ("", "Opening")
  :hires            => ("", "Hires")
  :rehires          => ("", "Rehires")
  :transfers_in     => ("Transfer", "in")
  :reorganized_in   => ("Reorg", "in")
  :departures       => ("", "Departures")
  :transfers_out    => ("Transfer", "out")
  :reorganized_out  => ("Reorg", "out")
  :closing          => ("", "Closing")
  :transfers_within => ("Transfer", "within")
  :conversions      => ("", "Conversions")
}

fn retention_table(take body: List<Line>) -> Text {
  headings: List<Line> = [
    line("", ["", "Left in"]) + Milestone.all.map(_ => copy "Still here"),
    line("Unit", ["Started", "first year"]) + Milestone.all.map(each => "at {each.title}"),
  ]
  align(headings + body)
}

fn departures_table(take body: List<Line>) -> Text { align([kind_headings("Departures")] + body) }

fn early_departures_table(take body: List<Line>) -> Text {
  align([kind_headings("Left") + ["Top reason"]] + body, last: :left)
}

fn top_reason(why: Explanation, row: Int) -> Text {
  top = why.top_reasons.get(row) else return "-"
  "{why.reasons.listed[top.position].wording} ({top.count.with_commas()})"
}

fn kind_headings(total_heading: Str) -> Line {
  line("Unit", [total_heading]) + Kind.all.map(kind => copy kind.title)
}

fn kind_cells(left: Int, by_kind: [Tally], row: Int) -> List<Text> {
  [left.with_commas()] + by_kind.map(tally => tally.at(row).with_commas())
}

fn share(outcome: Outcome, row: Int) -> Text {
  retained = outcome.retained.at(row)
  eligible = outcome.eligible.at(row)
  if eligible == 0 { return "-" }
  percent = "{retention.percent(retained, eligible)}%"
  "{retained.with_commas()}/{eligible.with_commas()} {percent.pad_start(4)}"
}

// The code tells apart units that share a name, and is how the list of changes refers to them.
fn caption_of(label: Label, depth: Int) -> Text {
  code = if label.code.is_empty() { "" } else { " [{label.code}]" }
  notes = if label.notes.is_empty() { "" } else { " ({label.notes.join(", ")})" }
  "{"  ".repeat(depth)}{label.name}{code}{notes}"
}

fn line(caption: Str, cells: [Text]) -> Line {
  var whole: Line = [caption]
  whole.extend(cells)
  whole
}

// The captions are aligned to the left, and the figures to the right.
fn align(lines: [Line], last: unicode.Align = :right) -> Text {
  var alignments = List.filled(lines[0].size, unicode.Align.right)
  alignments[0] = :left
  alignments[alignments.size - 1] = last
  unicode.format_table(lines, alignments)
}
