// Works out the report for a simulated company, slowly and straight from README.md's words. It uses
// none of the program's code.
import time { Date }
import ./simulation { Company, Event, Exit, Route, State, later, reasons }

pub data Question {
  from: Date,
  to: Date,
  today: Date,
  is_todays_chart: Bool,
  has_reasons: Bool = false,
  together: List<Text> = [],
}

// Maps each row's route to its caption and its cells, with single spaces between them.
pub data Tables {
  headcount: Map<Route, Text> = Map(),
  retention: Map<Route, Text> = Map(),
  why_left: Map<Route, Text> = Map(),
  why_left_early: Map<Route, Text> = Map(),
}

pub fn expected_tables(company: Company, question: Question) -> Tables {
  model = Model { company, question, today: state_on(company, question.today) }
  var rows = Set.of<Route>([["Whole"]])
  for event in company.events {
    if event.date > question.to { break }
    route = model.restated(event.to)
    for size in 1..=route.size { _ = rows.add(route[..size]) }
  }

  if question.together != [] { _ = rows.add([question.together.join(", ")]) }

  var tables = Tables {}
  for row in rows {
    figures = model.headcount(row)
    if row.size == 1 or figures.any(figure => figure != 0) {
      tables.headcount[row] = "{model.caption(row)} {figures.map(figure => "{figure}").join(" ")}"
    }

    cells = model.retention(row)
    if row.size == 1 or cells[0] != "0" {
      tables.retention[row] = "{model.caption(row)} {cells.join(" ")}"
    }

    if not question.has_reasons { continue }
    exits = model.exits(row)
    if row.size == 1 or exits != [] {
      tables.why_left[row] = "{model.caption(row)} {model.by_kind(exits)}"
    }

    early = model.early_exits(row)
    if row.size == 1 or early != [] {
      tables.why_left_early[row] =
        "{model.caption(row)} {model.by_kind(early)} {model.top_reason(early)}"
    }
  }

  tables
}

// The row for the listed units is beside the whole organization's, and is known by all their codes.
pub fn is_together(row: Route) -> Bool { row[0] != "Whole" }

// Lists the codes that --together accepts.
pub fn listable_codes(company: Company, question: Question) -> List<Text> {
  model = Model { company, question, today: state_on(company, question.today) }
  model.today.teams.keys()
    .filter(code => not question.is_todays_chart or model.route_today(code).last() == code)
}

// Lists each departure up to today, as in "2024-03-01 ann (layoff)", if no job has a reason.
pub fn unexplained_exits(company: Company, today: Date) -> List<Text> {
  question = Question { from: today, to: today, today, is_todays_chart: true }
  model = Model { company, question, today: state_on(company, today) }
  company.exits
    .filter(exit => exit.date <= today)
    .map(exit => "{exit.date} {exit.name} ({model.kind_of(Exit { ..exit, reason: "" })})")
}

fn state_on(company: Company, date: Date) -> State {
  company.states.last_where(state => state.date <= date) else State { date }
}

type Model { company: read Company, question: Question, today: State }

fn Model.restated(self, route: Route) -> Route {
  if @question.is_todays_chart and route.last() is some(code) { @route_today(code) } else { route }
}

fn Model.route_today(self, code: Str) -> Route {
  if code == "" { return ["Whole"] }
  team = @today.teams[code]
  heirs = team.heirs.map(heir => @route_today(heir))
  if heirs.is_empty() { return @route_today(team.parent) + [code] }
  if heirs.all(heir => heir == heirs[0]) { return heirs[0] }

  var shared = copy heirs[0]
  while not heirs.all(heir => heir.first_items(shared.size) == shared) { _ = shared.pop() }
  shared + [code]
}

fn Model.caption(self, row: Route) -> Text {
  if is_together(row) { return "Together [{row[0]}]" }
  if row.size == 1 { return "Whole organization" }
  code = row[row.size - 1]
  (name, notes) = if @question.is_todays_chart { @label_today(code) } else { @label_then(row) }
  if notes.is_empty() { "{name} [{code}]" } else { "{name} [{code}] ({notes.join(", ")})" }
}

fn Model.label_today(self, code: Str) -> (Text, List<Text>) {
  team = @today.teams[code]
  if team.is_open { return (team.name, []) }
  (team.name, ["{if team.heirs.is_empty() { "closed" } else { "split" }} {@end_of(code)}"])
}

fn Model.label_then(self, row: Route) -> (Text, List<Text>) {
  code = row[row.size - 1]
  history = @company.states.filter(state => state.date <= @question.to and state.teams.has(code))
  stay = history.find_last_where(state => state.teams[code].is_open and state.route(code) == row)
  last_day = match stay {
    some(at) => history.get(at + 1).map(next => later(next.date, -1)) else @question.to
    none => later(@end_of(code), -1)  // It only passed through, on the day that it ended.
  }

  first_day = max(history[0].date, min(later(@question.from, -1), last_day))
  name = state_on(@company, last_day).teams[code].name
  first_name = state_on(@company, first_day).teams[code].name

  var notes = List<Text>()
  if first_name != name { notes.push("was {first_name}") }
  if last_day < @question.to { notes.push("until {last_day}") }
  (name, notes)
}

fn Model.end_of(self, code: Str) -> Date {
  ended = @company.states.first_where(state => state.teams.get(code)?.is_open == false)
  ended?.date else panic("it has ended")
}

fn Model.holds(self, row: Route, route: Route) -> Bool {
  if is_together(row) {
    return @restated(route).any(code => @question.together.has(code))
  }

  @restated(route).first_items(row.size) == row
}

fn Model.present(self, row: Route, date: Date) -> Int {
  state_on(@company, date).workers.count((_, worker) => @holds(row, worker.route))
}

fn Model.happened(self, row: Route, kind: Str, was_in: Bool, is_in: Bool) -> Int {
  @company.events.count(event => {
    @question.from <= event.date <= @question.to
      and @seen_from(row, event).has((kind, was_in, is_in))
  })
}

// Lists what an event counts as on a row: its kind, and whether it starts and ends in the row.
fn Model.seen_from(self, row: Route, event: Event) -> List<(Text, Bool, Bool)> {
  if event.part_of is some((from, to))
      and is_together(row)
      and @holds(row, from)
      and @holds(row, to) {
    return [(event.kind, true, true)]
  }

  (was_in, is_in) = (@holds(row, event.from), @holds(row, event.to))
  if @question.is_todays_chart or not event.is_across or not @is_over_shared_unit(row, event) {
    return [(event.kind, was_in, is_in)]
  }

  [("reorganization", was_in, is_in), ("transfer", is_in, is_in)]
}

// Says whether this is a row of a unit that holds both ends, or a row above one.
fn Model.is_over_shared_unit(self, row: Route, event: Event) -> Bool {
  for route in [event.from, event.to] {
    for at, code in route {
      is_shared = event.from.has(code) and event.to.has(code)
      if is_shared and @holds(row, route[..at + 1]) { return true }
    }
  }

  false
}

fn Model.headcount(self, row: Route) -> List<Int> {
  [@present(row, later(@question.from, -1))]
    + ["hire", "rehire", "transfer", "reorganization"].map(
      kind => @happened(row, kind, false, true)
    )
    + ["departure", "transfer", "reorganization"].map(kind => @happened(row, kind, true, false))
    + [@present(row, @question.to)]
    + ["transfer", "conversion"].map(kind => @happened(row, kind, true, true))
}

fn Model.starters(self, row: Route) -> List<(Text, Date)> {
  var starters = List<(Text, Date)>()
  for state in @company.states {
    if not @question.from <= state.date <= @question.to { continue }
    for name, worker in state.workers {
      if worker.started == state.date and @holds(row, worker.route) {
        starters.push((name, state.date))
      }
    }
  }

  starters
}

fn Model.exits(self, row: Route) -> List<Exit> {
  @company.exits.filter(
    exit => @question.from <= exit.date <= @question.to and @holds(row, exit.worker.route)
  )
}

fn Model.early_exits(self, row: Route) -> List<Exit> {
  early = @starters(row).filter(((name, start)) => {
    not @is_still_here(name, start, min(milestones(start)[3], @question.today))
  })

  early.map(((name, start)) => @exit_of(name, start))
}

fn Model.exit_of(self, name: Str, start: Date) -> Exit {
  @company.exits.first_where(exit => exit.name == name and exit.worker.started == start)
    else panic("they have left")
}

fn Model.kind_of(self, exit: Exit) -> Text {
  if reasons.first_where(((reason, _)) => reason == exit.reason) is some((_, kind)) { return kind }
  last_chance = min(later(exit.date, @company.max_gap), @question.today)
  code = exit.worker.route[exit.worker.route.size - 1]
  has_closed = state_on(@company, last_chance).teams.get(code) is some(team)
    and not team.is_open
    and team.heirs.is_empty()
  if has_closed { "layoff" } else { "unknown" }
}

fn Model.by_kind(self, exits: [Exit]) -> Text {
  kinds = ["resigned", "dismissed", "unknown", "planned", "layoff"]
  "{exits.size} {kinds.map(kind => "{exits.count(exit => @kind_of(exit) == kind)}").join(" ")}"
}

fn Model.top_reason(self, exits: [Exit]) -> Text {
  counted = exits.filter(exit => @kind_of(exit) is "resigned" | "dismissed")
  for count in reverse 1..=counted.size {
    for (reason, _) in reasons {
      if counted.count(exit => exit.reason == reason) == count { return "{reason} ({count})" }
    }
  }

  "-"
}

fn Model.is_judged(self, name: Str, start: Date, date: Date) -> Bool {
  if date > @question.today { return false }
  if not @question.has_reasons or @is_still_here(name, start, date) { return true }
  @kind_of(@exit_of(name, start)) is not "planned" | "layoff"
}

fn Model.retention(self, row: Route) -> List<Text> {
  starters = @starters(row)
  var cells: List<Text> = ["{starters.size}", "{@early_exits(row).size}"]
  for at in 0..4 {
    due = starters.filter(((name, start)) => @is_judged(name, start, milestones(start)[at]))
    stayed = due.count(((name, start)) => @is_still_here(name, start, milestones(start)[at]))
    if due.is_empty() {
      cells.push("-")
    } else {
      cells.push("{stayed}/{due.size} {(F64(100 * stayed) / F64(due.size)).round()}%")
    }
  }

  cells
}

fn Model.is_still_here(self, name: Str, start: Date, date: Date) -> Bool {
  state_on(@company, date).workers.get(name)?.started == start
}

fn milestones(start: Date) -> List<Date> {
  [later(start, 30), later(start, 90)]
    + [6, 12].map(count => start.plus_months(count) else panic("it's near 2024"))
}

// Reads a printed report back. A row is known by its code, since names repeat.
pub fn printed_tables(report: Str) -> Tables {
  sections = report.split_text("\n\n")
  var tables = Tables {
    headcount: read_table(sections[1], 2),
    retention: read_table(sections[3], 2),
  }

  if sections.size > 5 {
    tables.why_left = read_table(sections[6], 1)
    tables.why_left_early = read_table(sections[8], 1)
  }

  tables
}

fn read_table(text: Str, heading_lines: Int) -> Map<Route, Text> {
  var rows = Map<Route, Text>(), route = Route()
  for line in text.lines()[heading_lines..] {
    route.truncate(line.skip(0, " ") / 2)
    route.push(if line.cut('[').1 is some(rest) { rest.cut(']').0 } else { "Whole" })
    expect not rows.has(route)
    rows[route] = line.words().list().join(" ")
  }

  rows
}
