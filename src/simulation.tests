// A random company, simulated a day at a time. It writes the input files as it goes, and keeps
// its own account of what happened. It uses none of the program's code.
import random
import time { Date }

// The codes of a unit and its ancestors, from the top. It starts with "Whole", for the company, and
// is empty for someone who isn't employed.
pub type Route = List<Text>

pub data Team { name: Text, parent: Text, is_open: Bool = true, heirs: List<Text> = [] }
pub data Worker { route: Route, job_type: Text, started: Date }
pub data State { date: Date, teams: Map<Text, Team> = Map(), workers: Map<Text, Worker> = Map() }

pub data Event {
  date: Date,
  kind: Text,
  from: Route = [],
  to: Route = [],
  is_across: Bool = false,  // It's a transfer that goes straight from yesterday's chart to today's.
  part_of: (Route, Route)? = none,  // Both ends of the transfer that it's a step of.
}

// A departure. `job` is the position of the person's last job among their rows.
pub data Exit { name: Text, job: Int, worker: Worker, date: Date, reason: Text }

// Each has its kind. They aren't in order of either.
pub const reasons: List<(Text, Text)> = [
  ("Role cut", "layoff"),
  ("Manager", "resigned"),
  ("Conduct", "dismissed"),
  ("Term ended", "planned"),
  ("Better pay", "resigned"),
]

pub type Company {
  pub readonly states: List<State> = [],  // One for the end of each day on which anything happened.
  pub readonly events: List<Event> = [],
  pub readonly exits: List<Exit> = [],
  pub readonly max_gap: Int,  // Its records are meant to be read with this --max-gap.
  chart_rows: List<Text> = [],
  job_rows: Map<Text, List<Text>> = Map(),     // A person's last row lacks its end while they work.
  last_change: Map<Text, Date> = Map(),        // When each person last began a job, or left.
  passed_up: Map<(Text, Text), Date> = Map(),  // When each last stayed out of a unit's spin-off.
  now: State,
  days_to_next: Int = 1,  // Until the next day on which anything happens.
  rng: random.Rng,
}

pub fn later(date: Date, count: Int) -> Date { date.plus_days(count) else panic("it's near 2024") }

pub fn simulate_company(seed: u32) -> Company {
  first = Date.of(2024, 1, 1) else panic("that's a date")
  var rng = random.new(seed)
  max_gap = [0, 0, 1, 2, 28, 29][rng.below(6)]  // These are close to the steps below.
  var company = Company { max_gap, now: State { date: first }, rng }
  for _ in 0..4 { _ = company.open_team() }
  for _ in 0..30 {
    company.days_to_next = [1, 1, 28, 29, 30, 60, 90][company.rng.below(7)]
    company.live_one_day()
    company.now.date = later(company.now.date, company.days_to_next)
  }

  company.events.sort_by(event => event.date)
  company
}

pub fn Company.chart_file(self) -> Text {
  "date,change,unit,name,parent,into\n{@chart_rows.reversed().join("\n")}"
}

pub fn Company.jobs_file(self) -> Text {
  "employee,unit,type,start,end\n{@job_rows.values().flat_map(rows => rows.reversed()).join("\n")}"
}

// A job that nobody departs from gets any reason that has to be ignored there.
pub fn Company.jobs_file_with_reasons(self, edit rng: random.Rng) -> Text {
  var text = "employee,unit,type,start,end,reason"
  for name, rows in @job_rows {
    for at, row in reverse rows {
      has_end = not row.ends_with(",")
      ignored = ["", "Current", "Role cut", "Manager"][rng.below(if has_end { 4 } else { 2 })]
      reason: Text =
        @exits.first_where(exit => exit.name == name and exit.job == at)?.reason else ignored
      text.add("\n{row},{if rng.below(2) == 0 { reason } else { reason.upper_ascii() }}")
    }
  }

  text
}

pub fn reasons_file() -> Text {
  "reason,kind\n{reasons.map(((reason, kind)) => "{reason},{kind}").join("\n")}"
}

pub fn State.route(self, code: Str) -> Route {
  if code == "" { ["Whole"] } else { @route(@teams[code].parent) + [code] }
}

fn Company.open_codes(self) -> List<Text> {
  @now.teams.keys().filter(code => @now.teams[code].is_open)
}

fn Company.any_team(edit self) -> Text {
  codes = @open_codes()
  codes[@rng.below(codes.size)]
}

fn Company.open_team(edit self) -> Text {
  code = "U{@now.teams.size}"
  parent = if @now.teams.is_empty() or @rng.below(4) == 0 { "" } else { @any_team() }
  name = @any_name()
  @now.teams[code] = Team { name, parent }
  @chart_rows.push("{@now.date},open,{code},{name},{parent},")
  code
}

// There are so few that units often share one, and one of them is also a unit's code.
fn Company.any_name(edit self) -> Text { ["Sales", "sales", "Help Desk", "U1"][@rng.below(4)] }

// The team may also have moved today, or spun another off.
fn Company.rename_team(edit self) {
  code = @any_team()
  if not (@states.last() is some(yesterday) and yesterday.teams.has(code)) { return }
  name = @any_name()
  @now.teams[code].name = name
  @chart_rows.push("{@now.date},rename,{code},{name},,")
}

fn Company.live_one_day(edit self) {
  var settled = Set<Text>(), spin_offs = List<(Text, Text)>()
  if @states.is_empty() { settled.extend(@open_codes()) }
  if @rng.below(3) == 0 { @close_leavers_team() }
  for _ in 0..@rng.below(4) { @edit_chart(edit settled, edit spin_offs) }
  if @rng.below(2) == 0 { @rename_team() }
  for name in ["ann", "bo", "cy", "di", "ed", "flo"] {
    if @now.workers.has(name) { @work(name, spin_offs) } else if @rng.below(3) == 0 { @hire(name) }
  }

  @states.push(@now)
}

// Closes the team that someone last departed from, if it can be, since chance alone seldom would.
fn Company.close_leavers_team(edit self) {
  code = copy (@exits.last()?.worker.route.last() else return)
  codes = @open_codes()
  if codes.size > 1 and codes.has(code) and not codes.any(each => @now.teams[each].parent == code) {
    @end_team(code, "close", [])
  }
}

// Makes one random edit, unless it would be invalid. `settled` units can't be edited again today.
fn Company.edit_chart(edit self, edit settled: Set<Text>, edit spin_offs: List<(Text, Text)>) {
  code = @any_team()
  other = if @rng.below(3) == 0 { @open_team() } else { @any_team() }
  third = @any_team()
  was_settled = settled.has(code)
  settled.extend([code, other, third, @now.teams[other].parent])
  if was_settled or code == other or code == @now.teams[other].parent { return }

  children = @open_codes().filter(child => @now.teams[child].parent == code)
  is_apart = not @now.route(other).has(code)
  date = @now.date
  match @rng.below(6) {
    0 | 1 if is_apart => {
      parent = if @rng.below(4) == 0 { "" } else { other }
      @now.teams[code].parent = parent
      @chart_rows.push("{date},move,{code},,{parent},")
    }
    2 if is_apart => {
      @end_team(code, "merge", [other])
      for child in children { @now.teams[child].parent = other }
      settled.extend(children)
    }
    3 if children.is_empty() and third != code and third != other =>
      @end_team(code, "split", [other, third])
    4 if children.is_empty() => @end_team(code, "close", [])
    else => {
      spin_offs.push((code, other))
      @chart_rows.push("{date},split,{code},,,{code};{other}")
    }
  }
}

fn Company.end_team(edit self, code: Str, verb: Str, heirs: [Text]) {
  @now.teams[code] = Team { ..@now.teams[code], is_open: false, heirs }
  @chart_rows.push("{@now.date},{verb},{code},,,{heirs.join(";")}")
}

fn Company.hire(edit self, name: Str) {
  if @last_change.get(name) is some(gone) and @now.date <= later(gone, @max_gap) { return }
  code = @any_team()
  @note(if @job_rows.has(name) { "rehire" } else { "hire" }, [], @now.route(code))
  @now.workers[name] = Worker { route: @now.route(code), job_type: "intern", started: @now.date }
  @start_job(name, code, "intern", @now.date)
}

fn Company.work(edit self, name: Str, spin_offs: [(Text, Text)]) {
  before = @now.workers[name]
  if @rng.below(7) == 0 {
    @note("departure", before.route, [])
    @note_exit(name, before)
    @end_job(name, later(@now.date, -1))
    @last_change[name] = @now.date
    _ = @now.workers.swap_remove(name)
    return
  }

  code = before.route[before.route.size - 1]
  team = @now.teams[code]
  spun_off = spin_offs.filter(pair => pair.0 == code).map(pair => pair.1)
  var sent_to = team.heirs + spun_off
  if team.is_open { sent_to.push(code) } else if sent_to.is_empty() { sent_to = @open_codes() }
  next = if @rng.below(4) == 0 { @any_team() } else { sent_to[@rng.below(sent_to.size)] }
  route = @now.route(next)
  if sent_to.has(next) {
    @note("reorganization", before.route, route)
  } else {
    @transfer(before.route, route)
  }

  for other in spun_off {
    if other != next { @passed_up[(name, other)] = @now.date }
  }

  // Where the chart takes someone, their next job may start after a gap that has today in it.
  gap = [0, @max_gap / 2, @max_gap][@rng.below(3)]
  delay = if sent_to.has(next) { min(@rng.below(gap + 1), @days_to_next - 1) } else { 0 }
  start = later(@now.date, delay)

  job_type = if @rng.below(5) == 0 { "type {@rng.below(2)}" } else { before.job_type }
  if job_type != before.job_type {
    @events.push(Event { date: start, kind: "conversion", from: route, to: route })
  }

  @now.workers[name] = Worker { ..before, route, job_type }

  needs_no_record = (next == code or team.heirs == [next]) and job_type == before.job_type
  if needs_no_record and @rng.below(3) > 0 { return }
  if delay > 0 or @rng.below(2) == 0 {
    // They were at work on the day of a spin-off that they stayed out of, or it'd have taken them.
    earliest = max(@last_change[name], @passed_up.get((name, next)) else @last_change[name])
    @end_job(name, max(later(start, -1 - gap), earliest))
  }

  @start_job(name, next, job_type, start)
}

// It's made under today's chart, or else yesterday's, or else from the one to the other.
// Yesterday's comes first if today's would take the person out of a team that has ended, and held
// both of theirs.
fn Company.transfer(edit self, from: Route, to: Route) {
  yesterday = @states[@states.size - 1]
  old_team = from[from.size - 1]
  new_team = to[to.size - 1]
  var ends: List<(Route, Route)> = [(@now.route(old_team), to)]
  if yesterday.teams.has(new_team) {
    held_both = from.filter(code => yesterday.route(new_team).has(code))
    leaves_ended_team =
      @now.route(old_team)[1..].any(code => not @now.teams[code].is_open and held_both.has(code))
    ends.insert(if leaves_ended_team { 0 } else { 1 }, (from, yesterday.route(new_team)))
  }

  shared = Set.of(from).intersection(Set.of(to))
  either = Set.of(from + to)
  (left, joined) = ends.first_where(
    ((a, b)) => [Set.of(a), Set.of(b)].all(end => end.has_all(shared) and either.has_all(end))
  ) else {
    @events.push(Event { date: @now.date, kind: "transfer", from, to, is_across: true })
    return
  }

  step = Event { date: @now.date, kind: "reorganization", part_of: (from, to) }
  @events.push(Event { ..step, from, to: left })
  @events.push(Event { ..step, kind: "transfer", from: left, to: joined })
  @events.push(Event { ..step, from: joined, to })
}

fn Company.start_job(edit self, name: Str, code: Str, job_type: Str, start: Date) {
  @job_rows.get_or_insert(name, []).push("{name},{code},{job_type},{start},")
  @last_change[name] = start
}

fn Company.end_job(edit self, name: Str, last_day: Date) {
  edit rows = @job_rows[name]
  rows[rows.size - 1].add("{last_day}")
}

fn Company.note_exit(edit self, name: Str, worker: Worker) {
  reason: Text = if @rng.below(3) == 0 { "" } else { reasons[@rng.below(reasons.size)].0 }
  @exits.push(Exit { name, job: @job_rows[name].size - 1, worker, date: @now.date, reason })
}

fn Company.note(edit self, kind: Str, from: [Text], to: [Text]) {
  @events.push(Event { date: @now.date, kind, from, to })
}
