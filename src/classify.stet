// Follows each spell of employment through the chart, and classifies what happened in it.
part faithful

import unicode
import ./chart { Chart, PlaceId, Unit, UnitId }
import ./days { Day }
import ./employment { Cause, Conversion, Employment, Move }
import ./input { Problem }
import ./jobs { Job, Spell }

// Leaves out whatever comes after `today`. It reports every spell's first conflict with the chart.
pub fn employments(spells: [Spell], org: Chart, today: Day) -> List<Employment> {
  proved require jobs.are_in_sequence(spells)

  // Whatever the chart does, the hires and departures are exactly those in the job records.
  claim if succeeds { has_same_dates(result, spells, today) }

  // Up to today, the people employed on a day are those with a spell that includes it.
  claim if succeeds {
    every day: Int {
      if day <= today {
        result.count(person => person.is_employed_on(day))
          == spells.count(spell => includes(spell, day))
      }
    }
  }

  // Nobody is counted twice on any day.
  claim if succeeds { counts_nobody_twice(result) }

  // A job is never accepted in a unit that isn't open on its first day.
  claim if succeeds {
    every spell in spells { starts_in_open_units(spell, org, today) }
  }

  // The chart alone never makes a transfer or a conversion, or chooses where a hire goes.
  claim if succeeds {
    every person in result {
      any spell in spells { is_on_record(person, spell, org) }
    }
  }

  // No departure is excused here, since that takes a list of reasons.
  claim if succeeds {
    every person in result { person.why_left.kind == :unknown }
  }

  var classified = List<Employment>(), problems = List<Problem>()
  for at, spell in spells {
    invariant if problems.is_empty() { has_same_dates(classified, spells[..at], today) }

    // This is why nobody is counted twice: they have left before any later spell of theirs begins.
    invariant every person in classified {
      every later in at..spells.size { is_gone_before(person, spells[later], today) }
    }

    invariant if problems.is_empty() {
      every day: Int {
        if day <= today {
          classified.count(person => person.is_employed_on(day))
            == spells[..at].count(each => includes(each, day))
        }
      }
    }

    invariant if problems.is_empty() {
      every each in spells[..at] { starts_in_open_units(each, org, today) }
    }

    if spell.first().start > today { continue }
    person = follow(spell, org, today) catch problem {
      problems.push(problem)
      continue
    }

    classified.push(person)
  }

  input.reject_if_any(problems)
  classified
}

// Returns the day after the last one worked, if that day has come.
fn departure_by(spell: Spell, today: Day) -> Day? {
  if spell.end() is some(end) and end < today { end + 1 } else { none }
}

fn follow(spell: Spell, org: Chart, today: Day) -> Employment {
  proved require spell.is_in_order()
  claim if succeeds {
    result.is_rehire == spell.is_rehire
      and result.start == spell.first().start
      and result.departure == departure_by(spell, today)
  }

  claim if succeeds { starts_in_open_units(spell, org, today) }
  claim if succeeds { is_on_record(result, spell, org) }

  first = spell.first()
  unit = org.open_unit(first.unit, first.start, first.line)
  hired_into = org.units[unit].place_on(first.start)
  departure = departure_by(spell, today)

  var trail = Trail { day: first.start, place: hired_into }, conversions = List<Conversion>()
  var current = first
  for job in spell.jobs[1..] {
    invariant has_jobs_for_transfers(trail.moves, spell, org)

    trail.cross_gap(org, current, job, today)
    if job.start > today { break }
    trail.follow_chart(org, current, job.start - 1)
    trail.start_job(org, job)
    if unicode.name_key(job.job_type) != unicode.name_key(current.job_type) {
      conversions.push(Conversion {
        day: job.start,
        from_type: current.job_type,
        to_type: job.job_type,
      })
    }

    current = job
  }

  trail.follow_chart(org, current, if departure is some(gone) { gone - 1 } else { today })
  Employment {
    employee: first.employee,
    is_rehire: spell.is_rehire,
    start: first.start,
    hired_into,
    moves: trail.moves,
    conversions,
    departure,
  }
}

// Where a person is on `day`, and how they got there.
type Trail { day: Day, place: PlaceId, moves: List<Move> = [] }

fn Trail.go(edit self, day: Day, cause: Cause, to: PlaceId) {
  if to != @place { @moves.push(Move { day, cause, to }) }
  (@day, @place) = (day, to)
}

// Makes the moves that the chart alone causes while the person stays in one job.
fn Trail.follow_chart(edit self, org: Chart, job: Job, through: Day) {
  loop {
    unit = org.units[org.places[@place].unit]
    day = unit.next_change_after(@day) else return
    if day > through { return }
    if unit.ending is some(ending) and ending.day == day {
      :merged(into) = ending.value else fail Problem {
        line: job.line,
        message: "{unit.code} {org.describe_ending(ending)}, so {job.employee} needs a new job from that day",
      }

      @go(day, :reorganization, org.units[into].place_on(day))
    } else {
      @go(day, :reorganization, unit.place_on(day))
    }
  }
}

// If the chart sends people to the next job's unit on a day between the two jobs, the person goes
// there on that day.
fn Trail.cross_gap(edit self, org: Chart, job: Job, next: Job, today: Day) {
  claim every move in @moves { move.cause == :reorganization or (old @moves).has(move) }

  var day = job.end else return
  through = min(next.start - 1, today)
  if day >= through { return }
  to = org.find(next.unit) else return
  loop {
    @follow_chart(org, job, day)
    unit = org.units[org.places[@place].unit]
    day = unit.next_handover_after(day) else return
    if day > through { return }
    if org.units[to].is_open_on(day) and is_reassigned(unit, to, day) {
      @follow_chart(org, job, day - 1)
      @go(day, :reorganization, org.units[to].place_on(day))
      return
    }
  }
}

fn Trail.start_job(edit self, org: Chart, job: Job) {
  day = job.start
  from = org.places[@place].unit
  to = org.open_unit(job.unit, day, job.line)
  destination = org.units[to].place_on(day)
  if to == from or is_reassigned(org.units[from], to, day) {
    @go(day, :reorganization, destination)
    return
  }

  for route in routes_by_preference(org, org.units[from], org.units[to], day) {
    if is_on_the_way(org, @place, route.stop, destination) {
      @go(day, route.first_leg, route.stop)
      @go(day, route.second_leg, destination)
      return
    }
  }

  // Each route would be a detour, so the person goes straight from the old chart to the new.
  @go(day, :transfer, destination)
}

// If a unit above both teams moves on the day of a transfer, that part of the way is its doing, and
// mustn't count as a transfer out of it. So the way has two legs, one of which may go nowhere.
data Route { first_leg: Cause, stop: PlaceId, second_leg: Cause }

fn routes_by_preference(org: Chart, old_team: Unit, new_team: Unit, day: Day) -> List<Route> {
  // The person moves with their old team, and transfers from there.
  in_new_chart = Route {
    first_leg: :reorganization,
    stop: old_team.place_on(day),
    second_leg: :transfer,
  }

  // A team that opens this day has no place in the old chart.
  if new_team.opened == day { return [in_new_chart] }

  // The person transfers to where their new team was the day before, and moves with it.
  in_old_chart = Route {
    first_leg: :transfer,
    stop: new_team.place_on(day - 1),
    second_leg: :reorganization,
  }

  // The new chart comes first, unless it would have the person transfer out of a unit that held
  // both teams until it ended.
  if share_ended_unit(org, in_new_chart.stop, in_old_chart.stop, day) {
    [in_old_chart, in_new_chart]
  } else {
    [in_new_chart, in_old_chart]
  }
}

// Says whether a stop is inside every unit that holds both ends, and none that holds neither.
fn is_on_the_way(org: Chart, origin: PlaceId, stop: PlaceId, destination: PlaceId) -> Bool {
  if stop == origin { return true }  // This is the usual case, on a day with no reorganization.
  before = org.lineage(origin)
  between = org.lineage(stop)
  after = org.lineage(destination)
  before.all(unit => between.has(unit) or not after.has(unit))
    and between.all(unit => before.has(unit) or after.has(unit))
}

// Says whether both places are inside one unit that has ended by this day.
fn share_ended_unit(org: Chart, first: PlaceId, second: PlaceId, day: Day) -> Bool {
  org.lineage(first)
    .any(unit => org.units[unit].has_ended_by(day) and org.lineage(second).has(unit))
}

// Says whether the chart sends people from one unit to another on this day.
fn is_reassigned(from: Unit, to: UnitId, day: Day) -> Bool {
  if from.ending is some(ending) and ending.day == day {
    return match ending.value {
      :merged(into) => into == to
      :split(into) => into.has(to)
      :closed => true
    }
  }

  from.spin_offs.any(spin_off => spin_off.day == day and spin_off.value.has(to))
}
