// Checks the leaving reasons in the job records against the list, and says why each person left.
import ./chart { Chart, PlaceId }
import ./classify
import ./days { Day }
import ./employment { Employment }
import ./input { Problem }
import ./jobs { Job, Spell }
import ./leaving { Leaving, Reasons }

// Returns `classify.employments`, with each departure explained. Beside the conflicts with the
// chart, it reports every mistake in a leaving reason, even one that's still to come.
pub fn explained_employments(
  spells: [Spell],
  org: Chart,
  today: Day,
  reasons: Reasons,
  max_gap: Size,
) -> List<Employment> {
  proved require jobs.are_in_sequence(spells)

  // Reasons change nothing else, so all that's claimed of people's dates and moves still holds.
  claim if succeeds {
    classify.employments(spells, org, today) returns unexplained
      and differ_only_in_why_left(result, unexplained)
  }

  // An unlisted reason for a departure is never accepted, whatever its date.
  claim if succeeds {
    every spell in spells { not departs_for_unlisted_reason(spell, reasons) }
  }

  // A job that someone is said to have left is never taken to go on.
  claim if succeeds {
    every spell in spells { has_end_for_each_listed_reason(spell, reasons) }
  }

  // Each departure's kind comes from the last job of its own spell, or else from a closure.
  claim if succeeds {
    every person in result {
      any spell in spells { is_explained_by(person, spell, org, reasons, max_gap) }
    }
  }

  mistakes = mistakes_in_reasons(spells, reasons)
  var staff = classify.employments(spells, org, today) catch conflicts {
    fail input.Rejected(mistakes + conflicts.problems)
  }

  input.reject_if_any(mistakes)
  wordings = last_reasons(spells, today)
  explain_each(edit staff, wordings, org, reasons, max_gap)
  staff
}

fn mistakes_in_reasons(spells: [Spell], reasons: Reasons) -> List<Problem> {
  claim result.is_empty() == every spell in spells {
    has_end_for_each_listed_reason(spell, reasons)
      and not departs_for_unlisted_reason(spell, reasons)
  }

  var problems = List<Problem>()
  for spell in spells {
    problems.append(missing_ends(spell, reasons))
    if unlisted_reason(spell, reasons) is some(problem) { problems.push(problem) }
  }

  problems
}

// A job with no end lasts until the next, so a forgotten end on any job would hide a departure.
fn missing_ends(spell: Spell, reasons: Reasons) -> List<Problem> {
  claim result.is_empty() == has_end_for_each_listed_reason(spell, reasons)

  var problems = List<Problem>()
  for job in spell.jobs {
    if job.end is none and not job.reason.is_empty() and reasons.find(job.reason) is some(id) {
      problems.push(Problem {
        line: job.line,
        message: "the job has the leaving reason '{reasons.listed[id].wording}', but no end",
      })
    }
  }

  problems
}

// Only a spell's last job can explain a departure, since nobody departs from the others.
fn unlisted_reason(spell: Spell, reasons: Reasons) -> Problem? {
  claim (result is not none) == departs_for_unlisted_reason(spell, reasons)

  job = spell.last()
  is_unlisted =
    job.end is not none and not job.reason.is_empty() and reasons.find(job.reason) is none
  if not is_unlisted { return none }
  Problem { line: job.line, message: "the reason '{job.reason}' isn't in the list of reasons" }
}

// Lists the reason on the last job of each spell that has begun, and so has an employment.
fn last_reasons(spells: [Spell], today: Day) -> List<Str> {
  claim result
    == spells.filter(spell => spell.first().start <= today).map(spell => spell.last().reason[..])

  var wordings = List<Str>()
  for spell in spells {
    if spell.first().start <= today { wordings.push(spell.last().reason) }
  }

  wordings
}

fn explain_each(
  edit staff: List<Employment>,
  wordings: [Str],
  org: Chart,
  reasons: Reasons,
  max_gap: Size,
) {
  proved require wordings.size == staff.size
  claim differ_only_in_why_left(staff, old staff)
  claim every at, person in staff { fits_wording(person, wordings[at], org, reasons, max_gap) }

  for at, edit person in staff {
    day = person.departure else continue
    person.why_left = if wordings[at].is_empty() {
      implied_leaving(org, person.last_place(), day, max_gap)
    } else {
      stated_leaving(wordings[at], reasons)
    }
  }
}

fn stated_leaving(wording: Str, reasons: Reasons) -> Leaving {
  id = reasons.find(wording) else panic("a departure's unlisted reason has been refused")
  Leaving { kind: reasons.listed[id].kind, reason: id }
}

// Explains a departure that has no reason on record. A closure after today isn't in the chart yet.
fn implied_leaving(org: Chart, from: PlaceId, day: Day, max_gap: Size) -> Leaving {
  unit = org.units[org.places[from].unit]
  is_closing =
    unit.ending is some(ending) and 0 <= ending.day - day <= max_gap and ending.value is :closed
  Leaving { kind: if is_closing { :layoff } else { :unknown } }
}

spec fn departs_for_unlisted_reason(spell: Spell, reasons: Reasons) -> Bool {
  job = spell.jobs[spell.jobs.size - 1]
  job.end is not none and not job.reason.is_empty() and reasons.find(job.reason) is none
}

// Says whether every job that has a listed reason has an end.
spec fn has_end_for_each_listed_reason(spell: Spell, reasons: Reasons) -> Bool {
  every job in spell.jobs {
    job.reason.is_empty() or reasons.find(job.reason) is none or job.end is not none
  }
}

// Says whether this is the person's spell, and their departure has the kind and reason that it
// calls for.
spec fn is_explained_by(
  person: Employment,
  spell: Spell,
  org: Chart,
  reasons: Reasons,
  max_gap: Size,
) -> Bool {
  person.employee == spell.first().employee
    and person.start == spell.first().start
    and fits_wording(person, spell.jobs[spell.jobs.size - 1].reason, org, reasons, max_gap)
}

spec fn fits_wording(
  person: Employment,
  wording: Str,
  org: Chart,
  reasons: Reasons,
  max_gap: Size,
) -> Bool {
  gone = person.departure else return true
  Leaving { kind, reason } = person.why_left
  if wording.is_empty() {
    is_closing = org.closes_between(person.last_place(), gone, gone + max_gap)
    reason is none and kind == if is_closing { :layoff } else { :unknown }
  } else {
    reason is some(id) and reasons.find(wording) == id and reasons.listed.get(Int(id))?.kind == kind
  }
}

spec fn differ_only_in_why_left(first: [Employment], second: [Employment]) -> Bool {
  first.size == second.size and every at, person in first {
    identical(person, Employment { ..second[at], why_left: person.why_left })
  }
}
