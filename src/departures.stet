// Checks the leaving reasons in the job records against the list, and says why each person left.
import ./chart { Chart, PlaceId }
import ./classify
import ./days { Day }
import ./employment { Employment }
import ./input { Problem }
import ./jobs { Job, Spell }
import ./leaving { Leaving, ReasonId, Reasons }

// Returns `classify.employments`, with each departure explained. Beside the conflicts with the
// chart, it reports every mistake in a leaving reason, even one that's still to come.
pub fn explained_employments(
  spells: [Spell],
  org: Chart,
  today: Day,
  reasons: Reasons,
  max_gap: Size,
) -> List<Employment> {
  proved require jobs.are_in_sequence(spells)

  // Reasons change nothing else, so all that's claimed of people's dates and moves still holds.
  claim if succeeds {
    classify.employments(spells, org, today) returns unexplained
      and differ_only_in_why_left(result, unexplained)
  }

  // An unlisted reason for a departure is never accepted, whatever its date.
  claim if succeeds {
    every spell in spells { not departs_for_unlisted_reason(spell, reasons) }
  }

  // A job that someone is said to have left is never taken to go on.
  claim if succeeds {
    every spell in spells { has_end_for_each_listed_reason(spell, reasons) }
  }

  // Each departure's kind comes from the last job of its own spell, or else from a closure.
  claim if succeeds {
    every person in result {
      any spell in spells { is_explained_by(person, spell, org, reasons, max_gap) }
    }
  }

  (stated, mistakes) = look_up_reasons(spells, today, reasons)
  var staff = classify.employments(spells, org, today) catch conflicts {
    fail input.Rejected(mistakes + conflicts.problems)
  }

  input.reject_if_any(mistakes)
  explain_each(edit staff, stated, org, reasons, max_gap)
  staff
}

// Returns any listed reason on the last job of each spell that has begun, and so has an employment,
// and the mistakes in all the spells.
fn look_up_reasons(
  spells: [Spell],
  today: Day,
  reasons: Reasons,
) -> (List<ReasonId?>, List<Problem>) {
  claim result.0 == spells
    .filter(spell => spell.first().start <= today)
    .map(spell => listed_reason(spell.last(), reasons))
  claim result.1.is_empty() == every spell in spells {
    has_end_for_each_listed_reason(spell, reasons)
      and not departs_for_unlisted_reason(spell, reasons)
  }

  var stated = List<ReasonId?>(), mistakes = List<Problem>()
  for spell in spells {
    mistakes.append(missing_ends(spell, reasons))

    // Only a spell's last job can explain a departure, since nobody departs from the others.
    job = spell.last()
    reason = listed_reason(job, reasons)
    if reason is none and job.end is not none and not job.reason.is_empty() {
      mistakes.push(Problem {
        line: job.line,
        message: "the reason '{job.reason}' isn't in the list of reasons",
      })
    }

    if spell.first().start <= today { stated.push(reason) }
  }

  (stated, mistakes)
}

fn listed_reason(job: Job, reasons: Reasons) -> ReasonId? {
  if job.reason.is_empty() { none } else { reasons.find(job.reason) }
}

// A job with no end lasts until the next, so a forgotten end on any job would hide a departure.
fn missing_ends(spell: Spell, reasons: Reasons) -> List<Problem> {
  claim result.is_empty() == has_end_for_each_listed_reason(spell, reasons)

  var problems = List<Problem>()
  for job in spell.jobs {
    if job.end is none and listed_reason(job, reasons) is some(id) {
      problems.push(Problem {
        line: job.line,
        message: "the job has the leaving reason '{reasons.listed[id].wording}', but no end",
      })
    }
  }

  problems
}

// Gives each departure the reason that's stated for it, or else what the chart implies.
fn explain_each(
  edit staff: List<Employment>,
  stated: [ReasonId?],
  org: Chart,
  reasons: Reasons,
  max_gap: Size,
) {
  proved require stated.size == staff.size
  claim differ_only_in_why_left(staff, old staff)
  claim every at, person in staff { has_kind_for(person, stated[at], org, reasons, max_gap) }

  for at, edit person in staff {
    day = person.departure else continue
    person.why_left = if stated[at] is some(id) {
      Leaving { kind: reasons.listed[id].kind, reason: id }
    } else {
      implied_leaving(org, person.last_place(), day, max_gap)
    }
  }
}

// Explains a departure that has no reason on record. A closure after today isn't in the chart yet.
fn implied_leaving(org: Chart, from: PlaceId, day: Day, max_gap: Size) -> Leaving {
  unit = org.units[org.places[from].unit]
  is_closing =
    unit.ending is some(ending) and 0 <= ending.day - day <= max_gap and ending.value is :closed
  Leaving { kind: if is_closing { :layoff } else { :unknown } }
}

spec fn departs_for_unlisted_reason(spell: Spell, reasons: Reasons) -> Bool {
  job = spell.jobs[spell.jobs.size - 1]
  job.end is not none and not job.reason.is_empty() and reasons.find(job.reason) is none
}

// Says whether every job that has a listed reason has an end.
spec fn has_end_for_each_listed_reason(spell: Spell, reasons: Reasons) -> Bool {
  every job in spell.jobs {
    job.reason.is_empty() or reasons.find(job.reason) is none or job.end is not none
  }
}

// Says whether this is the person's spell, and their departure has the kind and reason that it
// calls for.
spec fn is_explained_by(
  person: Employment,
  spell: Spell,
  org: Chart,
  reasons: Reasons,
  max_gap: Size,
) -> Bool {
  if person.employee != spell.first().employee or person.start != spell.first().start {
    return false
  }

  if person.departure is none { return true }
  wording = spell.jobs[spell.jobs.size - 1].reason
  if wording.is_empty() {
    has_kind_for(person, none, org, reasons, max_gap)
  } else {
    reasons.find(wording) is some(id) and has_kind_for(person, id, org, reasons, max_gap)
  }
}

// Says whether any departure of theirs has this reason, and the kind that goes with it.
spec fn has_kind_for(
  person: Employment,
  reason: ReasonId?,
  org: Chart,
  reasons: Reasons,
  max_gap: Size,
) -> Bool {
  gone = person.departure else return true
  if person.why_left.reason != reason { return false }
  if reason is some(id) {
    reasons.listed.get(Int(id))?.kind == person.why_left.kind
  } else {
    is_closing = org.closes_between(person.last_place(), gone, gone + max_gap)
    person.why_left.kind == if is_closing { :layoff } else { :unknown }
  }
}

spec fn differ_only_in_why_left(first: [Employment], second: [Employment]) -> Bool {
  first.size == second.size and every at, person in first {
    identical(person, Employment { ..second[at], why_left: person.why_left })
  }
}
