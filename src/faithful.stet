// What it means for the classified history to be faithful to the job records.
part of classify

spec fn has_same_dates(staff: [Employment], spells: [Spell], today: Day) -> Bool {
  begun = spells.filter(spell => spell.first().start <= today)
  staff.map(person => (person.employee, person.is_rehire, person.start, person.departure))
    == begun.map(
      spell => (
        spell.first().employee,
        spell.is_rehire,
        spell.first().start,
        departure_by(spell, today),
      )
    )
}

spec fn counts_nobody_twice(staff: [Employment]) -> Bool {
  every j in 0..staff.size {
    every i in 0..j {
      if staff[i].employee == staff[j].employee {
        every day: Int {
          not (staff[i].is_employed_on(day) and staff[j].is_employed_on(day))
        }
      }
    }
  }
}

// Says whether the person has gone by the start of this spell, if it's theirs and has begun.
spec fn is_gone_before(person: Employment, spell: Spell, today: Day) -> Bool {
  person.employee != spell.first().employee
    or spell.first().start > today
    or person.departure is some(gone) and gone <= spell.first().start
}

// This reads the jobs itself, so that it also checks `Spell.end` and `departure_by`.
spec fn includes(spell: Spell, day: Int) -> Bool {
  spell.jobs[0].start <= day
    and not (spell.jobs[spell.jobs.size - 1].end is some(last) and last < day)
}

spec fn starts_in_open_units(spell: Spell, org: Chart, today: Day) -> Bool {
  every job in spell.jobs {
    if job.start <= today { org.has_open(job.unit, job.start) }
  }
}

// Says whether the hire, and each transfer and conversion, has a job that starts on its day. The
// hire and the transfers have to lead to the unit that the job names.
spec fn is_on_record(person: Employment, spell: Spell, org: Chart) -> Bool {
  person.employee == spell.first().employee
    and person.start == spell.first().start
    and org.is_place_of(person.hired_into, spell.first().unit)
    and has_jobs_for_transfers(person.moves, spell, org)
    and every conversion in person.conversions {
      any job in spell.jobs {
        job.start == conversion.day and job.job_type == conversion.to_type
      }
    }
}

spec fn has_jobs_for_transfers(moves: [Move], spell: Spell, org: Chart) -> Bool {
  every move in moves {
    if move.cause == :transfer {
      any job in spell.jobs { job.start == move.day and org.is_place_of(move.to, job.unit) }
    }
  }
}
