// What it means for job records to be consistent, and to be joined into the right spells.
part of jobs

// Says whether the person is certain to be in this job on that day.
spec fn Job.covers(self, day: Day) -> Bool {
  day == @start or @end is some(end) and @start <= day <= end
}

spec fn clash(a: Job, b: Job) -> Bool {
  a.employee == b.employee and (a.covers(b.start) or b.covers(a.start))
}

spec fn are_consistent(jobs: [Job]) -> Bool {
  every j in 0..jobs.size {
    every i in 0..j { not clash(jobs[i], jobs[j]) }
  }
}

// Says whether there's a problem, and each is on the line of a job that clashes with an earlier
// one.
spec fn blames_clashes(problems: [Problem], jobs: [Job]) -> Bool {
  not problems.is_empty() and every problem in problems {
    any j in 0..jobs.size {
      jobs[j].line == problem.line and any i in 0..j { clash(jobs[i], jobs[j]) }
    }
  }
}

// Says whether more than `max_gap` days go by between the end of a job and `start`.
spec fn Job.leaves_gap(self, start: Day, max_gap: Size) -> Bool {
  @end is some(end) and start > end + 1 + max_gap
}

pub spec fn Spell.is_in_order(self) -> Bool {
  every j in 0..@jobs.size {
    every i in 0..j { @jobs[i].start < @jobs[j].start }
  }
}

spec fn Spell.is_unbroken(self, max_gap: Size) -> Bool {
  every at in 1..@jobs.size {
    @jobs[at].employee == @jobs[0].employee
      and not @jobs[at - 1].leaves_gap(@jobs[at].start, max_gap)
  }
}

spec fn is_same_person(a: Spell, b: Spell) -> Bool { a.jobs[0].employee == b.jobs[0].employee }

// Says whether everyone is away for more than `max_gap` days between any two of their spells.
spec fn are_apart(spells: [Spell], max_gap: Size) -> Bool {
  every j in 0..spells.size {
    every i in 0..j {
      if is_same_person(spells[i], spells[j]) {
        spells[i].jobs[spells[i].jobs.size - 1].leaves_gap(spells[j].jobs[0].start, max_gap)
      }
    }
  }
}

// Says whether each person's spells, and the jobs in them, come one after another.
pub spec fn are_in_sequence(spells: [Spell]) -> Bool {
  are_apart(spells, 0) and every spell in spells { spell.is_in_order() }
}

spec fn marks_rehires(spells: [Spell]) -> Bool {
  every j in 0..spells.size {
    spells[j].is_rehire == any i in 0..j { is_same_person(spells[i], spells[j]) }
  }
}

// Each job is in exactly one spell, a spell ends at every gap that's too long and nowhere else, and
// all of a person's spells but the earliest are rehires.
spec fn are_spells_of(spells: [Spell], jobs: [Job], max_gap: Size) -> Bool {
  is_permutation(spells.flat_map(spell => spell.jobs), jobs)
    and (every spell in spells { spell.is_in_order() and spell.is_unbroken(max_gap) })
    and are_apart(spells, max_gap)
    and marks_rehires(spells)
}

// Says whether each person's jobs are together, and in order of their starts.
spec fn is_by_person(jobs: [Job]) -> Bool {
  every j in 0..jobs.size {
    every i in 0..j {
      if jobs[i].employee == jobs[j].employee {
        jobs[j - 1].employee == jobs[j].employee and jobs[i].start <= jobs[j].start
      }
    }
  }
}
