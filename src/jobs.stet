// Reads the job records, and joins each person's into spells of unbroken employment. This module
// knows nothing of the chart, so no reorganization can start or end a spell.
part joining

import ./days { Day }
import ./input { Problem, Row }

// A job lasts through its `end`. With none, it lasts until the person's next job.
pub data Job {
  line: Int,
  employee: Text,
  unit: Text,
  job_type: Text,
  start: Day,
  end: Day?,
  reason: Text,
}

// One person's jobs from a hire to a departure, in order of their starts.
pub data Spell { is_rehire: Bool, jobs: List<Job> } where jobs.size > 0

pub fn Spell.first(self) -> read Job { @jobs[0] }

pub fn Spell.last(self) -> read Job { @jobs[@jobs.size - 1] }

// Returns the last day worked, if there is one.
pub fn Spell.end(self) -> Day? { @last().end }

// Returns the spells in order of employee, and then of date. A job lasts through a gap of up to
// `max_gap` days before the next one. Unless `has_reasons`, every job's reason is empty.
pub fn read_spells(text: Str, max_gap: Size = 0, has_reasons: Bool = false) -> List<Spell> {
  // Well-formed records, in any order, are refused just when someone has two jobs at once.
  claim if read_jobs(text, has_reasons) returns records {
    succeeds == are_consistent(records)
  } else {
    fails
  }

  claim if succeeds and read_jobs(text, has_reasons) returns records {
    are_spells_of(result, records, max_gap)
  }

  claim if succeeds { are_in_sequence(result) }

  join(by_person(read_jobs(text, has_reasons)), max_gap)
}

fn read_jobs(text: Str, has_reasons: Bool) -> List<Job> {
  var columns: List<Str> = ["employee", "unit", "type", "start", "end"]
  if has_reasons { columns.push("reason") }
  input.read_rows(text, columns, row => parse_job(row, has_reasons))
}

fn by_person(take jobs: List<Job>) -> List<Job> {
  claim is_by_person(result) and is_permutation(result, old jobs)
  claim are_consistent(result) == are_consistent(old jobs)

  jobs.sort_by(job => (job.employee[..], job.start))
  jobs
}

fn join(jobs: [Job], max_gap: Size) -> List<Spell> {
  proved require is_by_person(jobs)
  claim succeeds == are_consistent(jobs)
  claim if succeeds { are_spells_of(result, jobs, max_gap) }
  claim if fails input.Rejected { problems: found } { blames_clashes(found, jobs) }

  var spells = List<Spell>(), problems = List<Problem>()
  for at, job in jobs {
    // Comparing each job with the one before it is enough to find any clash.
    invariant problems.is_empty() == are_consistent(jobs[..at])
    invariant problems.is_empty() or blames_clashes(problems, jobs)
    invariant spells.is_empty() == (at == 0)
    invariant if problems.is_empty() and at > 0 {
      spells[spells.size - 1].jobs.last() == jobs[at - 1]
    }

    invariant every spell in spells {
      any i in 0..at { jobs[i] == spell.jobs[0] }
    }

    invariant if problems.is_empty() { spells.flat_map(spell => spell.jobs) == jobs[..at] }
    invariant if problems.is_empty() {
      every spell in spells { spell.is_unbroken(max_gap) }
    }

    invariant if problems.is_empty() {
      every spell in spells { spell.is_in_order() }
    }

    invariant if problems.is_empty() { are_apart(spells, max_gap) }
    invariant if problems.is_empty() { marks_rehires(spells) }

    if at == 0 or jobs[at - 1].employee != job.employee {
      spells.push(Spell { is_rehire: false, jobs: [job] })
      continue
    }

    match sequel(jobs[at - 1], job.start, max_gap) {
      :continues => spells[spells.size - 1].jobs.push(job)
      :returns => spells.push(Spell { is_rehire: true, jobs: [job] })
      :overlaps => problems.push(Problem {
        line: job.line,
        message: "{job.employee} still has the job on line {jobs[at - 1].line} on {days.show(job.start)}",
      })
    }
  }

  input.reject_if_any(problems)
  spells
}

fn parse_job(row: Row, has_reasons: Bool) -> Job {
  job = Job {
    line: row.line(),
    employee: row.required("employee"),
    unit: row.required("unit"),
    job_type: row.required("type"),
    start: row.day("start"),
    end: if row.cell("end").is_empty() { none } else { row.day("end") },
    reason: if has_reasons { row.cell("reason") } else { "" },
  }

  if job.end is some(end) and end < job.start { fail row.problem("the job ends before it starts") }
  job
}

// How a job follows the same person's previous one.
type Sequel = overlaps | continues | returns

fn sequel(previous: Job, start: Day, max_gap: Size) -> Sequel {
  if start == previous.start { return :overlaps }
  end = previous.end else return :continues
  gap = start - end - 1
  if gap < 0 { :overlaps } else if gap <= max_gap { :continues } else { :returns }
}
