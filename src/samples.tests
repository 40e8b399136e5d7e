// Helpers that the tests share.
import ./days { Day }
import ./input { Rejected }

pub const jobs_header = "employee,unit,type,start,end\n"
pub const chart_header = "date,change,unit,name,parent,into\n"

pub fn day(text: Str) -> Day { days.parse(text) else panic("a test's dates are valid") }

// Returns the problems for which `attempt` rejects a file, each with its line.
pub fn problems(attempt: fn() fails Rejected) -> List<Text> {
  attempt() catch e {
    return e.problems.map(problem => "{problem.line}: {problem.message}")
  }

  []
}
