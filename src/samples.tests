// Helpers that the tests share.
import ./chart { Chart }
import ./classify
import ./days { Day, Period }
import ./departures
import ./edits
import ./employment { Employment }
import ./input { Rejected }
import ./jobs
import ./leaving

pub const jobs_header = "employee,unit,type,start,end\n"
pub const jobs_header_with_reason = "employee,unit,type,start,end,reason\n"
pub const chart_header = "date,change,unit,name,parent,into\n"

pub const sample_reasons = """
  reason,kind
  Manager,resigned
  Better pay,resigned
  Failed probation,dismissed
  Term ended,Planned
  Role cut,layoff
  """

// Engineering and Operations have a team each. The next row would be on line 6.
pub const two_teams = """
  date,change,unit,name,parent,into
  2020-01-01,open,ENG,Engineering,,
  2020-01-01,open,OPS,Operations,,
  2020-01-01,open,WEB,Web,ENG,
  2020-01-01,open,HELP,Help Desk,OPS,
  """

// Engineering has one team, and Operations two.
pub const three_teams = """
  date,change,unit,name,parent,into
  2020-01-01,open,ENG,Engineering,,
  2020-01-01,open,WEB,Web,ENG,
  2020-01-01,open,OPS,Operations,,
  2020-01-01,open,HELP,Help Desk,OPS,
  2020-01-01,open,FIELD,Field Service,OPS,
  """

// Engineering has three teams, and Technology none. The next row would be on line 7.
pub const two_divisions = """
  date,change,unit,name,parent,into
  2020-01-01,open,ENG,Engineering,,
  2020-01-01,open,TECH,Technology,,
  2020-01-01,open,WEB,Web,ENG,
  2020-01-01,open,APP,Apps,ENG,
  2020-01-01,open,QA,Quality,ENG,
  """

pub fn day(text: Str) -> Day { days.parse(text) else panic("a test's dates are valid") }

// Returns the problems for which `attempt` rejects a file, each with its line.
pub fn problems(attempt: fn() fails Rejected) -> List<Text> {
  attempt() catch e {
    return e.problems.map(problem => "{problem.line}: {problem.message}")
  }

  []
}

// A chart that starts in 2020 with ENG (WEB and APP) and OPS (HELP), and then has these edits. The
// first of them is on line 7.
pub fn chart_with(rows: Str, today: Str = "2026-12-31") -> Chart {
  start = """
    2020-01-01,open,ENG,Engineering,,
    2020-01-01,open,WEB,Web,ENG,
    2020-01-01,open,APP,Apps,ENG,
    2020-01-01,open,OPS,Operations,,
    2020-01-01,open,HELP,Help Desk,OPS,
    """
  chart.build(edits.read_edits("{chart_header}{start}\n{rows}"), day(today))
}

pub fn staff_of(
  org: Chart,
  rows: Str,
  today: Str = "2026-12-31",
  max_gap: Size = 0,
) -> List<Employment> {
  classify.employments(jobs.read_spells("{jobs_header}{rows}", max_gap), org, day(today))
}

// These rows end with a reason.
pub fn staff_with_reasons(org: Chart, rows: Str, max_gap: Size = 0) -> List<Employment> {
  spells = jobs.read_spells("{jobs_header_with_reason}{rows}", max_gap, has_reasons: true)
  list = leaving.read_reasons(sample_reasons)
  departures.explained_employments(spells, org, day("2026-12-31"), list, max_gap)
}

pub fn year_2025() -> Period { Period { from: day("2025-01-01"), to: day("2025-12-31") } }
