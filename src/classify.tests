import ./samples { chart_with, day, problems, staff_of }

// Describes the moves of Ann, who joins WEB in January and then has these jobs.
fn moves_of(chart_rows: Str, job_rows: Str = "") -> List<Text> {
  org = chart_with(chart_rows)
  [ann] = staff_of(org, "ann,WEB,staff,2025-01-01,\n{job_rows}") else panic("she never leaves")
  ann.moves.map(move => "{days.show(move.day)} {move.cause.name} {org.path(move.to)}")
}

fn problems_of(chart_rows: Str, job_rows: Str) -> List<Text> {
  problems(() => { _ = staff_of(chart_with(chart_rows), job_rows) })
}

test "a job in another unit is a transfer" {
  expect moves_of("", "ann,APP,staff,2025-06-01,") == ["2025-06-01 transfer ENG/APP"]
}

test "a rename, or another job in the same unit, moves nobody" {
  expect moves_of("2025-06-01,rename,WEB,Online,,", "ann,WEB,staff,2025-06-01,") == []
}

test "people follow their unit when it or one above it moves" {
  expect moves_of("2025-06-01,move,ENG,,OPS,\n2025-07-01,move,WEB,,,")
    == ["2025-06-01 reorganization OPS/ENG/WEB", "2025-07-01 reorganization WEB"]
}

test "a merger is one reorganization, whether its job record is missing, on time or late" {
  record = each("", "ann,HELP,staff,2025-06-01,", "ann,HELP,staff,2025-06-20,")
  expect moves_of("2025-06-01,merge,WEB,,,HELP", record) == ["2025-06-01 reorganization OPS/HELP"]
}

test "going where a split or a closure sends people is a reorganization" {
  change = each("split,WEB,,,APP;HELP", "split,WEB,,,WEB;HELP", "close,WEB,,,")
  expect moves_of("2025-06-01,{change}", "ann,HELP,staff,2025-06-01,")
    == ["2025-06-01 reorganization OPS/HELP"]
}

test "going anywhere else that day is a transfer" {
  change = each("split,WEB,,,APP;HELP", "split,WEB,,,WEB;HELP", "merge,WEB,,,HELP")
  expect moves_of("2025-06-01,{change}", "ann,OPS,staff,2025-06-01,") == ["2025-06-01 transfer OPS"]
}

test "joining a spin-off on another day is a transfer" {
  expect moves_of("2025-06-01,split,WEB,,,WEB;HELP", "ann,HELP,staff,2025-06-02,")
    == ["2025-06-02 transfer OPS/HELP"]
}

test "a transfer on the day that the common parent moves stays inside that parent" {
  also = each("", "2025-06-01,merge,WEB,,,HELP")
  expect moves_of("2025-06-01,move,ENG,,OPS,\n{also}", "ann,APP,staff,2025-06-01,")
    == ["2025-06-01 reorganization OPS/ENG/WEB", "2025-06-01 transfer OPS/ENG/APP"]
}

test "a transfer doesn't follow the old team anywhere that the person never goes" {
  expect moves_of("2025-06-01,move,WEB,,OPS,", "ann,APP,staff,2025-06-01,")
    == ["2025-06-01 transfer ENG/APP"]
  expect moves_of("2025-06-01,move,WEB,,HELP,", "ann,OPS,staff,2025-06-01,")
    == ["2025-06-01 transfer OPS"]
}

test "if the common parent moves without the old team, the transfer comes first" {
  expect moves_of("2025-06-01,move,ENG,,OPS,\n2025-06-01,move,WEB,,,", "ann,APP,staff,2025-06-01,")
    == ["2025-06-01 transfer ENG/APP", "2025-06-01 reorganization OPS/ENG/APP"]
}

test "if the common parent ends with the old team, the transfer comes first" {
  parent_ends = each("merge,ENG,,,OPS", "close,ENG,,,", "split,ENG,,,OPS;HELP")
  team_ends = each("merge,WEB,,,HELP", "split,WEB,,,OPS;HELP")
  rows = "2025-06-01,{parent_ends}\n2025-06-01,{team_ends}\n2025-06-01,move,APP,,OPS,"
  expect moves_of(rows, "ann,APP,staff,2025-06-01,")
    == ["2025-06-01 transfer ENG/APP", "2025-06-01 reorganization OPS/APP"]
}

test "if the old team outlives the common parent, the transfer still comes second" {
  expect moves_of("2025-06-01,merge,ENG,,,OPS", "ann,APP,staff,2025-06-01,")
    == ["2025-06-01 reorganization OPS/WEB", "2025-06-01 transfer OPS/APP"]
}

test "a transfer out of a common parent that ends stays whole, if the old chart makes a detour" {
  rows = """
    2020-01-01,open,QA,Quality,APP,
    2025-06-01,merge,ENG,,,OPS
    2025-06-01,merge,WEB,,,HELP
    2025-06-01,move,QA,,OPS,
    """
  expect moves_of(rows, "ann,QA,staff,2025-06-01,") == ["2025-06-01 transfer OPS/QA"]
}

test "another type of job is a conversion, unless it's a rehire or only differs in case" {
  rows = """
    ann,WEB,intern,2025-01-01,
    ann,WEB,Intern,2025-02-01,
    ann,APP,staff,2025-03-01,2025-03-31
    ann,APP,contractor,2025-06-01,
    """
  [first, second] = staff_of(chart_with(""), rows) else panic("she's hired twice")
  expect first.conversions
    == [Conversion { day: day("2025-03-01"), from_type: "Intern", to_type: "staff" }]
  expect first.moves.size == 1 and first.departure == day("2025-04-01")
  expect second.is_rehire and second.conversions.is_empty()
}

test "someone who leaves as their unit ends isn't reorganized" {
  change = each("split,WEB,,,APP;HELP", "merge,WEB,,,HELP", "close,WEB,,,")
  staff = staff_of(chart_with("2025-06-01,{change}"), "ann,WEB,staff,2025-01-01,2025-05-31")
  expect staff[0].moves.is_empty() and staff[0].departure == day("2025-06-01")
}

test "what's still to come is left out" {
  rows = """
    ann,WEB,staff,2025-01-01,
    ann,NEW,intern,2027-01-01,2027-02-01
    bo,NEW,staff,2027-01-01,
    cy,WEB,staff,2025-01-01,2026-12-31
    di,WEB,staff,2025-01-01,9999-12-31
    """
  staff = staff_of(chart_with(""), rows)
  expect staff.map(person => person.employee) == ["ann", "cy", "di"]
  expect staff.all(person => person.moves.is_empty() and person.departure is none)
}

test "a unit that took someone in a gap still has to be open when their job there starts" {
  (change, problem) = each(
    ("merge,HELP,,,OPS", "3: HELP merged into OPS on 2025-06-01"),
    ("close,HELP,,,", "2: HELP closed on 2025-06-01, so ann needs a new job from that day"),
  )
  org = chart_with("2025-05-31,close,WEB,,,\n2025-06-01,{change}")
  rows = "ann,WEB,staff,2025-01-01,2025-05-30\nann,HELP,staff,2025-06-02,"
  expect problems(() => { _ = staff_of(org, rows, max_gap: 2) }) == [problem]
}

test "everyone who is in a unit that doesn't exist is reported" {
  edits = "2025-06-01,split,WEB,,,APP;OPS\n2025-06-01,merge,HELP,,,OPS"
  rows = """
    ann,WEB,staff,2025-01-01,
    ann,APP,staff,2025-06-02,
    bo,HR,staff,2025-01-01,
    cy,APP,staff,2019-12-31,
    di,HELP,staff,2025-06-01,
    ed,WEB,staff,2025-01-01,2025-06-01
    """
  expect problems_of(edits, rows) == [
    "2: WEB split into APP, OPS on 2025-06-01, so ann needs a new job from that day",
    "4: HR isn't in the chart on 2025-01-01",
    "5: APP doesn't open until 2020-01-01",
    "6: HELP merged into OPS on 2025-06-01",
    "7: WEB split into APP, OPS on 2025-06-01, so ed needs a new job from that day",
  ]
}
