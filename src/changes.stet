// The list of every change in a period, from which any figure in the report can be traced.
import unicode
import ./chart { Chart }
import ./days { Day, Period }
import ./edits { Edit }
import ./employment { Employment }
import ./leaving { Leaving, Reasons }

// An edit to the chart itself has no employee.
data Change { day: Day, employee: Text, kind: Text, detail: Text }

pub fn as_text(
  org: Chart,
  all_edits: [Edit],
  staff: [Employment],
  period: Period,
  reasons: Reasons?,
) -> Text {
  unicode.format_table(rows(org, all_edits, staff, period, reasons), [])
}

fn rows(
  org: Chart,
  all_edits: [Edit],
  staff: [Employment],
  period: Period,
  reasons: Reasons?,
) -> List<List<Text>> {
  var changes = all_edits.map(each => Change {
    day: each.day,
    employee: "",
    kind: "reorganization",
    detail: "{each.unit} {each.action.describe()}",
  })

  for person in staff { changes.append(changes_of(person, org, reasons)) }
  changes.retain(change => period.has(change.day))
  changes.sort_by_int(change => change.day)

  var lines: List<List<Text>> = [["Date", "Employee", "Change", "Detail"]]
  for change in take changes {
    lines.push([days.show(change.day), change.employee, change.kind, change.detail])
  }

  lines
}

fn changes_of(person: Employment, org: Chart, reasons: Reasons?) -> List<Change> {
  employee = person.employee
  var changes: List<Change> = [
    Change {
      day: person.start,
      employee,
      kind: if person.is_rehire { "rehire" } else { "hire" },
      detail: "into {org.path(person.hired_into)}",
    },
  ]
  for at, move in person.moves {
    detail = "from {org.path(person.place_after(at))} to {org.path(move.to)}"
    changes.push(Change { day: move.day, employee, kind: move.cause.name, detail })
  }

  for conversion in person.conversions {
    detail = "from {conversion.from_type} to {conversion.to_type}"
    changes.push(Change { day: conversion.day, employee, kind: "conversion", detail })
  }

  if person.departure is some(day) {
    var detail = "from {org.path(person.last_place())}"
    if reasons is some(list) { detail.add(" ({describe(person.why_left, list)})") }
    changes.push(Change { day, employee, kind: "departure", detail })
  }

  changes
}

// As in "resigned: Better pay".
fn describe(why: Leaving, reasons: Reasons) -> Text {
  id = why.reason else return why.kind.name
  "{why.kind.name}: {reasons.listed[id].wording}"
}
