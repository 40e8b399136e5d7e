// Transfers someone on the day of a reorganization, and judges each unit's figures only by where
// the person was on that day and on the day before.
import random
import ./chart { Chart, PlaceId }
import ./days { Period }
import ./headcount { Headcount }
import ./samples { chart_with, day, staff_of }
import ./together
import ./views { View }

const eve = "2025-05-31"
const today = "2025-06-01"

// The sample's units, and one more level below WEB. NEW may open today.
const deeper = "2020-01-01,open,UI,Interface,WEB,"
const codes: List<Text> = ["ENG", "WEB", "UI", "APP", "OPS", "HELP", "NEW"]

// Lists the edits that can change who is under which unit.
fn possible_edits() -> List<Text> {
  var rows = List<Text>()
  for unit in codes {
    for other in codes.filter(code => code != unit) + [""] {
      if unit == "NEW" {
        rows.push("{today},open,NEW,New,{other},")
      } else {
        rows.push("{today},move,{unit},,{other},")
        if other != "" { rows.push("{today},merge,{unit},,,{other}") }
      }
    }
  }

  rows
}

// Lists the units that hold this one, from the top down to itself. It's empty unless it's open.
fn line_of(org: Chart, code: Str, date: Str) -> List<Text> {
  unit = org.units[org.find(code) else return []]
  if not unit.is_open_on(day(date)) { return [] }
  org.path(unit.place_on(day(date))).split('/').map(each => copy each)
}

// Returns whether the edits were accepted.
fn judge(edits: [Text]) -> Bool {
  org = chart_with("{deeper}\n{edits.join("\n")}") catch _ { return false }
  for from in codes.filter(code => line_of(org, code, eve) != []) {
    for to in codes.filter(code => line_of(org, code, today) != []) { judge_job(org, from, to) }
  }

  true
}

fn judge_job(org: Chart, from: Str, to: Str) {
  period = Period { from: day(today), to: day(today) }
  view = views.chart_of_the_time(org, period)
  staff = staff_of(org, "ann,{from},staff,{eve},\nann,{to},staff,{today},")
  figures = headcount.count(staff, view, period)
  before = line_of(org, from, eve)
  after = line_of(org, to, today)

  // This is where the transfer would lead under the old chart.
  stop = line_of(org, to, eve)
  is_detour =
    codes.any(code => before.has(code) == after.has(code) and stop.has(code) != before.has(code))

  for code in codes {
    var transfers = 0, crossings = 0
    for row, label in view.labels {
      if label.code != code { continue }
      transferred = figures.transfers_in.at(row) + figures.transfers_out.at(row)
      transfers += transferred
      crossings += transferred + figures.reorganized_in.at(row) + figures.reorganized_out.at(row)
    }

    // A unit that moves has two rows, and its people go from one to the other.
    has_moved = line_of(org, code, eve) != line_of(org, code, today)
    match (before.has(code), after.has(code)) {
      (false, false) => expect crossings == 0
      (true, true) if not has_moved => expect crossings == 0
      (true, true) => expect crossings == 2 and transfers == 0
      // They may go from one of its rows to the other, just before leaving or just after joining.
      else => expect crossings == 1 or crossings == 3 and has_moved
    }

    // If a unit held both teams until it ended, it's the ending that took the person out of it.
    has_ended = line_of(org, code, today) == []
    if has_ended and before.has(code) and stop.has(code) and not is_detour { expect transfers == 0 }
  }

  if staff[0].moves is [move] and move.cause == :transfer {
    judge_direct_transfer(org, view, figures, before, after)
  }
}

// Judges every row's figures for a transfer that's the person's only move that day.
fn judge_direct_transfer(
  org: Chart,
  view: View,
  figures: Headcount,
  before: [Text],
  after: [Text],
) {
  for place: PlaceId, _ in org.places {
    line = org.lineage(place).map(unit => org.units[unit].code)
    was_in = before.first_items(line.size) == line
    is_in = after.first_items(line.size) == line

    // It's the row of a unit that holds the person on both days, or it's above one.
    is_shared = was_in and before[line.size - 1..].any(code => after.has(code))
      or is_in and after[line.size - 1..].any(code => before.has(code))

    row = view.row_of(place)
    transfers = (figures.transfers_out.at(row), figures.transfers_in.at(row))
    reorganized = (figures.reorganized_out.at(row), figures.reorganized_in.at(row))
    crossed = (Int(was_in and not is_in), Int(is_in and not was_in))
    expect (transfers, reorganized) == if is_shared { ((0, 0), crossed) } else { (crossed, (0, 0)) }
    expect figures.transfers_within.at(row) == Int(is_shared and is_in)
  }
}

test "a unit only gains or loses someone who really came or went, after any two edits" {
  choices = possible_edits()
  first = each(0..choices.size)
  _ = judge([choices[first]])
  for second in choices[first + 1..] { _ = judge([choices[first], second]) }
}

test "a unit only gains or loses someone who really came or went, after many edits" (seed: u32) {
  choices = possible_edits()
  var rng = random.new(seed), edits = List<Text>()
  for _ in 0..20 {
    attempt = edits + [choices[rng.below(choices.size)]]
    if judge(attempt) { edits = attempt }
  }

  expect not edits.is_empty()
}

test "a unit only gains or loses someone who really came or went, as many units end" (seed: u32) {
  var rng = random.new(seed), accepted = 0
  while accepted < 10 {
    var edits = List<Text>()
    for unit in codes.filter(code => code != "NEW") {
      var others = codes.filter(code => code != unit and code != "NEW")
      rng.shuffle(edit others)
      fates: List<Text> = [
        "merge,{unit},,,{others[0]}",
        "split,{unit},,,{others[0]};{others[1]}",
        "close,{unit},,,",
        "move,{unit},,{others[0]},",
        "move,{unit},,,",
        "rename,{unit},Other,,",
      ]
      edits.push("{today},{fates[rng.below(fates.size)]}")
    }

    if judge(edits) { accepted += 1 }
  }
}

// Returns a row's Transfer in, Reorg in, Transfer out, Reorg out and Transfer within.
fn moves_on(figures: Headcount, row: Int) -> (Int, Int, Int, Int, Int) {
  (
    figures.transfers_in.at(row),
    figures.reorganized_in.at(row),
    figures.transfers_out.at(row),
    figures.reorganized_out.at(row),
    figures.transfers_within.at(row),
  )
}

// Judges the row for these units together, for every job that someone could start today.
fn judge_together(org: Chart, listed: [Text]) {
  period = Period { from: day(today), to: day(today) }
  view = views.chart_of_the_time(org, period)
  for from in codes.filter(code => line_of(org, code, eve) != []) {
    for to in codes.filter(code => line_of(org, code, today) != []) {
      staff = staff_of(org, "ann,{from},staff,{eve},\nann,{to},staff,{today},")
      total = together.count(listed, org, staff, view, period, period.to, reasons: none)
      counted = moves_on(total.figures.movements, total.row)
      (transfers_in, reorganized_in, transfers_out, reorganized_out, within) = counted

      was_in = line_of(org, from, eve).any(code => listed.has(code))
      is_in = line_of(org, to, today).any(code => listed.has(code))
      transfers = staff[0].moves.count(move => move.cause == :transfer)
      expect transfers_in + reorganized_in == Int(is_in and not was_in)
      expect transfers_out + reorganized_out == Int(was_in and not is_in)
      if was_in == is_in { expect within == Int(is_in) * transfers }

      [code] = listed else continue
      figures = headcount.count(staff, view, period)
      var own = List<(Int, Int, Int, Int, Int)>()
      for row, label in view.labels {
        if label.code == code and figures.has_anyone(row) { own.push(moves_on(figures, row)) }
      }

      if own is [only] { expect counted == only }
    }
  }
}

test "units together only gain or lose someone who really came or went" (seed: u32) {
  choices = possible_edits()
  var rng = random.new(seed), rows: Text = deeper
  for _ in 0..20 {
    attempt = "{rows}\n{choices[rng.below(choices.size)]}"
    org = chart_with(attempt) catch _ { continue }
    rows = attempt

    var known = codes.filter(code => org.find(code) is not none)
    rng.shuffle(edit known)
    for count in 1..=3 { judge_together(org, known[..count]) }
  }
}
