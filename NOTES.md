# Notes

## Open questions
None.

## Rules that must always hold
1. On every row, opening headcount plus arrivals minus departures equals closing headcount.
2. A move between two teams is neither an arrival nor a departure for a unit that holds both. A unit
   that stays in place never gains or loses someone who is in it on both days, or on neither.
3. A reorganization never shows up as a hire or a departure.
4. A recent hire is left out of every milestone that they haven't had time to reach, even if they
   have already left.
5. Choosing the other chart never changes the totals for the whole organization.
6. Records that contradict each other, or the chart, are refused with their line. Nobody is dropped,
   counted twice or placed by a guess.
7. A split or closure that carries someone across a bridged gap is one reorganization, and nobody is ever
   in the headcount of a unit that isn't open.
8. Under the chart of the time, a unit that holds a person on two days running never counts their move
   between those days as a Transfer in or out, on any of its rows.
9. Every departure has exactly one kind. On every row, the five kinds add up to its Departures in the first
   table of why people left, and to its Left in first year in the second.
10. A planned end or a layoff is never a loss at a milestone, and no other departure is ever left out of a
    milestone whose day has come.
11. Reasons never change the headcount table, and the whole organization's row in all four tables is the same
    under both charts.
12. `--together` never adds, drops or reorders any other row, or changes its figures.
13. The order of its codes changes nothing but the caption.
14. For one listed unit that has one row in the headcount table, the Together row has the same figures as that
    unit's, in every table and under either chart.
15. The Together row counts nobody twice, and never gains or loses someone who is in it on both days, or on neither.
16. Ditto marks alone never make a record vanish from an accepted file.

## Other rules
- Employee ids and unit codes are compared exactly, apart from spaces around them. Job types, leaving reasons
  and their kinds ignore case.
- A line with only spaces and commas is skipped. Every other row needs as many cells as the header, and a
  column that's used can't be there twice.
- A ditto mark is refused in the header too, and on a line that's otherwise blank. Tabs and other white space after it
  count as spaces. It's a stray quote, so only a file's first is named.
- A person has one job at a time, so overlapping or repeated records are refused.
- A day that no job covers is a departure, unless `--max-gap` bridges it.
- A job that starts after today can bridge a gap. Until it starts, its unit matters only for whether a split
  or closure in the gap carries the person there.
- A job can only start in a unit that's open that day, even if the unit has just been merged away.
- A job that changes both unit and type is a move and a conversion. A rehire is never a conversion.
- A job record that catches up with an earlier merger, or with a move in a bridged gap, makes no second move.
- Someone whom a bridged gap leaves in a unit that was split or closed is refused with the earlier job's line,
  even if it's the unit that they were carried to earlier in that gap.
- A unit's code is never used again after the unit ends.
- One day's chart changes take effect together, and the units they name as a parent or in `into` have to
  be open afterward. A unit may be renamed, moved and spin others off on one day, but can't do anything
  else on the day that it opens or ends.
- A unit that's split or closed must have no subunits left. One that merges into its own subunit needs
  that subunit moved out by the same day.
- A cell that a chart change doesn't use has to be empty.
- A refusal needn't list every mistake. It has all of one file's malformed rows (up to any with a stray
  quote or carriage return), or the chart's first contradiction, or each job that overlaps the one just
  before it, or each spell's first conflict with the chart and every mistake in its leaving reasons. A repeat in
  the list of reasons counts as a malformed row.
- Rows dated after today are checked for their form, and jobs for overlaps and their leaving reasons, but not
  against the chart. So a last job that ends on 9999-12-31 can't have an unlisted reason, such as Current.
- The list of reasons may be empty, apart from its header.
- An empty reason is unknown if the person's unit merges just after they've left, even into one that then closes
  within `--max-gap` days. A closure after `--to` still makes a layoff, if it's by today.
- A departure on the day of a reorganization belongs to the old chart, and a hire to the new.
- A transfer that day belongs to the new chart too, unless that would take the person through a unit they're
  in on neither day, or out of one they're in on both. Then it belongs to the old chart, or if that would do
  the same, it goes straight from their place in the one to their place in the other. README.md gives one more case in
  which it belongs to the old chart, for a unit that ends. A unit holds itself, so that includes its own staff.
- Someone may pass through a unit on the day that it ends. If a team ends as its parent moves, someone who transfers
  out within the new chart first moves with it. `--changes` lists that step, and under `--chart then` the team gets
  a row with a Reorg in and a Transfer out, but no headcount on any day.
- Under today's chart, a unit that was split keeps its own row, below the unit that now holds all of its
  successors.
- Under today's chart, a unit that lives on after a split keeps its whole past, and a split unit whose
  successors have all merged is part of the unit that they became.
- An early loss is the hiring unit's. In the headcount table, the departure belongs to the unit where the
  person last worked.
- A rehire is a new starter, whose first year begins again. A conversion doesn't restart it.
- Staying a year means being employed on the anniversary, so someone who works from January 1 through
  December 31 has left in their first year.
- A milestone that falls on a day its month lacks, such as February 30, is that month's last day.
- Percentages are rounded to the nearest, but 100% always means everyone, and 0% nobody.
- Rows that had nobody in the period are left out, and so are rows with no starters in the retention table.
- The units under one parent are listed by name, ignoring case, and then by code.
- Under the chart of the time, a row has the unit's name on its last day in that place, or the period's
  if that's sooner. "was" gives its name before the period, if that differs, and "until" that last day.
- UTC stands in for a time zone that can't be read only to decide on the warning about `--as-of`. Without `--as-of`, such
  a zone stops the run with exit code 2.
- The codes of `--together` are looked up once the files have been accepted, so a mistake in the records is reported
  ahead of an unknown or merged unit. Only the first wrong code is named.
- Someone who is in the Together row on two days running has stayed, even if `--changes` takes them outside it in
  between. If WEB moves from ENG to OPS on the day that they transfer from WEB to HELP, `--together ENG,HELP` counts one
  Transfer within, though under `--chart then` ENG has a Reorg out and HELP a Transfer in.
- A code with a comma in it can't be given to `--together`. If the option is given twice, the last one counts.
