# Notes

## Open questions
None.

## Rules that must always hold
### Records
1. Records that contradict each other, or the chart, are refused with their line. Nobody is dropped, counted twice or
   placed by a guess, and ditto marks alone never make a record vanish from an accepted file.

### Headcount and moves
2. On every row, opening headcount plus arrivals minus departures equals closing headcount.
3. A move between two teams is neither an arrival nor a departure for a unit that holds both. A unit that stays in
   place, or the Together row, never gains or loses someone who is in it on two days running, or on neither. Under the
   chart of the time, even a unit that moves counts no Transfer in or out, on any of its rows, for someone whom it holds
   on both days.
4. A reorganization never shows up as a hire or a departure. A split or closure that carries someone across a bridged gap
   is one reorganization, and nobody is ever in the headcount of a unit that isn't open.
5. The whole organization's row in every table is the same under both charts, and reasons never change the headcount
   table.

### Retention and reasons
6. A recent hire is left out of every milestone that they haven't had time to reach, even if they have already left.
7. A planned end or a layoff is never a loss at a milestone, and no other departure is ever left out of a milestone whose
   day has come.
8. Every departure has exactly one kind. On every row, the five kinds add up to its Departures in the first table of why
   people left, and to its Left in first year in the second.

### The Together row
9. `--together` never adds, drops or reorders any other row, or changes its figures.
10. The row counts nobody twice, and the order of its codes changes nothing but the caption.
11. For one listed unit that has one row in the headcount table, the Together row has the same figures as that unit's, in
    every table and under either chart.

## Other rules
### Reading the files
- Spaces around a cell are ignored. Unit codes are otherwise compared exactly, and job types ignore case.
- A line with only spaces and commas is skipped. Every other row needs as many cells as the header, and a column that's
  used can't be there twice.
- A ditto mark is refused in the header too, and on a line that's otherwise blank. Tabs and other white space after it
  count as spaces. It's a stray quote, so only a file's first is named.
- The list of reasons may be empty, apart from its header.
- Rows dated after today are checked for their form, and jobs for overlaps and their leaving reasons, but not against the
  chart. So a last job that ends on 9999-12-31 can't have an unlisted reason, such as Current.
- A refusal needn't list every mistake. It has all of one file's malformed rows (up to any with a stray quote or carriage
  return), or the chart's first contradiction, or each job that overlaps the one just before it, or each unbroken
  employment's first conflict with the chart and every mistake in its leaving reasons. A repeat in the list of reasons
  counts as a malformed row.

### The chart
- A unit's code is never used again after the unit ends.
- One day's chart changes take effect together, and the units they name as a parent or in `into` have to be open
  afterward. A unit may be renamed, moved and spin others off on one day, but can't do anything else on the day that it
  opens or ends.
- A unit that's split or closed must have no subunits left. One that merges into its own subunit needs that subunit moved
  out by the same day.
- A cell that a chart change doesn't use has to be empty.

### Jobs and gaps
- A person has one job at a time, so overlapping or repeated records are refused.
- A job can only start in a unit that's open that day, even if the unit has just been merged away.
- A job that changes both unit and type is a move and a conversion. A rehire is never a conversion.
- A job record that catches up with an earlier merger, or with a move in a bridged gap, makes no second move.
- Until a job that bridges a gap starts, its unit matters only for whether a split or closure in the gap carries the
  person there.
- Someone whom a bridged gap leaves in a unit that was split or closed is refused with the earlier job's line, even if
  it's the unit that they were carried to earlier in that gap.

### The day of a reorganization
- A departure that day belongs to the old chart, and a hire to the new.
- Someone may pass through a unit on the day that it ends. If a team ends as its parent moves, someone who transfers out
  within the new chart first moves with it. `--changes` lists that step, and under `--chart then` the team gets a row
  with a Reorg in and a Transfer out, but no headcount on any day.

### Departures and milestones
- In the headcount table, a departure belongs to the unit where the person last worked.
- An empty reason is unknown if the person's unit merges just after they've left, even into one that then closes within
  `--max-gap` days. A closure after `--to` still makes a layoff, if it's by today.
- A rehire's first year begins again. A conversion doesn't restart it.
- Staying a year means being employed on the anniversary, so someone who works from January 1 through December 31 has
  left in their first year.
- A milestone that falls on a day its month lacks, such as February 30, is that month's last day.
- Percentages are rounded to the nearest, but never up to 100% or down to 0%.

### Rows
- Rows that had nobody in the period are left out, and so are rows with no starters in the retention table.
- The units under one parent are listed by name, ignoring case, and then by code.
- Under today's chart, a split unit's row is below the unit that now holds all of its successors. If they have all
  merged, it's part of the unit that they became. A unit that lives on after a split keeps its whole past.
- Under the chart of the time, a row has the unit's name on its last day in that place, or the period's if that's sooner.
  "was" gives its name before the period, if that differs, and "until" that last day.

### The Together row
- The codes are looked up once the files have been accepted, so a mistake in the records is reported ahead of an unknown
  or merged unit. Only the first wrong code is named.
- A code with a comma in it can't be listed. If `--together` is given twice, the last one counts.
- Someone can stay in the row though `--changes` takes them outside it within a day. If WEB moves from ENG to OPS on the
  day that they transfer from WEB to HELP, `--together ENG,HELP` counts one Transfer within, though under `--chart then`
  ENG has a Reorg out and HELP a Transfer in.

### The computer's date
- If the computer's time zone can't be read, a run without `--as-of` exits with 2. A run with it uses UTC to decide on
  the warning.
