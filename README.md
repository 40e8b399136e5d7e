# New Hire Retention Report

Reports headcount, transfers and early departures through a changing organization chart, so that
reorganizations don't masquerade as hiring or attrition. It reads two CSV files, and prints:

```
Headcount from 2025-01-01 to 2026-12-31, under the chart of 2026-12-31

                                                                Transfer  Reorg              Transfer  Reorg           Transfer
Unit                                   Opening  Hires  Rehires        in     in  Departures       out    out  Closing    within  Conversions
Whole organization                           4      8        1         0      0           4         0      0        9         2            1
  Engineering [ENG]                          2      4        0         0      0           1         0      0        5         1            1
    Apps [APP]                               0      1        0         1      1           0         0      0        3         0            1
    Product [PROD] (split 2025-07-01)        1      2        0         0      0           1         0      2        0         0            0
    Web [WEB]                                0      1        0         0      1           0         1      0        1         0            0
  Operations [OPS]                           2      4        1         0      0           3         0      0        4         1            0
    Customer Care [HELP]                     1      4        1         0      0           3         1      0        2         0            0
    Quality [QA]                             1      0        0         1      0           0         0      0        2         0            0

Retention of those who started from 2025-01-01 to 2026-12-31, as of 2026-12-31

                                                   Left in  Still here  Still here   Still here  Still here
Unit                                   Started  first year  at 30 days  at 90 days  at 6 months   at 1 year
Whole organization                           9           4    7/8  88%    6/8  75%     5/7  71%    4/7  57%
  Engineering [ENG]                          4           1    4/4 100%    3/4  75%     2/3  67%    2/3  67%
    Apps [APP]                               1           0    1/1 100%    1/1 100%            -           -
    Product [PROD] (split 2025-07-01)        2           1    2/2 100%    1/2  50%     1/2  50%    1/2  50%
    Web [WEB]                                1           0    1/1 100%    1/1 100%     1/1 100%    1/1 100%
  Operations [OPS]                           5           3    3/4  75%    3/4  75%     3/4  75%    2/4  50%
    Customer Care [HELP]                     5           3    3/4  75%    3/4  75%     3/4  75%    2/4  50%

Starters count for the unit that hired them, and only at milestones they've had time to reach.
```

## Running it
Build it with `stet release -o out/retention`. These print the report above, the same figures under
the chart of the time, and the changes behind them:

    out/retention example/jobs.csv example/chart.csv --as-of 2026-12-31
    out/retention example/jobs.csv example/chart.csv --as-of 2026-12-31 --chart then
    out/retention example/jobs.csv example/chart.csv --from 2025-07-01 --to 2025-12-31 --changes

| Option | Meaning | Default |
|-|-|-|
| `--chart today`, `--chart then` | Report under today's chart, or the chart of the time. | `today` |
| `--from DATE` | The period's first day. | January 1 of the year before `--to` |
| `--to DATE` | The period's last day, which can't be after today. | today |
| `--as-of DATE` | Take this date to be today. Nothing later is counted, though a later job can bridge a gap that has begun. | the computer's date |
| `--max-gap DAYS` | Count up to this many days between two jobs as employed. 2 bridges a weekend. With `--reasons`, a closure this long after a departure can make it a layoff. | 0 |
| `--reasons FILE` | Say why people left, and don't count planned ends or layoffs as losses. See "Why people left". | |
| `--together CODES` | End each table with the total of these units, as in `WEB,HELP`. See "Totaling a few units". | |
| `--changes` | List each change in the period and its kind, in place of the report. | |

It exits with 1 for mistakes in the records, which it lists by file and line, with 2 for a wrong
option or an unreadable file, and with 3 if the output couldn't be written.

An `--as-of` in the future is useful for checking a planned reorganization, but it passes recent hires at milestones
that they haven't reached. So a run that succeeds with one after the computer's date, which is taken in UTC if its time
zone can't be read, still exits with 0 but prints this on standard error:

    retention: warning: --as-of is in the future, so this assumes that nobody else leaves

## The two files
Both are comma-separated UTF-8 with a header, and dates are written as 2026-03-01. Rows and columns
may be in any order, and other columns are ignored. See example/ for a pair.

A quoted cell may have line breaks, with one limit. If it runs past its line, and there's nothing but spaces between
its opening quote and the next comma or the line's end, it's refused with the line where it opens. That's how a ditto
mark (a lone `"`) looks, and it would swallow the rows below it. So a cell of several lines can't begin with a line
break or a comma. Any other quote that opens a cell, as in `"see above`, still takes in everything up to the next quote.

**Jobs** has the columns `employee`, `unit`, `type`, `start` and `end`, with a row for each job.
`unit` is a code from the chart, and `type` is any word, such as intern. `end` is the last day worked.
If it's empty, the job lasts until the person's next one. A person's first row is taken as their hire,
so the file has to go back that far.

**Chart** has the columns `date`, `change`, `unit`, `name`, `parent` and `into`. A change is in effect
from the start of its date, and an empty `parent` means the top level.

| `change` | Fill in | What happens |
|-|-|-|
| `open` | `name`, `parent` | The unit begins. |
| `rename` | `name` | Only its name changes. |
| `move` | `parent` | It takes its people and subunits along. |
| `merge` | `into` | It ends. Its people and subunits go to that unit, with no need for job records. |
| `split` | `into`, as in `WEB;APP` | It ends, unless it's in the list itself. Everyone who goes to another unit needs a job that starts that day, or after a bridged gap that includes it. |
| `close` | | It ends. Its people have to have left, or have a job that starts that day, or after a bridged gap that includes it. |

## How changes are classified
| Kind | When |
|-|-|
| hire | A person's first job starts. |
| departure | A job ends, and no other starts the next day. It's dated on that next day. |
| rehire | A job starts after a departure. |
| conversion | The next job has another `type`. |
| reorganization | The person's unit, or one above it, moves. Or they go, on the day itself, where their unit's merger or split sends them, or anywhere as it closes. |
| transfer | The next job is in another unit, for any other reason. |

A gap that `--max-gap` bridges is spent in the earlier job's unit, or wherever mergers take it. If that unit
splits on a day of the gap and sends people to the next job's unit, or closes while the next job's unit is
open, the person goes there on that day, as a reorganization. That counts even if the job starts after
today. A conversion, or a move for any other reason, is dated on the job's start.

## Reading the report
Each row counts a unit and everything below it. **Opening** is the headcount on the day before the
period, and **Closing** on its last day. The four columns after Opening are arrivals, and the next three
are departures. A move with both ends inside a row is neither, and if it's a transfer it's counted under
**Transfer within**.

**Started** is the period's hires and rehires, who are followed until today. Each milestone shows how
many were still employed on that day, anywhere in the organization, out of those for whom the day has
come. **Left in first year** counts all who have gone before their anniversary, even recent hires.

Under **today's chart**, the past is counted in today's units, and a merged unit is part of the one that
it joined. A unit that was split or closed keeps a row of its own. Under **the chart of the time**, a
team that moved is shown under each of its parents, for the time that it spent there.

Someone may transfer inside a unit on the day that it moves, straight from the old chart to the new. Under the
chart of the time, that unit's rows and those above them count a Reorg out or Reorg in where the person leaves
or joins them, as for their colleagues. Those of them that hold the person afterward count a Transfer within.
Only the rows below count the Transfer out and Transfer in.

If a transfer would count as a Transfer out of a unit that ends that day, and that held both of the person's units the
day before, it's made under the old chart, and a reorganization follows it. So if WEB and its parent ENG both merge
away, someone who goes from WEB to ENG's team QA is a Transfer within ENG, and then a Reorg out. The exception is when
the old chart would take them through a unit that they're in on neither day, or out of one that they're in on both.

## Why people left
    out/retention example/jobs.csv example/chart.csv --as-of 2026-12-31 --reasons example/reasons.csv

**Reasons** is a third file, read like the other two, with the columns `reason`, in your own wording, and `kind`:
`resigned`, `dismissed`, `planned` (a term ran its course) or `layoff`. Both ignore case. An empty cell, another
kind or a repeated reason is refused. The jobs file then needs a `reason` column too:

| On | A listed reason | An unlisted one | An empty cell |
|-|-|-|-|
| a job that the person departs from | gives the departure its kind | is refused, whatever its date | is `layoff` if their unit closes in time (see below), and otherwise `unknown` |
| any job that has no end, last or not | is refused, whatever its date | is ignored | is ignored |
| any other job, even before a bridged gap | is ignored | is ignored | is ignored |

An empty reason is a layoff if the unit that the person departed from, after any earlier mergers, closes on the
departure's date or up to `--max-gap` days after it, and by today. So with `--max-gap 2`, a job that ends on Friday
is explained by a closure on Monday. The departure keeps its date. A split or merger in those days makes no layoff.

Resigned, dismissed and unknown are losses. Someone whose departure is planned or a layoff counts as still here
at the milestones that they were employed on, and is left out of both figures at the others. Started, Left in
first year and the headcount table don't change.

**Few people may remain in a late milestone,** so read the counts beside its percentage. A team that hired
twenty summer interns and one permanent employee can show 1/1 100% at a year.

Two more tables follow the report:

```
Why people left from 2025-01-01 to 2026-12-31

Unit                                   Departures  Resigned  Dismissed  Unknown  Planned  Layoff
Whole organization                              4         1          1        1        0       1
  Engineering [ENG]                             1         1          0        0        0       0
    Product [PROD] (split 2025-07-01)           1         1          0        0        0       0
  Operations [OPS]                              3         0          1        1        0       1
    Customer Care [HELP]                        3         0          1        1        0       1

Why those who started from 2025-01-01 to 2026-12-31 left in their first year

Unit                                   Left  Resigned  Dismissed  Unknown  Planned  Layoff  Top reason
Whole organization                        4         1          1        1        0       1  Better pay (1)
  Engineering [ENG]                       1         1          0        0        0       0  Better pay (1)
    Product [PROD] (split 2025-07-01)     1         1          0        0        0       0  Better pay (1)
  Operations [OPS]                        3         0          1        1        0       1  Failed probation (1)
    Customer Care [HELP]                  3         0          1        1        0       1  Failed probation (1)
```

The first divides up the headcount table's Departures. The second divides up Left in first year, so it goes by
the hiring unit and runs until today. Units whose total is 0 are left out. **Top reason** is the commonest among
the row's resigned and dismissed, and a tie goes to the one listed first. In `--changes`, a departure ends with
its kind and any reason, as in `from OPS/HELP (resigned: Better pay)`. Reasons print as the list spells them.

## Totaling a few units
    out/retention example/jobs.csv example/chart.csv --as-of 2026-12-31 --together WEB,HELP

Give one or more unit codes, separated by commas. Spaces around a code are ignored. Every table then ends with
one more row, even if it's all zeros:

```
                                                   Left in  Still here  Still here   Still here  Still here
Unit                                   Started  first year  at 30 days  at 90 days  at 6 months   at 1 year
Whole organization                           9           4    7/8  88%    6/8  75%     5/7  71%    4/7  57%
  Engineering [ENG]                          4           1    4/4 100%    3/4  75%     2/3  67%    2/3  67%
    Apps [APP]                               1           0    1/1 100%    1/1 100%            -           -
    Product [PROD] (split 2025-07-01)        2           1    2/2 100%    1/2  50%     1/2  50%    1/2  50%
    Web [WEB]                                1           0    1/1 100%    1/1 100%     1/1 100%    1/1 100%
  Operations [OPS]                           5           3    3/4  75%    3/4  75%     3/4  75%    2/4  50%
    Customer Care [HELP]                     5           3    3/4  75%    3/4  75%     3/4  75%    2/4  50%
Together [WEB, HELP]                         6           3    4/5  80%    4/5  80%     4/5  80%    3/5  60%
```

The row counts the listed units, and everything below them under the chosen chart, as if they were one unit. Under
the chart of the time, a unit is included wherever it sat. So **it isn't always the sum of their rows:**
- A listed unit that's inside another counts once.
- Someone who is in the row on two days running neither arrives nor departs. A transfer between two listed units
  is a Transfer within.
- Its percentages and Top reason come from all of its people.

A transfer into or out of the row is a Reorg if a listed unit's own row counts it as one.

It exits with 2 for an empty or repeated code, for one that no unit has had by today, and with `--changes`. Today's
chart also refuses a unit that's now counted as part of another, as after a merger, but the chart of the time
accepts it. Both accept a split or closed unit that keeps its own row.

## What's proved, and what's tested
The proofs start from the rows of the jobs file once they've been parsed, and stop at the figures, before
they're printed. They take the organization chart, and which units each row holds, as given. Each stage below is
proved by itself, and it's only tested that the command hands each one the right records and options. The proofs
don't rule out a crash.

A *spell* is one person's jobs from a hire or rehire to their departure. A *move* is a transfer or a reorganization.

**Proved of the job records,** in any order and with any `--max-gap`:
- They're refused for overlapping just when someone has two jobs at once, and each line that's named is one of
  those jobs. Otherwise each record is in exactly one spell.
- A person's spell ends at each gap longer than `--max-gap`, and nowhere else between their jobs. Their
  first spell is a hire, and the others are rehires.

**Proved of the changes,** whenever the records and the chart are accepted together:
- No chart can add, drop or redate a hire, a rehire or a departure.
- On each day up to today, as many people are employed as have a spell that day, and nobody counts twice.
- Every job that has begun started in a unit that was open that day.
- Each hire, transfer and conversion has a job record that starts on its day, and a hire or a transfer
  leads to the unit that the record names. So the chart alone never makes one.
- With `--reasons`, a departure has the kind of the listed reason that was found for its last job. If that cell is
  empty, it's a layoff just when the unit that the person was last placed in closes that day or up to `--max-gap`
  days later, and otherwise unknown. No job that someone departs from has an unlisted reason, and no job without an
  end has a listed one. Finding a reason in the list is only tested, and so is leaving a closure after today out of the
  chart. Without `--reasons`, every departure is unknown.

**Proved of the counting,** whatever changes were found and whichever chart is chosen:
- On every row, opening headcount plus arrivals minus departures equals closing headcount. Both ends
  are counts of the people who were in the row on those days, and neither is derived from the other.
- On every row, each headcount column and Left in first year count exactly what "Reading the report" says.
- A move is an arrival or a departure only for rows that hold one end of it and not the other. It goes in the column
  for its cause and direction, except for a transfer inside a unit that moves that day, as that section describes.
- However many rows a unit has, none counts a Transfer in or out unless a transfer joins or leaves the unit.
- A milestone counts exactly the starters for whom its day has come, except those whom a planned end or a
  layoff cut short, and counts as retained those employed on that day. So its losses are exactly the resigned,
  dismissed and unknown among them who had gone by then. That day is 30 days, 90 days, 6 calendar months (181 to
  184 days) or 12 calendar months (365 or 366 days) after the start.
- On every row of the two tables of why people left, each kind counts exactly its own departures, and the five add
  up to Departures, or to Left in first year. Top reason and its count are as "Why people left" says, ties included.
- A percentage is rounded to the nearest, except that 100% always means everyone, and 0% nobody.
- None of the whole organization's counts, in any of the four tables, depends on which chart is chosen. Nor does
  its top reason.

**Proved of `--together`,** given the unit that was found for each code:
- Someone is in the Together row just when they're in a row of a listed unit, whatever the order of the codes.
- The row balances, and counts a person once even if two listed units hold them.
- When two moves on one day start and end in the row, the person is kept inside it between them. No other move is
  changed, and nor is any hire, departure or conversion.

Which column a transfer into or out of this row goes in is only tested.

**Checked on every run:** that a person's moves are in order, and fall within their employment.

**Only tested:**
- Parsing the files and the options, building the chart, and which records are refused for contradicting
  it. That includes accepting valid ones, and never leaving someone in a unit that has ended. A separate
  referee judges pairs of edits to a small chart, pairs of jobs around an edit, edits in and beside a bridged
  gap, and random companies with a mistake put in. The program has to refuse the same ones, and name only
  lines that are at fault.
- That ditto marks never make a record vanish. They're put in every combination of cells in a small file, and random
  quoted cells have to be read as written, or else refused on the right line.
- That the warning about `--as-of` comes just when it should, on both sides of midnight in several time zones.
- That no move or conversion is missed or made up from a job record, where a reorganization takes people,
  and whether a new job on the day of one is a transfer. That includes a split or closure in a bridged gap
  being one reorganization. The referee checks everyone's place on each day, and the cause of each move.
- That such a transfer makes no detour. It may be recorded as two moves, which the proofs count one at a time.
  So each unit's arrivals and departures are also compared with who really came or went that day, and a unit
  that holds the person on both days has to count no Transfer in or out. Nor may one that held both of their units
  and ends that day, unless the old chart would make a detour.
- Reading the list of reasons, matching them in any case, and accepting every reason that should be accepted or
  ignored. That reasons never change the headcount table: random companies are run with and without them, and both
  reports are compared with the model below.
- Which rows each chart has, which units they hold and what they're called, and the printing. That includes
  which rows are left out, which heading each figure goes under, and adding up Started. Beside the
  examples, the printed report is compared with a slow, separate model on random companies, whose units
  are renamed and share names, and whose jobs have gaps for `--max-gap` to bridge.
- Which codes `--together` accepts, and that it changes no other row. That a listed unit with one row gives that row's
  figures, and that the order of the codes changes no figure. That the row never gains or loses someone who is in it on
  two days running, or on neither. Random lists of units are compared with the model, and with who really came or went
  on the day of a reorganization.

test/large.py runs 600,000 job records in 5,000 teams, for which a report takes about a second and 270 MB,
or 290 MB with a list of 800 reasons. `--together` with a few units adds about 0.3 seconds.
