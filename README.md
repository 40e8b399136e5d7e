# New Hire Retention Report

This command shows which departments lose their new hires, even when the departments keep being renamed, moved, split
and merged. It reads dated job records and dated changes to the organization chart. It then reports headcount, transfers
and first-year retention, without mistaking a reorganization for hiring or attrition.

## Running it
Build the program, and give it a file of jobs and a file of chart changes. From the top of this project, run:

    stet release -o out/retention
    out/retention example/jobs.csv example/chart.csv --as-of 2026-12-31

`--as-of` says which date to take as today. The program prints this report:

```
Headcount from 2025-01-01 to 2026-12-31, under the chart of 2026-12-31

                                                                Transfer  Reorg              Transfer  Reorg           Transfer
Unit                                   Opening  Hires  Rehires        in     in  Departures       out    out  Closing    within  Conversions
Whole organization                           4      8        1         0      0           4         0      0        9         2            1
  Engineering [ENG]                          2      4        0         0      0           1         0      0        5         1            1
    Apps [APP]                               0      1        0         1      1           0         0      0        3         0            1
    Product [PROD] (split 2025-07-01)        1      2        0         0      0           1         0      2        0         0            0
    Web [WEB]                                0      1        0         0      1           0         1      0        1         0            0
  Operations [OPS]                           2      4        1         0      0           3         0      0        4         1            0
    Customer Care [HELP]                     1      4        1         0      0           3         1      0        2         0            0
    Quality [QA]                             1      0        0         1      0           0         0      0        2         0            0

Retention of those who started from 2025-01-01 to 2026-12-31, as of 2026-12-31

                                                   Left in  Still here  Still here   Still here  Still here
Unit                                   Started  first year  at 30 days  at 90 days  at 6 months   at 1 year
Whole organization                           9           4    7/8  88%    6/8  75%     5/7  71%    4/7  57%
  Engineering [ENG]                          4           1    4/4 100%    3/4  75%     2/3  67%    2/3  67%
    Apps [APP]                               1           0    1/1 100%    1/1 100%            -           -
    Product [PROD] (split 2025-07-01)        2           1    2/2 100%    1/2  50%     1/2  50%    1/2  50%
    Web [WEB]                                1           0    1/1 100%    1/1 100%     1/1 100%    1/1 100%
  Operations [OPS]                           5           3    3/4  75%    3/4  75%     3/4  75%    2/4  50%
    Customer Care [HELP]                     5           3    3/4  75%    3/4  75%     3/4  75%    2/4  50%

Starters count for the unit that hired them, and only at milestones they've had time to reach.
```

## Reading the report
Each row counts a unit, such as a division or a team, and everything below it.

The first table shows who came and went in the period.
- **Opening** is the headcount on the day before the period, and **Closing** is the headcount on its last day.
- The four columns after Opening are arrivals, and the next three are departures. A **Transfer** is a person's own
  move, and a **Reorg** is a move that a change to the chart caused.
- A move with both ends inside a row is neither an arrival nor a departure. If it's a transfer, it's counted under
  **Transfer within**.
- **Conversions** are changes of job type, such as from intern to permanent.

The second table follows the period's hires and rehires until today. They count for the unit that hired them.
- **Started** is how many there were.
- **Left in first year** counts all who have gone before their anniversary, even recent hires.
- Each milestone shows how many were still employed on that day, anywhere in the organization, out of those for whom
  the day has come. In the example, nine people started, seven of them at least a year ago, and four of those stayed a
  year.

This report is under **today's chart**. The past is counted in today's units, and a merged unit is part of the one that
it joined. A unit that was split or closed keeps a row of its own. With `--chart then`, the report is under **the chart
of the time**, where a team that moved is shown under each of its parents, for the time that it spent there.

To trace a figure, list the changes behind it:

    out/retention example/jobs.csv example/chart.csv --from 2025-07-01 --to 2025-12-31 --changes

| Kind | When |
|-|-|
| hire | A person's first job starts. |
| departure | A job ends, and no other starts the next day. It's dated on that next day. |
| rehire | A job starts after a departure. |
| conversion | The next job has another `type`. |
| reorganization | The person's unit, or one above it, moves. Or they go, on the day itself, where their unit's merger or split sends them, or anywhere as it closes. |
| transfer | The next job is in another unit, for any other reason. |

## The input files
You need a jobs file and a chart file, and may add a file of leaving reasons. The folder example/ has one of each.
All three are comma-separated UTF-8 with a header, and dates are written as 2026-03-01. Rows and columns may be in any
order, and other columns are ignored.

**The jobs file** has a row for each job, with the columns `employee`, `unit`, `type`, `start` and `end`. `unit` is a
code from the chart, and `type` is any word, such as intern. `end` is the last day worked. If it's empty, the job lasts
until the person's next one. A person's first job is taken as their hire, so the file has to go back that far. With
`--reasons`, it needs a `reason` column too.

**The chart file** has a row for each change, with the columns `date`, `change`, `unit`, `name`, `parent` and `into`.
A change is in effect from the start of its date, and an empty `parent` means the top level. A *bridged gap* is a gap
between two jobs that `--max-gap` counts as employed.

| `change` | Fill in | What happens |
|-|-|-|
| `open` | `name`, `parent` | The unit begins. |
| `rename` | `name` | Only its name changes. |
| `move` | `parent` | It takes its people and subunits along. |
| `merge` | `into` | It ends. Its people and subunits go to that unit, with no need for job records. |
| `split` | `into`, as in `WEB;APP` | It ends, unless it's in the list itself. Everyone who goes to another unit needs a job that starts that day, or after a bridged gap that includes it. |
| `close` | | It ends. Its people have to have left, or have a job that starts that day, or after a bridged gap that includes it. |

**The reasons file** has the columns `reason`, in your own wording, and `kind`. The kind is `resigned`, `dismissed`,
`planned` (a term ran its course) or `layoff`. Both columns ignore case. An empty cell, another kind or a repeated reason
is refused.

In any of the files, a quoted cell may have line breaks, but such a cell can't begin with a line break or a comma, even
after spaces. That's how a ditto mark (a lone `"`) looks, and it would swallow the rows below it, so it's refused with
the line where it opens. Any other quote that opens a cell, as in `"see above`, takes in everything up to the next quote.

## Options and exit codes
| Option | Meaning | Default |
|-|-|-|
| `--chart today`, `--chart then` | Report under today's chart, or the chart of the time. | `today` |
| `--from DATE` | The period's first day. | January 1 of the year before `--to` |
| `--to DATE` | The period's last day, which can't be after today. | today |
| `--as-of DATE` | Take this date to be today. Nothing later is counted, though a later job can bridge a gap that has begun. | the computer's date |
| `--max-gap DAYS` | Count up to this many days between two jobs as employed. 2 bridges a weekend. With `--reasons`, a closure this long after a departure can make it a layoff. | 0 |
| `--reasons FILE` | Say why people left, and don't count planned ends or layoffs as losses. See "Why people left". | |
| `--together CODES` | End each table with the total of these units, as in `WEB,HELP`. See "Totaling a few units". | |
| `--changes` | List each change in the period and its kind, in place of the report. | |

The program exits with 1 for mistakes in the records, which it lists by file and line. It exits with 2 for a wrong option
or an unreadable file, and with 3 if the output couldn't be written.

An `--as-of` in the future is useful for checking a planned reorganization, but it passes recent hires at milestones
that they haven't reached. So if it's after the computer's date, a run that succeeds still exits with 0, but prints this
on standard error:

    retention: warning: --as-of is in the future, so this assumes that nobody else leaves

## Why people left
Give the reasons file to see why people left:

    out/retention example/jobs.csv example/chart.csv --as-of 2026-12-31 --reasons example/reasons.csv

Two more tables then follow the report:

```
Why people left from 2025-01-01 to 2026-12-31

Unit                                   Departures  Resigned  Dismissed  Unknown  Planned  Layoff
Whole organization                              4         1          1        1        0       1
  Engineering [ENG]                             1         1          0        0        0       0
    Product [PROD] (split 2025-07-01)           1         1          0        0        0       0
  Operations [OPS]                              3         0          1        1        0       1
    Customer Care [HELP]                        3         0          1        1        0       1

Why those who started from 2025-01-01 to 2026-12-31 left in their first year

Unit                                   Left  Resigned  Dismissed  Unknown  Planned  Layoff  Top reason
Whole organization                        4         1          1        1        0       1  Better pay (1)
  Engineering [ENG]                       1         1          0        0        0       0  Better pay (1)
    Product [PROD] (split 2025-07-01)     1         1          0        0        0       0  Better pay (1)
  Operations [OPS]                        3         0          1        1        0       1  Failed probation (1)
    Customer Care [HELP]                  3         0          1        1        0       1  Failed probation (1)
```

The first divides up the headcount table's Departures. The second divides up Left in first year, so it goes by the
hiring unit and runs until today. Units whose total is 0 are left out. **Top reason** is the commonest among the row's
resigned and dismissed, and a tie goes to the one listed first. In `--changes`, a departure ends with its kind and any
reason, as in `from OPS/HELP (resigned: Better pay)`. Reasons print as the list spells them.

The milestones change too, since only resigned, dismissed and unknown are losses. Someone whose departure is planned or
a layoff counts as still here at the milestones that they were employed on, and is left out of both figures at the
others. Started, Left in first year and the headcount table don't change.

What a job's `reason` does depends on the job:

| On | A listed reason | An unlisted one | An empty cell |
|-|-|-|-|
| a job that the person departs from | gives the departure its kind | is refused, whatever its date | is `layoff` if their unit closes in time (see below), and otherwise `unknown` |
| any job that has no end, last or not | is refused, whatever its date | is ignored | is ignored |
| any other job, even before a bridged gap | is ignored | is ignored | is ignored |

An empty reason is a layoff if the unit that the person departed from, after any earlier mergers, closes on the
departure's date or up to `--max-gap` days after it, and by today. So with `--max-gap 2`, a job that ends on Friday
is explained by a closure on Monday. The departure keeps its date. A split or merger in those days makes no layoff.

## Totaling a few units
Give `--together` one or more unit codes, separated by commas. Spaces around a code are ignored.

    out/retention example/jobs.csv example/chart.csv --as-of 2026-12-31 --together WEB,HELP

Every table then ends with the row `Together [WEB, HELP]`, as in example/together.txt, even if it's all zeros. The
row counts the listed units, and everything below them under the chosen chart, as if they were one unit. Under the chart
of the time, a unit is included wherever it sat. So **it isn't always the sum of their rows:**
- A listed unit that's inside another counts once.
- Someone who is in the row on two days running neither arrives nor departs. A transfer between two listed units is a
  Transfer within.
- Its percentages and Top reason come from all of its people.

The program exits with 2 for an empty or repeated code, for one that no unit has had by today, and if `--changes` is
given too. Today's chart also refuses a unit that's now counted as part of another, as after a merger, but the chart of
the time accepts it. Both accept a split or closed unit that keeps its own row.

## Limits that could mislead
- Under today's chart, a split unit leaves its division's row when a successor moves out, and takes its past losses
  along. `--chart then` keeps it there. `--together` of its successors leaves it out.
- A short posting after a job with no end finishes in a departure, unless the return has a row.
- Under `--reasons`, few people may remain in a late milestone, so read the counts beside its percentage. One
  resignation among twenty summer interns can show as 0/1 0%, and one permanent hire among them as 1/1 100%.
- With no `--max-gap`, a weekend between two jobs is a departure. A wide one can hide a resignation or a dismissal.
- Employee ids are exact, so `007` and `7` are two people, and a shared id is one person.
- A year that's mistyped into the future, or a file that's cut short, can pass unnoticed.
- A conversion that comes with a transfer counts for the new unit.

## Rare cases around a reorganization
**A reorganization may fall in a bridged gap.** The gap is spent in the earlier job's unit, or wherever mergers take it.
If that unit splits on a day of the gap and sends people to the next job's unit, or closes while the next job's unit is
open, the person goes there on that day, as a reorganization. That counts even if the job starts after today. A
conversion, or a move for any other reason, is dated on the job's start.

**Someone may transfer on the day of a reorganization.** They take the first of these routes that makes no detour. A
detour would take them through a unit that they're in on neither day, or out of one that they're in on both.
1. They move with their old team, and then transfer within the new chart.
2. They transfer within the old chart, and then move with their new team.
3. They transfer straight from their place in the old chart to their place in the new.

The second route comes first if the first would be a Transfer out of a unit that ends that day, and that held both teams
the day before. A unit holds itself, so that includes its own staff. If WEB and its parent ENG both merge away, someone
who goes from WEB to ENG's team QA is a Transfer within ENG, and then a Reorg out.

The third route may lie inside a unit that moves that day. Under the chart of the time, that unit's rows and those above
them count a Reorg out or Reorg in where the person leaves or joins them, as for their colleagues. Those of them that
hold the person afterward count a Transfer within. Only the rows below count the Transfer out and Transfer in. A transfer
into or out of the Together row is a Reorg if a listed unit's own row counts it as one.

## What's proved, and what's tested
The proofs start from the parsed job records, and stop at the figures, before they're printed. They take the chart, and
which units each row holds, as given. Each stage is proved by itself, and none rules out a crash.

**These rules are proved:**
- Job records are refused for overlapping just when someone has two jobs at once. Otherwise none is lost, and a person's
  employment breaks at just the gaps that are longer than `--max-gap`.
- No chart can add, drop or redate a hire, a rehire or a departure, or make a transfer or a conversion by itself. Nobody
  counts twice on any day, and every job that has begun started in an open unit.
- With `--reasons`, a departure has the kind of the listed reason that was found for it. An empty reason is a layoff
  just when the chart has the unit closing within `--max-gap` days. No departure with an unlisted reason is accepted,
  and nor is a listed reason on a job with no end.
- On every row, opening headcount plus arrivals minus departures equals closing headcount. Each headcount column, and
  Left in first year, counts the changes that were found as this page says. A move is an arrival or a departure only for
  rows that hold one end of it and not the other.
- A milestone counts exactly the starters for whom its day has come, except those whom a planned end or a layoff cut
  short. Those employed on that day are still here. 100% always means everyone, and 0% nobody.
- The five kinds of departure each count their own, and add up to Departures, or to Left in first year. Top reason is
  the commonest, with ties as described above.
- None of the whole organization's counts depends on which chart is chosen.
- Given the unit that was found for each code, the Together row holds just the people in the listed units, counts each
  once, and balances.

Every run checks that a person's moves are in order, and fall within their employment.

**The rest is only tested,** which includes:
- Reading the files and options, handing each stage the right ones, and the warning about `--as-of`.
- Building the chart up to today, and which records are accepted or refused for contradicting it.
- That no move or conversion is missed or made up, where a reorganization takes people, and which route a transfer takes.
- Finding a reason in the list, accepting every reason that should be, and that reasons never change the headcount table.
- Which rows each chart has, what they hold and are called, adding up Started, and all of the printing.
- Which codes `--together` accepts, that their order changes no figure, and that it changes no other row. The same goes
  for which of its columns a move goes in, and for its matching a single listed unit's row.

## Working on it
A change has to pass `stet prove --thorough` and `stet test --thorough --scripts`. NOTES.md has the rules that must
always hold, and the finer ones that this page leaves out.

`run` in src/main.stet calls each stage in turn. A module's tests are beside it, and those of the whole command are in
src/command/, by subject. They compare it on random companies with a slow model of the report (src/model.tests) and a
referee of the records (src/referee.tests). Neither of those may use the program's code.

test/large.py runs 600,000 job records in 5,000 teams, for which a report takes about a second and under 300 MB.
