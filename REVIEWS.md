# Reviews

## 2027-01-07, at 65725ef
**No bug was found.**

### What was tried
Everything was run through the built program.
- The 24 given cases, which all match.
- 20,000 random companies with up to six chart changes a day, and jobs that start and end on those days. A separate
  day-by-day model checked each row's headcounts, starters and departures under both charts. It also checked who moved
  in and out of the Together row, and of every row under today's chart.
- On those companies, `--together` with each unit alone and with random lists: which codes are accepted, and the
  ticket's three rules that must hold.
- 2,000 groups of starters who leave within two days of a milestone, around month ends and February 29, with every kind
  of departure and ties for Top reason. Their Together rows were compared with a separate model.
- Two reorganizations in one bridged weekend, with today before, in and after the gap. The years 0 and 9999, a huge
  `--max-gap`, odd codes and several time zones.
- Byte-order marks, other line endings and encodings, line breaks and control characters in cells, wide characters,
  empty and doubled files, an unclosed quote, links, pipes, the program's own output as input, and a full disk.
- 600,000 records, as a report, as `--changes`, against the wrong chart, and with every row repeated. Each took about a
  second. Moving a 5,000-team, 13-level chart 40 times took 6 seconds under `--chart then`.

### For the owner to decide
Each of these follows a written rule, or the rules of CSV. They're listed, worst first, because they could mislead
or hinder a reader. The first nine exit with 0 and give no warning.

1. **A forgotten end date can hide a departure, even when the job has a leaving reason.** Under `--reasons`, the jobs
   `e,A,staff,2025-01-06,,Better pay` and `e,A,staff,2026-06-01,,` show no departure or rehire, and 1/1 100% at a year.
   A last job with no end and the misspelled reason `Beter pay` also counts as still employed. Should these be refused?
2. **Moving a team can take a division's past losses away.** Add `2026-12-01,move,WEB,,OPS,` to example/chart.csv. Under
   today's chart, Product, which only ever sat in Engineering, goes to the top level, and its early loss is in no
   division. Engineering goes from 3/4 to 1/1 at 90 days. Likewise, on the example as it is, `--together WEB,APP` lists
   all of Product's successors but leaves out its starters, and shows no loss.
3. **A closure on a Monday passes for attrition.** A job with no reason ends on Friday 2025-02-28, and its unit closes
   on Monday 2025-03-03. The departure is unknown, and so a loss, even with `--max-gap 2`. Should it be a layoff?
4. **An id that's spelled two ways is two people.** A job for `e1` followed by one for `E1` is a departure and a hire.
   An open job for `007` followed by one for `7`, as a spreadsheet might write it, is two hires who both stay.
5. **Ditto marks can swallow rows.** If two rows have a lone `"` in an unused column, all that's between the marks is
   read as one quoted cell. With `b,A,staff,2025-01-06,,"` and then `c,A,staff,2025-01-06,,"`, c is in no figure.
6. **A weekend split is attrition unless `--max-gap` is given.** A job ends on Friday, its unit splits on Saturday, and
   the next job starts in a successor on Monday. By default, that's a departure and a rehire.
7. **A future job in a unit that doesn't exist hides a resignation.** As of 2026-12-31 with `--max-gap 30`, someone who
   left on 2026-12-10 for Better pay is still employed if they have a job in `ZZ` from 2027-01-05.
8. **`--together WEB --together HELP` totals HELP alone.** Only the caption shows it.
9. **A team can get a row under a parent that it never had.** If WEB merges away on the day that ENG moves under OPS,
   and someone transfers out of it that day, `--chart then` shows WEB under OPS, with a Reorg in and a Transfer out.
10. **Two kinds of ordinary record are refused.** One is a current job exported with the end 9999-12-31 and the reason
    `Current`. The other is a bridged weekend in which the old unit closes on Saturday, if the next opens on Monday.

## 2027-01-07, at 76d2e55
**One bug was found.** This review looked where the one above didn't.

### The bug
**A transfer between two teams counts against their common parent, if the parent and the old team both end that day.**

    date,change,unit,name,parent,into
    2020-01-01,open,ENG,Engineering,,
    2020-01-01,open,TECH,Technology,,
    2020-01-01,open,WEB,Web,ENG,
    2020-01-01,open,APP,Apps,ENG,
    2020-01-01,open,QA,Quality,ENG,
    2025-06-02,merge,ENG,,,TECH
    2025-06-02,merge,WEB,,,APP

    employee,unit,type,start,end
    e,WEB,staff,2024-01-08,
    e,QA,staff,2025-06-02,

Run these with `--as-of 2026-12-31 --chart then`.

- **The right answer:** Engineering has a Reorg out and Technology a Reorg in, and neither has a Transfer in or out. Web
  and Quality are both in Engineering, all of which joins Technology, so only the merger takes e from one division to
  the other. SPEC.md says that a move between two teams is neither an arrival nor a departure for their common parent.
  NOTES.md lets a transfer go straight from the old chart to the new only if both charts would make a detour, and
  ENG/WEB to ENG/QA to TECH/QA makes none.
- **What the program did:** Engineering has a Transfer out and Technology a Transfer in, and neither has a Reorg or a
  Transfer within. For e, `--changes` lists only `transfer  from ENG/WEB to TECH/QA`. It exits with 0.

It does the same if ENG closes as APP and QA move to TECH. It's right if WEB doesn't end, if the two mergers are a day
apart in either order, or if ENG moves under TECH. The rows still balance, and today's chart is right.

### What was tried
Everything was run through the built program.
- 6,000 random companies of 120 people, with bridged gaps and shuffled rows, against a new day-by-day model. It checked
  whose records are refused, and the date and kind of each person's lines in `--changes`, with their places and implied
  layoffs. It accepted any route without a detour for a transfer, so the bug was found by hand.
- On those companies, under `--chart then`: all eleven headcount columns, rebuilt from `--changes`, and the captions'
  names, "was" and "until". Under both charts: that two adjoining periods add up to the whole.
- The example's jobs and chart cut short at every byte. A record inside a quoted cell, and the line numbers after it.
  Files with only a header, ids and names that look like headings or paths, and misspelled and non-UTF-8 options.
- README.md's release command on a clean clone. Its program prints the four reports in example/.
- Other large inputs: 7,000 one-day jobs each for 100 people, 50,000 sibling teams with 50,000 reasons, 50,000 mergers
  in a day, 5,000 spin-offs from one unit, a chain of 200 mergers, and 300 unused columns. Each took under 2 seconds.

### For the owner to decide
None of these breaks a written rule. They're worst first, and use the chart and reasons in example/, as of 2026-12-31,
unless they say otherwise. All exit with 0 and give no warning.

1. **An `--as-of` in the future passes recent hires at milestones that they haven't reached.** On 2027-01-07,
   `--to 2027-12-31` is refused, but `--as-of 2027-12-31` shows someone hired three days ago as 1/1 100% at 6 months.
   Should it warn when today is after the computer's date, or long after the last record?
2. **A temporary posting ends the person's employment.** With `e,HELP,staff,2025-01-06,` and
   `e,QA,acting,2025-03-03,2025-03-14`, e departs and is a loss at 90 days, though the first job has no end.
3. **One resignation can give an intern program 0%.** Under `--reasons`, if 19 of 20 summer interns finish their term
   and one resigns a week early, the last three milestones show 0/1 0%. README.md's warning shows only the 100% case.
4. **A year mistyped into the future is ignored.** If an intern's next job starts in 2052 in place of 2025, they're an
   early loss. If QA's move is dated 2062 in place of 2026, its later hires count for Engineering.
5. **A wide `--max-gap` erases a dismissal.** Someone who leaves HELP on 2025-01-24 for Failed probation, and joins QA
   on 2025-02-17, is a transfer and 1/1 100% at a year under `--max-gap 30`.
6. **A shared id makes several people one.** Three jobs in different units for `TBD`, the first two with no end, are one
   hire and two transfers.
7. **A file that's cut short can pass.** Of the 723 ways to cut example/jobs.csv short, 86 give a report. In a file
   whose last column is `end`, a cut just before that date turns a leaver into someone who stayed.
8. **A conversion that comes with a transfer counts for the new unit.** An intern in HELP who becomes staff in WEB is
   Engineering's conversion, and Operations shows none. Neither README.md nor NOTES.md says which unit gets it.
9. **A long `--together` list widens every row,** since its caption is aligned with the rest. Thirty four-letter codes
   make lines of 292 columns. At the extreme, 10,000 codes among 50,000 teams printed 6.9 GB.
