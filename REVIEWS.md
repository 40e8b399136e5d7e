# Reviews

## 2027-01-07, at 65725ef
**No bug was found.**

### What was tried
Everything was run through the built program.
- The 24 given cases, which all match.
- 20,000 random companies with up to six chart changes a day, and jobs that start and end on those days. A separate
  day-by-day model checked each row's headcounts, starters and departures under both charts. It also checked who moved
  in and out of the Together row, and of every row under today's chart.
- On those companies, `--together` with each unit alone and with random lists: which codes are accepted, and the
  ticket's three rules that must hold.
- 2,000 groups of starters who leave within two days of a milestone, around month ends and February 29, with every kind
  of departure and ties for Top reason. Their Together rows were compared with a separate model.
- Two reorganizations in one bridged weekend, with today before, in and after the gap. The years 0 and 9999, a huge
  `--max-gap`, odd codes and several time zones.
- Byte-order marks, other line endings and encodings, line breaks and control characters in cells, wide characters,
  empty and doubled files, an unclosed quote, links, pipes, the program's own output as input, and a full disk.
- 600,000 records, as a report, as `--changes`, against the wrong chart, and with every row repeated. Each took about a
  second. Moving a 5,000-team, 13-level chart 40 times took 6 seconds under `--chart then`.

### For the owner to decide
Each of these follows a written rule, or the rules of CSV. They're listed, worst first, because they could mislead
or hinder a reader. The first nine exit with 0 and give no warning.

1. **A forgotten end date can hide a departure, even when the job has a leaving reason.** Under `--reasons`, the jobs
   `e,A,staff,2025-01-06,,Better pay` and `e,A,staff,2026-06-01,,` show no departure or rehire, and 1/1 100% at a year.
   A last job with no end and the misspelled reason `Beter pay` also counts as still employed. Should these be refused?
2. **Moving a team can take a division's past losses away.** Add `2026-12-01,move,WEB,,OPS,` to example/chart.csv. Under
   today's chart, Product, which only ever sat in Engineering, goes to the top level, and its early loss is in no
   division. Engineering goes from 3/4 to 1/1 at 90 days. Likewise, on the example as it is, `--together WEB,APP` lists
   all of Product's successors but leaves out its starters, and shows no loss.
3. **A closure on a Monday passes for attrition.** A job with no reason ends on Friday 2025-02-28, and its unit closes
   on Monday 2025-03-03. The departure is unknown, and so a loss, even with `--max-gap 2`. Should it be a layoff?
4. **An id that's spelled two ways is two people.** A job for `e1` followed by one for `E1` is a departure and a hire.
   An open job for `007` followed by one for `7`, as a spreadsheet might write it, is two hires who both stay.
5. **Ditto marks can swallow rows.** If two rows have a lone `"` in an unused column, all that's between the marks is
   read as one quoted cell. With `b,A,staff,2025-01-06,,"` and then `c,A,staff,2025-01-06,,"`, c is in no figure.
6. **A weekend split is attrition unless `--max-gap` is given.** A job ends on Friday, its unit splits on Saturday, and
   the next job starts in a successor on Monday. By default, that's a departure and a rehire.
7. **A future job in a unit that doesn't exist hides a resignation.** As of 2026-12-31 with `--max-gap 30`, someone who
   left on 2026-12-10 for Better pay is still employed if they have a job in `ZZ` from 2027-01-05.
8. **`--together WEB --together HELP` totals HELP alone.** Only the caption shows it.
9. **A team can get a row under a parent that it never had.** If WEB merges away on the day that ENG moves under OPS,
   and someone transfers out of it that day, `--chart then` shows WEB under OPS, with a Reorg in and a Transfer out.
10. **Two kinds of ordinary record are refused.** One is a current job exported with the end 9999-12-31 and the reason
    `Current`. The other is a bridged weekend in which the old unit closes on Saturday, if the next opens on Monday.
