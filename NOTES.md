# Notes

## Open questions
SPEC.md is a short brief. These were decided without the owner.

- **Who inherits the past of a unit that was split?** Under today's chart, neither successor does.
  The old unit keeps a row of its own, below the unit that now holds all of its successors.
  Following each person instead would give the successors everyone who stayed and nobody who had
  already left, and so make their retention look perfect.
- **Whose loss is a new hire who transfers and then leaves?** The hiring unit's, in the retention
  table. In the headcount table, the departure belongs to the unit where they last worked.
- **Is a rehire a new hire?** Yes: their first year starts again. A conversion, such as from intern
  to permanent, doesn't restart it.
- **Is a weekend between two jobs a departure?** Yes, as is any day that no record covers, unless
  `--max-gap` allows it.

## Rules that must always hold
1. On every row, opening headcount plus arrivals minus departures equals closing headcount.
2. A move between two teams is neither an arrival nor a departure for a unit that holds both.
3. A reorganization never shows up as a hire or a departure.
4. A recent hire is left out of every milestone that they haven't had time to reach, even if they
   have already left.
5. Choosing the other chart never changes the totals for the whole organization.
6. Records that contradict each other, or the chart, are refused with their line. Nobody is dropped,
   counted twice or placed by a guess.
