#!/usr/bin/env python3
"""Runs the built program on a large employer, and checks every row that it prints."""
import datetime
import os
import random
import subprocess

PEOPLE = int(os.environ.get("PEOPLE", 200_000))
DIVISIONS, TEAMS = 50, 5_000
REASONS = 1_000
KINDS = ["resigned", "dismissed", "unknown", "planned", "layoff"]
FIRST, FROM, TODAY = 0, 1_000, 3_650  # Days since 2015-01-01.


def date(day):
    return datetime.date(2015, 1, 1) + datetime.timedelta(day)


def write_chart(rng):
    """Moves a team on every day of ten years, and every hundredth day a whole division."""
    rows = ["date,change,unit,name,parent,into"]
    rows += [f"{date(FIRST)},open,D{n},Division{n},," for n in range(DIVISIONS)]
    rows += [f"{date(FIRST)},open,T{n},Team{n},D{n % DIVISIONS}," for n in range(TEAMS)]
    for day in range(FIRST + 1, TODAY):
        rows.append(f"{date(day)},move,T{rng.randrange(TEAMS)},,D{rng.randrange(DIVISIONS)},")
        if day % 100 == 0:
            rows.append(f"{date(day)},move,D{rng.randrange(5, DIVISIONS)},,D{rng.randrange(5)},")
    with open("chart.csv", "w") as file:
        file.write("\n".join(rows))


def reason_of(person):
    return "" if KINDS[person % 5] == "unknown" else f"R{person % REASONS}"


def write_reasons():
    rows = [f"{reason_of(n)},{KINDS[n % 5]}" for n in range(REASONS) if reason_of(n)]
    with open("reasons.csv", "w") as file:
        file.write("\n".join(["reason,kind"] + rows))


def write_jobs(rng):
    """Returns each person's first and last day."""
    spans = []
    with open("jobs.csv", "w") as file:
        file.write("employee,unit,type,start,end,reason\n")
        for person in range(PEOPLE):
            first = day = rng.randrange(TODAY)
            for _ in range(rng.randint(1, 5)):
                end = day + rng.randrange(700)
                job = f"E{person},T{rng.randrange(TEAMS)},staff,{date(day)},{date(end)}"
                file.write(f"{job},{reason_of(person)}\n")
                day = end + 1
            spans.append((first, day - 1))
    return spans


def sections(chart, *options):
    command = [os.environ["PROGRAM"], "jobs.csv", "chart.csv", "--chart", chart, *options]
    command += ["--from", str(date(FROM)), "--as-of", str(date(TODAY))]
    report = subprocess.run(command, check=True, stdout=subprocess.PIPE, text=True).stdout
    return [section.splitlines() for section in report.split("\n\n")]


def last_figures(lines, count):
    return [[int(cell.replace(",", "")) for cell in line.split()[-count:]] for line in lines]


rng = random.Random(1)
write_chart(rng)
write_reasons()
spans = write_jobs(rng)
opening = sum(first < FROM <= last + 1 for first, last in spans)
hires = sum(first >= FROM for first, _ in spans)
departures = sum(FROM <= last + 1 <= TODAY for _, last in spans)
by_kind = [sum(FROM <= last + 1 <= TODAY for _, last in spans[kind::5]) for kind in range(5)]
closing = sum(last >= TODAY for _, last in spans)

for chart in ["today", "then"]:
    headcount = sections(chart)[1]
    rows = last_figures(headcount[2:], 11)
    assert len(rows) > TEAMS
    assert rows[0][:9] == [opening, hires, 0, 0, 0, departures, 0, 0, closing], rows[0]
    for row in rows:
        assert sum(row[:5]) - sum(row[5:8]) == row[8], row

    explained = sections(chart, "--reasons", "reasons.csv")
    assert explained[1] == headcount
    left = last_figures(explained[6][1:], 6)
    early = last_figures([line.rsplit("  ", 1)[0] for line in explained[8][1:]], 6)
    assert left[0][1:] == by_kind, left[0]
    assert [row[0] for row in left] == [row[5] for row in rows if row[5] > 0]
    for row in left + early:
        assert row[0] == sum(row[1:]) > 0, row

    # All the divisions together are the whole organization, and listing some of their teams adds nobody.
    codes = [f"D{n}" for n in range(DIVISIONS)] + [f"T{n}" for n in range(0, TEAMS, 100)]
    totaled = sections(chart, "--reasons", "reasons.csv", "--together", ",".join(codes))
    for table, headings in [(1, 2), (3, 2), (6, 1), (8, 1)]:
        *others, together = [line.split() for line in totaled[table]]
        assert others == [line.split() for line in explained[table]]
        assert together[1 + len(codes):] == others[headings][2:], together
