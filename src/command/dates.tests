// Today's date, and the warning about an --as-of in the future.
import tasks
import time
import server/scenarios { CommandResult, run_command, start_command }
import /src/main { Files, example, example_with_reasons, prints, refusal }
import /src/samples { jobs_header, two_divisions, two_teams }
import /src/simulation { later }

test "without --as-of, today comes from the clock" with scenarios {
  example.on_machine(() => {
    today = time.date(Clock.now())
    expect run_command("jobs.csv chart.csv --to 9999-01-01")
      == refusal(2, ["--to is after today, {today}"])
  })
}

const warning =
  "retention: warning: --as-of is in the future, so this assumes that nobody else leaves\n"

test "an --as-of in the future keeps its output, and adds a warning" with scenarios {
  expected = """
    Date        Employee  Change  Detail
    2025-01-06  ada       hire    into ENG/WEB
    """
  files = Files { chart: two_divisions, jobs: "{jobs_header}ada,WEB,staff,2025-01-06," }
  expect files.run("--from 2025-01-01 --changes", today: "2999-12-31")
    == CommandResult { ..prints(expected), stderr: warning }
}

test "a run warns just if it succeeds with an --as-of after the computer's date" with scenarios {
  // The last zone can't be read, so UTC stands in for it.
  (setting, offset) = each(("UTC", 0h), ("EAST-14", 14h), ("WEST12", -12h), ("No/Where", 0h))
  options = each("", "--changes", "--chart then --reasons reasons.csv --together WEB")
  example_with_reasons.on_machine(() => {
    for _ in 0..6 {
      expect tasks.sleep(4h) == :woke
      for lead in [-1, 0, 1, 400] {
        as_of = later(time.date(Clock.now() + offset), lead)
        command = "TZ={setting} jobs.csv chart.csv --to 2026-12-31 --as-of {as_of} {options}"
        printed = run_command(command)
        expect printed.exit_code == 0 and printed.stderr == if lead > 0 { warning } else { "" }
      }
    }
  })
}

test "a run that fails, or has no --as-of, gives no warning" with scenarios {
  future = "jobs.csv chart.csv --as-of 2999-12-31"
  example.on_machine(() => {
    expect run_command("TZ={each("EAST-14", "WEST12")} jobs.csv chart.csv").stderr == ""
    lost = run_command("TZ=No/Where jobs.csv chart.csv")
    expect lost.exit_code == 2 and lost.stderr.ends_with(", so give today's date with --as-of\n")
    expect run_command("{future} --together X")
      == refusal(2, ["--together: no unit has had the code X by today"])

    process = start_command(future)
    process.close_output()
    expect process.wait_for_exit(1m) == 141 and process.stderr() == ""
  })

  mistaken = Files { chart: example.chart, jobs: "{jobs_header}ann,HR,staff,2025-01-01," }
  expect mistaken.run(today: "2999-12-31")
    == refusal(1, ["jobs.csv:2: HR isn't in the chart on 2025-01-01"])
}

test "the period can't end after today" with scenarios {
  files = Files { chart: two_teams, jobs: "{jobs_header}ada,WEB,staff,2025-01-06," }
  expect files.run("--to 2027-01-01") == refusal(2, ["--to is after today, 2026-12-31"])
}
