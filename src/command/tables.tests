// The rows of the headcount and retention tables, and who counts in them.
import server/scenarios
import /src/main { Files }
import /src/samples { chart_header, jobs_header }

test "units that share a name keep their own rows, in order of their codes" with scenarios {
  files = Files {
    chart: "{chart_header}2020-01-01,open,B,Sales,,\n2020-01-01,open,A,Sales,,",
    jobs: "{jobs_header}ann,B,staff,2020-01-01,\nbo,A,staff,2020-01-01,",
  }

  printed = files.run("--chart {each("today", "then")}").stdout
  rows = printed.lines().filter(line => line.contains("Sales"))
  expect rows.map(line => line.words().list()[..3].join(" ")) == ["Sales [A] 1", "Sales [B] 1"]
}
