// These tests run the examples. end_to_end/ has the other tests of the whole program, by subject.
import server/scenarios { CommandResult, write_file }
import ./test_helpers/running { run, with_tool }
import ./test_helpers/samples

const example_report: Str = embed "../examples/report.txt"

test "the example's report" with scenarios {
  with_tool(() => {
    expect run("policies.csv") == CommandResult { stdout: example_report }
  })
}

test "the example's reserve" with scenarios {
  with_tool(() => {
    write_file("changes.csv", samples.changes_csv)
    expect run("--changes changes.csv --as-of 2027-06 policies.csv").stdout.ends_with("""
      Reserve at 2027-06
      line       opening  written  earned  closing
      Liability   373.31  -373.31    0.00     0.00
      Marine     2842.92    78.00  589.92  2331.00
      All lines  3216.23  -295.31  589.92  2331.00

      """)
  })
}
