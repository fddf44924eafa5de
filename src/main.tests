// These tests run the examples. end_to_end/ has the other tests of the whole program, by subject.
import server/scenarios { CommandResult, run_command, write_file }
import ./test_helpers/running { run, with_files, with_tool }
import ./test_helpers/samples

const example_report: Str = embed "../examples/report.txt"
const by_hand_csv: Str = embed "../examples/by_hand.csv"
const readme: Str = embed "../README.md"

test "the example's report" with scenarios {
  with_tool(() => {
    expect run("policies.csv") == CommandResult { stdout: example_report }
  })
}

test "the example's reserve" with scenarios {
  with_tool(() => {
    write_file("changes.csv", samples.changes_csv)
    expect run("--changes changes.csv --as-of 2027-06 policies.csv").stdout.ends_with("""
      Reserve at 2027-06
      line       opening  written  earned  closing
      Liability   373.31  -373.31    0.00     0.00
      Marine     2842.92    78.00  589.92  2331.00
      All lines  3216.23  -295.31  589.92  2331.00

      """)
  })
}

// Returns what's in each of README.md's fenced blocks of one language.
fn readme_blocks(language: Str) -> List<Text> {
  readme.split_text("```").filter_map(part => Text(try part.strip_prefix("{language}\n")))
}

test "README.md's examples run as shown" with scenarios {
  (commands, outputs) = (readme_blocks("sh"), readme_blocks("text"))
  expect not commands.is_empty() and commands.size == outputs.size
  expect readme_blocks("csv") == [Text(by_hand_csv)]
  with_files(
    [
      ("examples/curves.csv", samples.curves_csv),
      ("examples/phrases.csv", samples.phrases_csv),
      ("examples/policies.csv", samples.policies_csv),
      ("examples/changes.csv", samples.changes_csv),
      ("examples/by_hand.csv", by_hand_csv),
    ],
    () => {
      for at, command in commands {
        arguments = command.trim_prefix("out/seasonal").replace("\\\n", "").words().list()
        expect run_command(arguments.join(" ")) == CommandResult { stdout: outputs[at] }
      }
    },
  )
}
