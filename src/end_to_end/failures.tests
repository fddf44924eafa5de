// Runs that can't finish, and their exit codes. options.tests has the wrong command lines.
import server/scenarios { CommandResult, write_file }
import ../test_helpers/running { refuses, run, with_tool, write_changes, write_three_months }
import ../test_helpers/samples

test "a mistake in the changes is named, and nothing is reported" with scenarios {
  (rows, message) = each(
    (
      "M1,2027-10-01,endorsement,50.00\nM1,2027-09-30,cancellation,",
      "line 2: the endorsement is in a later month than its policy's cancellation",
    ),
    (
      "L1,2027-12-31,endorsement,50.00\nM1,2028-01-01,cancellation,",
      "line 3: the date is outside the policy's months, 2027-01 to 2027-12",
    ),
  )
  with_tool(() => {
    write_three_months()
    write_changes(rows)
    expect run("--changes changes.csv --csv schedule jan.csv") == refuses("changes.csv: {message}")
  })
}

// Changes one byte of the example's changes, or cuts the file short there.
test "damaged changes get a report or a named mistake" (position: u8, new_byte: Ascii?)
    with scenarios {
  var contents = copy samples.changes_csv.bytes
  at = Int(position) % contents.size
  if new_byte is some(byte) { contents[at] = byte } else { contents.truncate(at) }
  with_tool(() => {
    write_file("changes.csv", contents)
    result = run("--changes changes.csv --as-of 2027-06 policies.csv")
    if result.exit_code == 0 {
      expect result.stdout.contains("Reserve at 2027-06") and result.stderr == ""
    } else {
      expect result.exit_code == 1
        and result.stdout == ""
        and result.stderr.contains("changes.csv: line ")
    }
  })
}

test "each policies file has to be readable" with scenarios {
  with_tool(() => {
    expect run("policies.csv may.csv")
      == CommandResult { exit_code: 2, stderr: "seasonal: may.csv: no such file or folder\n" }
  })
}
