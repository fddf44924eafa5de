// Runs that can't finish, and their exit codes. options.tests has the wrong command lines.
import server/scenarios { CommandResult, start_command, write_file }
import ../test_helpers/running {
  list_options, refuses, run, with_tool, write_changes, write_three_months,
}
import ../test_helpers/samples

test "a mistake in any file is named, and nothing is reported" with scenarios {
  (file, row, message) = each(
    (
      "curves.csv",
      "ski,1,1,1,1,1,1,1,1,1,1,1,1",
      "line 5: the weights of \"ski\" sum to 12, not 10000",
    ),
    (
      "curves.csv",
      "ski,3000,3000,1500,0,0,0,0,0,0,0,0,2499",
      "line 5: the weights of \"ski\" sum to 9999, not 10000",
    ),
    (
      "phrases.csv",
      "BOAT,risk,boat\nJet-Ski,risk,snow",
      "line 13: \"Jet-Ski\" already has another meaning, as \"jet ski\"",
    ),
    ("phrases.csv", "ski lift,risk,ski", "line 12: there's no curve called \"ski\""),
    ("policies.csv", "Z,Auto,2027-01-01,0,5,", "line 6: the term is shorter than one month"),
  )
  with_tool(() => {
    write_file(file, ((scenarios.read_file(file) else panic("it's an example")).bytes) + row)
    expect run("policies.csv") == refuses("{file}: {message}")
  })
}

test "a mistake in the changes is named, and nothing is reported" with scenarios {
  (rows, message) = each(
    (
      "M1,2027-10-01,endorsement,50.00\nM1,2027-09-30,cancellation,",
      "line 2: the endorsement is in a later month than its policy's cancellation",
    ),
    (
      "L1,2027-12-31,endorsement,50.00\nM1,2028-01-01,cancellation,",
      "line 3: the date is outside the policy's months, 2027-01 to 2027-12",
    ),
  )
  with_tool(() => {
    write_three_months()
    write_changes(rows)
    expect run("--changes changes.csv --csv schedule jan.csv") == refuses("changes.csv: {message}")
  })
}

// Changes one byte of a file, or cuts the file short there.
test "a damaged file gets a report or a named mistake" (position: u16, new_byte: Ascii?)
    with scenarios {
  file = each("curves.csv", "phrases.csv", "policies.csv")
  with_tool(() => {
    var contents = scenarios.read_file_bytes(file) else panic("it's an example")
    at = Int(position) % contents.size
    if new_byte is some(byte) { contents[at] = byte } else { contents.truncate(at) }
    write_file(file, contents)

    result = run("policies.csv")
    if result.exit_code == 0 {
      expect result.stdout.contains("For review") and result.stderr == ""
    } else {
      expect result.exit_code == 1 and result.stdout == "" and result.stderr.contains(".csv: line ")
    }
  })
}

// Changes one byte of the example's changes, or cuts the file short there.
test "damaged changes get a report or a named mistake" (position: u8, new_byte: Ascii?)
    with scenarios {
  var contents = copy samples.changes_csv.bytes
  at = Int(position) % contents.size
  if new_byte is some(byte) { contents[at] = byte } else { contents.truncate(at) }
  with_tool(() => {
    write_file("changes.csv", contents)
    result = run("--changes changes.csv --as-of 2027-06 policies.csv")
    if result.exit_code == 0 {
      expect result.stdout.contains("Reserve at 2027-06") and result.stderr == ""
    } else {
      expect result.exit_code == 1
        and result.stdout == ""
        and result.stderr.contains("changes.csv: line ")
    }
  })
}

test "each policies file has to be readable" with scenarios {
  with_tool(() => {
    expect run("policies.csv may.csv")
      == CommandResult { exit_code: 2, stderr: "seasonal: may.csv: no such file or folder\n" }
  })
}

test "a file that can't be read exits with 2" with scenarios {
  with_tool(() => {
    expect run("may.csv")
      == CommandResult { exit_code: 2, stderr: "seasonal: may.csv: no such file or folder\n" }
    write_file("latin1.csv", [0xe9, '\n'])
    expect run("latin1.csv").exit_code == 2
  })
}

test "a reader that goes away ends the tool with 141" with scenarios {
  with_tool(() => {
    process = start_command("{list_options} policies.csv")
    process.close_output()
    expect process.wait_for_exit(1m) == 141
  })
}
