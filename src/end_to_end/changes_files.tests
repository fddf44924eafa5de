// Any number of changes files in one run.
import server/scenarios { CommandResult, write_file }
import ../test_helpers/running {
  prints, refuses, run, with_tool, write_changes, write_policies, write_three_months,
}
import ../test_helpers/samples
import ../test_helpers/splitting

test "a changes file may have no rows, but has to be there" with scenarios {
  with_tool(() => {
    write_three_months()
    expect run("--changes changes.csv jan.csv")
      == CommandResult { exit_code: 2, stderr: "seasonal: changes.csv: no such file or folder\n" }
    write_changes("")
    expect run("--changes changes.csv jan.csv") == run("jan.csv")
  })
}

test "every month's changes file is booked" with scenarios {
  with_tool(() => {
    write_policies(samples.two_boats)
    write_changes("M1,2027-05-01,cancellation,", "may.csv")
    write_changes("M2,2027-06-10,endorsement,78.00", "jun.csv")
    expect run("--changes may.csv --changes jun.csv --as-of 2027-06 --csv reserve policies.csv")
      == prints("line,opening,written,earned,closing\nMarine,1560.00,78.00,420.00,1218.00")
  })
}

test "changes files are booked as one, each with its own header" with scenarios {
  with_tool(() => {
    write_policies("M3,Marine,2027-06-01,3,620.00,Boat")
    write_changes("M3,2027-08-05,cancellation,-150.00", "a.csv")
    write_changes("", "b.csv")
    write_file("c.csv", "kind,premium,note,date,policy\nendorsement,42.00,new motor,2027-07-09,M3")
    expect run("--changes a.csv --changes b.csv --changes c.csv --csv schedule policies.csv")
      == prints("""
        policy,line,month,earned
        M3,Marine,2027-06,200.00
        M3,Marine,2027-07,242.00
        M3,Marine,2027-08,70.00
        """)
  })
}

test "a change that clashes with another file's is named with its own file and line"
    with scenarios {
  late = "the endorsement is in a later month than its policy's cancellation"
  (first, second, row, message) = each(
    ("may", "jun", "M1,2027-06-01,cancellation,", "the policy \"M1\" already has a cancellation"),
    ("may", "jun", "M1,2027-06-01,endorsement,5.00", late),
    ("jun", "may", "M1,2027-06-01,endorsement,5.00", late),
  )
  with_tool(() => {
    write_policies(samples.two_boats)
    write_changes("M1,2027-05-01,cancellation,", "may.csv")
    write_changes("M2,2027-06-10,endorsement,78.00\n{row}", "jun.csv")
    expect run("--changes {first}.csv --changes {second}.csv --csv schedule policies.csv")
      == refuses("jun.csv: line 3: {message}")
  })
}

// Rows that often clash with each other. Two of the largest are over the limit on premiums.
type Id = Int where 1 <= it <= 2
type Month = Int where 5 <= it <= 7

table Action     | cells: Str {
  raise          | "endorsement,78.00"
  lower          | "endorsement,-50.00"
  lower_greatly  | "endorsement,-1050.00"
  raise_hugely   | "endorsement,50000000000000000.00"
  cancel         | "cancellation,"
  cancel_and_pay | "cancellation,-1000.00"
}

test "changes give the same report or the same mistake, however they're split among files" (
  changes: List<(Id, Month, Action)>,
  cuts: splitting.Cuts,
) with scenarios {
  rows = changes.map(((id, month, action)) => "M{id},2027-0{month}-01,{action.cells}")
  parts = splitting.split(rows, cuts)
  with_tool(() => {
    write_policies(samples.two_boats)
    whole = run("{splitting.write_parts([rows])} --as-of 2027-06 policies.csv")

    // A mistake moves with its row.
    var stderr = copy whole.stderr, line = 2
    for file, part in parts {
      for at in 0..part.size {
        if whole.stderr.strip_prefix("seasonal: changes0.csv: line {line}: ") is some(message) {
          stderr = "seasonal: changes{file}.csv: line {at + 2}: {message}"
        }

        line += 1
      }
    }

    expect run("{splitting.write_parts(parts)} --as-of 2027-06 policies.csv")
      == CommandResult { ..whole, stderr }
  })
}

test "a late endorsement is named before an earlier file's amounts" with scenarios {
  with_tool(() => {
    write_policies(samples.two_boats)
    write_changes(
      "M1,2027-03-01,endorsement,-1000.01\nM2,2027-05-01,cancellation,-9000.00",
      "a.csv",
    )
    write_changes("M2,2027-05-31,endorsement,5.00\nM2,2027-06-01,endorsement,5.00", "b.csv")
    expect run("--changes a.csv --changes b.csv policies.csv") == refuses(
      "b.csv: line 3: the endorsement is in a later month than its policy's cancellation"
    )
  })
}
