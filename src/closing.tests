// These tests close a month with the real main, on a simulated machine.
import server/scenarios { CommandResult, write_file }
import ./test_helpers/running { prints, refuses, run, with_tool, write_changes, write_policies }
import ./test_helpers/samples
import ./test_helpers/splitting

// Writes jan.csv, jun.csv and aug.csv. June's columns are in another order.
fn write_three_months() {
  write_policies(
    """
      M1,Marine,2027-01-15,12,1000.00,Fishing boat
      L1,Liability,2027-01-20,12,1200.00,Corner bakery
      """,
    "jan.csv",
  )
  write_file(
    "jun.csv",
    "description,policy,line,premium,start,months\nJet ski,M2,Marine,620.00,2027-06-30,3",
  )
  write_policies("F1,Farm,2027-08-01,12,500.00,Orchard", "aug.csv")
}

test "several files are reported as one, in the order given" with scenarios {
  with_tool(() => {
    write_three_months()
    write_policies("", "empty.csv")
    expect run("--csv policies jun.csv empty.csv aug.csv jan.csv") == prints("""
      policy,line,premium,curve,phrase,reason
      M2,Marine,620.00,boat,jet ski,longest match
      F1,Farm,500.00,harvest,orchard,longest match
      M1,Marine,1000.00,boat,boat,longest match
      L1,Liability,1200.00,uniform,,no phrase matched
      """)
  })
}

test "an id that's in two files is a mistake in the later one" with scenarios {
  with_tool(() => {
    write_three_months()
    write_policies(
      "M3,Marine,2027-02-01,12,300.00,Boat\nM1,Marine,2027-02-01,12,300.00,Boat",
      "feb.csv",
    )
    expect run("--csv policies jan.csv feb.csv")
      == refuses("feb.csv: line 3: the policy \"M1\" is also on line 2 of jan.csv")
    expect run("feb.csv jun.csv jan.csv")
      == refuses("jan.csv: line 2: the policy \"M1\" is also on line 3 of feb.csv")
    expect run("jan.csv jan.csv")
      == refuses("jan.csv: line 2: the policy \"M1\" is also on line 2 of jan.csv")
  })
}

test "there has to be a policies file, and each has to be readable" with scenarios {
  with_tool(() => {
    write_three_months()
    expect run("--csv policies").exit_code == 2
    expect run("jan.csv may.csv")
      == CommandResult { exit_code: 2, stderr: "seasonal: may.csv: no such file or folder\n" }
  })
}

test "endorsements are in the schedule, with one row for each month" with scenarios {
  with_tool(() => {
    write_policies("""
      E1,Marine,2027-07-15,6,580.00,Boat
      E2,Marine,2027-09-01,5,160.00,Boat
      E3,Marine,2027-12-01,3,100.00,Boat
      """)
    write_changes("""
      E2,2027-12-31,endorsement,10.00
      E1,2027-10-05,endorsement,-25.00
      E1,2027-09-30,endorsement,0.05
      E1,2027-09-01,endorsement,0.05
      E3,2028-02-29,endorsement,7.00
      """)
    expect run("--changes changes.csv --csv schedule policies.csv") == prints("""
      policy,line,month,earned
      E1,Marine,2027-07,220.00
      E1,Marine,2027-08,200.00
      E1,Marine,2027-09,110.08
      E1,Marine,2027-10,20.02
      E1,Marine,2027-11,5.00
      E1,Marine,2027-12,0.00
      E2,Marine,2027-09,110.00
      E2,Marine,2027-10,40.00
      E2,Marine,2027-11,10.00
      E2,Marine,2027-12,5.00
      E2,Marine,2028-01,5.00
      E3,Marine,2027-12,33.32
      E3,Marine,2028-01,33.36
      E3,Marine,2028-02,40.32
      """)
  })
}

test "a changes file may have no rows, but has to be there" with scenarios {
  with_tool(() => {
    write_three_months()
    expect run("--changes changes.csv jan.csv")
      == CommandResult { exit_code: 2, stderr: "seasonal: changes.csv: no such file or folder\n" }
    write_changes("")
    expect run("--changes changes.csv jan.csv") == run("jan.csv")
  })
}

test "a cancellation's month is the policy's last in the schedule" with scenarios {
  with_tool(() => {
    write_policies("""
      C1,Marine,2027-05-10,12,1000.00,Boat
      C2,Marine,2027-10-01,12,1000.00,Boat
      C3,Liability,2027-11-01,5,1000.00,Snow plowing
      C4,Marine,2027-06-01,3,620.00,Boat
      C5,Marine,2027-06-01,3,620.00,Boat
      """)
    write_changes("""
      C1,2027-08-10,cancellation,
      C2,2027-12-01,cancellation,-900.00
      C3,2027-11-01,cancellation,
      C4,2027-07-20,cancellation,-500.00
      C4,2027-07-25,endorsement,42.00
      C5,2027-07-01,cancellation,0
      """)
    expect run("--changes changes.csv --csv schedule policies.csv") == prints("""
      policy,line,month,earned
      C1,Marine,2027-05,140.00
      C1,Marine,2027-06,200.00
      C1,Marine,2027-07,220.00
      C1,Marine,2027-08,0.00
      C2,Marine,2027-10,40.00
      C2,Marine,2027-11,10.00
      C2,Marine,2027-12,50.00
      C3,Liability,2027-11,0.00
      C4,Marine,2027-06,200.00
      "C4","Marine","2027-07","-38.00"
      C5,Marine,2027-06,200.00
      C5,Marine,2027-07,420.00
      """)
  })
}

test "a mistake in the changes is named, and nothing is reported" with scenarios {
  (rows, message) = each(
    (
      "M1,2027-10-01,endorsement,50.00\nM1,2027-09-30,cancellation,",
      "line 2: the endorsement is in a later month than its policy's cancellation",
    ),
    (
      "L1,2027-12-31,endorsement,50.00\nM1,2028-01-01,cancellation,",
      "line 3: the date is outside the policy's months, 2027-01 to 2027-12",
    ),
  )
  with_tool(() => {
    write_three_months()
    write_changes(rows)
    expect run("--changes changes.csv --csv schedule jan.csv") == refuses("changes.csv: {message}")
  })
}

const the_changes = """
  M1,2027-09-10,cancellation,
  L1,2027-06-02,cancellation,-650.00
  M1,2027-06-20,endorsement,78.00
  """

test "--as-of adds the reserve to the report, and alters no other table" with scenarios {
  with_tool(() => {
    write_three_months()
    write_changes(the_changes)
    closed = run("--changes changes.csv --as-of 2027-06 jan.csv jun.csv aug.csv")
    expect closed == prints("""
      Policies
      policy  line       premium  curve    phrase   reason
      M1      Marine      902.00  boat     boat     longest match
      L1      Liability   550.00  uniform           no phrase matched
      M2      Marine      620.00  boat     jet ski  longest match
      F1      Farm        500.00  harvest  orchard  longest match

      Earned by line of business
      line       year     jan    feb     mar     apr     may     jun     jul     aug     sep    oct    nov    dec    total
      Farm       2027    0.00   0.00    0.00    0.00    0.00    0.00    0.00   70.00  110.00  95.00  35.00  10.00   320.00
      Farm       2028   10.00  10.00   15.00   25.00   35.00   40.00   45.00    0.00    0.00   0.00   0.00   0.00   180.00
      Liability  2027  100.08  99.96   99.96  100.08   99.96   49.96    0.00    0.00    0.00   0.00   0.00   0.00   550.00
      Marine     2027    0.00   0.00   20.00   60.00  140.00  420.00  462.00  420.00    0.00   0.00   0.00   0.00  1522.00
      All lines  2027  100.08  99.96  119.96  160.08  239.96  469.96  462.00  490.00  110.00  95.00  35.00  10.00  2392.00
      All lines  2028   10.00  10.00   15.00   25.00   35.00   40.00   45.00    0.00    0.00   0.00   0.00   0.00   180.00

      For review
      policy  reason             description
      L1      no phrase matched  Corner bakery

      Reserve at 2027-06
      line       opening  written  earned  closing
      Farm          0.00     0.00    0.00     0.00
      Liability   699.96  -650.00   49.96     0.00
      Marine      780.00   698.00  420.00  1058.00
      All lines  1479.96    48.00  469.96  1058.00
      """)

    expect run("--changes changes.csv jan.csv jun.csv aug.csv").stdout
      == closed.stdout.cut_text("\nReserve at").0
    for table in ["policies", "schedule", "totals", "review"] {
      expect run("--as-of 2027-06 --csv {table} jan.csv") == run("--csv {table} jan.csv")
    }
  })
}

test "the reserve can be printed as CSV" with scenarios {
  with_tool(() => {
    write_three_months()
    write_changes(the_changes)
    expect run("--changes changes.csv --as-of 2027-09 --csv reserve jan.csv jun.csv aug.csv")
      == prints("""
        line,opening,written,earned,closing
        Farm,430.00,0.00,110.00,320.00
        Liability,0.00,0.00,0.00,0.00
        "Marine","176.00","-176.00","0.00","0.00"
        """)
  })
}

// Changes one byte of the example's changes, or cuts the file short there.
test "damaged changes get a report or a named mistake" (position: u8, new_byte: Ascii?)
    with scenarios {
  var contents = copy samples.changes_csv.bytes
  at = Int(position) % contents.size
  if new_byte is some(byte) { contents[at] = byte } else { contents.truncate(at) }
  with_tool(() => {
    write_file("changes.csv", contents)
    result = run("--changes changes.csv --as-of 2027-06 policies.csv")
    if result.exit_code == 0 {
      expect result.stdout.contains("Reserve at 2027-06") and result.stderr == ""
    } else {
      expect result.exit_code == 1
        and result.stdout == ""
        and result.stderr.contains("changes.csv: line ")
    }
  })
}

test "the example's reserve" with scenarios {
  with_tool(() => {
    write_file("changes.csv", samples.changes_csv)
    expect run("--changes changes.csv --as-of 2027-06 policies.csv").stdout.ends_with("""
      Reserve at 2027-06
      line       opening  written  earned  closing
      Liability   373.31  -373.31    0.00     0.00
      Marine     2842.92    78.00  589.92  2331.00
      All lines  3216.23  -295.31  589.92  2331.00

      """)
  })
}

test "with no policies, the reserve is zero" with scenarios {
  with_tool(() => {
    write_policies("", "empty.csv")
    expect run("--as-of 2027-06 empty.csv").stdout.ends_with("""
      Reserve at 2027-06
      line       opening  written  earned  closing
      All lines     0.00     0.00    0.00     0.00

      """)
  })
}

test "the reserve needs a month like 2027-06" with scenarios {
  options = each(
    "--csv reserve",
    "--as-of 2027-6",
    "--as-of 2027-13",
    "--as-of 2027-00",
    "--as-of 27-06",
    "--as-of +027-06",
    "--as-of 2027-06-30",
    "--as-of=",
    "--as-of June --csv totals",
  )
  with_tool(() => {
    write_three_months()
    result = run("{options} jan.csv")
    expect result.exit_code == 2 and result.stdout == "" and result.stderr.contains("--as-of")
  })
}

const boat_rows = """
  M1,Marine,2027-01-15,12,1000.00,Fishing boat
  M2,Marine,2027-01-20,12,2000.00,Jet ski
  """

test "every month's changes file is booked" with scenarios {
  with_tool(() => {
    write_policies(boat_rows)
    write_changes("M1,2027-05-01,cancellation,", "may.csv")
    write_changes("M2,2027-06-10,endorsement,78.00", "jun.csv")
    expect run("--changes may.csv --changes jun.csv --as-of 2027-06 --csv reserve policies.csv")
      == prints("line,opening,written,earned,closing\nMarine,1560.00,78.00,420.00,1218.00")
  })
}

// Rows that often clash with each other. Two of the largest are over the limit on premiums.
type Id = Int where 1 <= it <= 2
type Month = Int where 5 <= it <= 7

table Action     | cells: Str {
  raise          | "endorsement,78.00"
  lower          | "endorsement,-50.00"
  lower_greatly  | "endorsement,-1050.00"
  raise_hugely   | "endorsement,50000000000000000.00"
  cancel         | "cancellation,"
  cancel_and_pay | "cancellation,-1000.00"
}

test "changes give the same report or the same mistake, however they're split among files" (
  changes: List<(Id, Month, Action)>,
  cuts: splitting.Cuts,
) with scenarios {
  rows = changes.map(((id, month, action)) => "M{id},2027-0{month}-01,{action.cells}")
  parts = splitting.split(rows, cuts)
  with_tool(() => {
    write_policies(boat_rows)
    whole = run("{splitting.write_parts([rows])} --as-of 2027-06 policies.csv")

    // A mistake moves with its row.
    var stderr = copy whole.stderr, line = 2
    for file, part in parts {
      for at in 0..part.size {
        if whole.stderr.strip_prefix("seasonal: changes0.csv: line {line}: ") is some(message) {
          stderr = "seasonal: changes{file}.csv: line {at + 2}: {message}"
        }

        line += 1
      }
    }

    expect run("{splitting.write_parts(parts)} --as-of 2027-06 policies.csv")
      == CommandResult { ..whole, stderr }
  })
}

test "changes files are booked as one, each with its own header" with scenarios {
  with_tool(() => {
    write_policies("M3,Marine,2027-06-01,3,620.00,Boat")
    write_changes("M3,2027-08-05,cancellation,-150.00", "a.csv")
    write_changes("", "b.csv")
    write_file("c.csv", "kind,premium,note,date,policy\nendorsement,42.00,new motor,2027-07-09,M3")
    expect run("--changes a.csv --changes b.csv --changes c.csv --csv schedule policies.csv")
      == prints("""
        policy,line,month,earned
        M3,Marine,2027-06,200.00
        M3,Marine,2027-07,242.00
        M3,Marine,2027-08,70.00
        """)
  })
}

test "a change that clashes with another file's is named with its own file and line"
    with scenarios {
  late = "the endorsement is in a later month than its policy's cancellation"
  (first, second, row, message) = each(
    ("may", "jun", "M1,2027-06-01,cancellation,", "the policy \"M1\" already has a cancellation"),
    ("may", "jun", "M1,2027-06-01,endorsement,5.00", late),
    ("jun", "may", "M1,2027-06-01,endorsement,5.00", late),
  )
  with_tool(() => {
    write_policies(boat_rows)
    write_changes("M1,2027-05-01,cancellation,", "may.csv")
    write_changes("M2,2027-06-10,endorsement,78.00\n{row}", "jun.csv")
    expect run("--changes {first}.csv --changes {second}.csv --csv schedule policies.csv")
      == refuses("jun.csv: line 3: {message}")
  })
}

test "a changes file can't be given twice by the same name" with scenarios {
  with_tool(() => {
    write_policies(boat_rows)
    write_changes("M1,2027-05-01,cancellation,", "may.csv")
    write_changes("M2,2027-06-10,endorsement,78.00", "jun.csv")
    expect run("--changes jun.csv --changes may.csv --changes jun.csv --csv schedule policies.csv")
      == CommandResult {
        exit_code: 2,
        stderr: "seasonal: --changes: names the same file twice (see --help)\n",
      }

    // Names are compared exactly, so this books the endorsement twice.
    expect run("--changes jun.csv --changes ./jun.csv --csv policies policies.csv").stdout
      .contains("M2,Marine,2156.00")
  })
}

test "a refund's limit counts the endorsements in other files" with scenarios {
  with_tool(() => {
    write_policies(boat_rows)
    write_changes("M1,2027-07-01,cancellation,-950.01", "a.csv")
    write_changes("M1,2027-06-01,endorsement,-50.00", "b.csv")
    expect run("--changes a.csv --changes b.csv --csv schedule policies.csv") == refuses(
      "a.csv: line 2: the refund is more than the policy's premium and endorsements, which come to 950.00"
    )
  })
}

test "a full refund is accepted, and so is an empty or a zero one on a return premium"
    with scenarios {
  with_tool(() => {
    write_policies("""
      R1,Marine,2027-06-01,3,620.00,Boat
      R2,Marine,2027-06-01,3,-620.00,Boat
      R3,Marine,2027-06-01,3,-620.00,Boat
      """)
    write_changes(
      """
        R1,2027-07-20,cancellation,-662.00
        R2,2027-07-20,cancellation,
        R3,2027-07-20,cancellation,0
        """,
      "a.csv",
    )
    write_changes("R1,2027-07-01,endorsement,42.00", "b.csv")
    expect run("--changes a.csv --changes b.csv --csv schedule policies.csv") == prints("""
      policy,line,month,earned
      R1,Marine,2027-06,200.00
      "R1","Marine","2027-07","-200.00"
      "R2","Marine","2027-06","-200.00"
      R2,Marine,2027-07,0.00
      "R3","Marine","2027-06","-200.00"
      "R3","Marine","2027-07","-420.00"
      """)
  })
}

test "endorsements can't take a policy below zero, and the most negative is named" with scenarios {
  with_tool(() => {
    write_policies(boat_rows)
    write_changes("M1,2027-09-01,cancellation,-10.00\nM1,2027-05-10,endorsement,-25.00", "may.csv")
    write_changes(
      """
        M1,2027-06-02,endorsement,78.00
        M1,2027-06-20,endorsement,-9000.00
        M1,2027-06-25,endorsement,-5.00
        """,
      "jun.csv",
    )
    expect run("--changes may.csv --changes jun.csv --csv policies policies.csv") == refuses(
      "jun.csv: line 3: the policy's premium and endorsements come to -7952.00, which is below zero"
    )
  })
}

test "a mistyped endorsement is refused, as the same slip in a refund is" with scenarios {
  with_tool(() => {
    write_policies(boat_rows)
    write_changes("M1,2027-06-20,{each("endorsement", "cancellation")},-9000.00")
    result = run("--changes changes.csv policies.csv")
    expect result.exit_code == 1 and result.stderr.starts_with("seasonal: changes.csv: line 2: ")
  })
}

test "only the sum of the endorsements counts, and a return premium isn't checked" with scenarios {
  with_tool(() => {
    write_policies("""
      E1,Marine,2027-06-01,3,620.00,Boat
      E2,Marine,2027-06-01,3,620.00,Boat
      E3,Marine,2027-06-01,3,-620.00,Boat
      """)
    write_changes(
      """
        E1,2027-06-10,endorsement,-620.00
        E2,2027-06-10,endorsement,-700.00
        E3,2027-07-01,endorsement,-42.00
        """,
      "a.csv",
    )
    write_changes("E2,2027-08-01,endorsement,100.00", "b.csv")
    expect run("--changes a.csv --changes b.csv --csv policies policies.csv") == prints("""
      policy,line,premium,curve,phrase,reason
      E1,Marine,0.00,boat,boat,longest match
      E2,Marine,20.00,boat,boat,longest match
      "E3","Marine","-662.00","boat","boat","longest match"
      """)
  })
}
