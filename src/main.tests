// These tests run the real main on a simulated machine.
import server/scenarios { CommandResult, run_command, start_command, write_file }
import ./test_helpers/running {
  list_options, prints, refuses, run, table_for, with_tool, write_policies,
}
import ./test_helpers/samples

const example_report: Str = embed "../examples/report.txt"

test "the example's report" with scenarios {
  with_tool(() => {
    expect run("policies.csv") == CommandResult { stdout: example_report }
  })
}

test "the example's reserve" with scenarios {
  with_tool(() => {
    write_file("changes.csv", samples.changes_csv)
    expect run("--changes changes.csv --as-of 2027-06 policies.csv").stdout.ends_with("""
      Reserve at 2027-06
      line       opening  written  earned  closing
      Liability   373.31  -373.31    0.00     0.00
      Marine     2842.92    78.00  589.92  2331.00
      All lines  3216.23  -295.31  589.92  2331.00

      """)
  })
}

test "a month with no policies" with scenarios {
  with_tool(() => {
    write_policies("")
    expect run("policies.csv")
      == prints("Policies: none\n\nEarned by line of business: none\n\nFor review: none")
  })
}

test "a policy that's out of season says so, and its description stays on one line" with scenarios {
  with_tool(() => {
    write_policies("A,Auto,2027-06-01,3,9,\"Truck\nSnow removal\"")
    expect run("policies.csv").stdout.ends_with("""
      For review
      policy  reason                          description
      A       snow has no weight in the term  Truck Snow removal

      """)
  })
}

// Returns a policy for each description, for all of 2027. Their ids count from 1.
fn for_a_year(descriptions: [Str]) -> Text {
  var rows = ""
  for at, description in descriptions {
    rows.add("{at + 1},Misc,2027-01-01,12,1000.00,\"{description}\"\n")
  }

  rows
}

test "a denied phrase leaves the curve alone, and gets the policy listed" with scenarios {
  rows = for_a_year([
    "Snow plowing, not year-round",
    "Snow plowing, NOT open year-round",
    "Boat, not all year round",
    "Boat, leased or not, year-round",
    "Boat not laid up year-round",
    "Boat, not seasonal",
    "Snow plowing, not year-round, but staffed all year",
    "Bakery, not year-round",
    "Leased or not. Year-round boat",
    "Boat, top knot year-round",
  ])
  with_tool(() => {
    expect table_for("policies", rows) == """
      1,Misc,1000.00,snow,snow plowing,longest match
      2,Misc,1000.00,snow,snow plowing,longest match
      3,Misc,1000.00,boat,boat,longest match
      4,Misc,1000.00,uniform,year-round,overrides boat
      5,Misc,1000.00,uniform,year-round,overrides boat
      6,Misc,1000.00,uniform,not seasonal,overrides boat
      7,Misc,1000.00,uniform,all year,overrides snow plowing
      8,Misc,1000.00,uniform,,no phrase matched
      9,Misc,1000.00,uniform,year-round,overrides boat
      10,Misc,1000.00,uniform,year-round,overrides boat
      """

    expect table_for("review", rows) == """
      1,also matches year-round,"Snow plowing, not year-round"
      2,also matches year-round,"Snow plowing, NOT open year-round"
      3,also matches all year,"Boat, not all year round"
      8,no phrase matched,"Bakery, not year-round"
      """
  })
}

test "a denial doesn't carry over to a phrase that overlaps the denied one" with scenarios {
  rows = for_a_year(["Snow plowing, not open all year round"])
  with_tool(() => {
    expect table_for("policies", rows) == "1,Misc,1000.00,uniform,year-round,overrides snow plowing"
    expect table_for("review", rows) == ""
  })
}

test "phrases that disagree get a policy listed, and leave its curve alone" with scenarios {
  rows = for_a_year([
    "Homeowners with a boat",
    "Boat. Not seasonal.",
    "Winter boat storage",
    "Winter boat storage and one boat",
    "Boat and jet ski",
    "Orchard; jet ski; snow removal",
    "Homeowners, occupied year-round",
    "Boat, year-round; snow plowing",
    "Boat owned by J. Smith, year-round",
  ])
  with_tool(() => {
    expect table_for("review", rows) == """
      1,also matches boat,Homeowners with a boat
      2,also matches not seasonal,Boat. Not seasonal.
      4,also matches boat,Winter boat storage and one boat
      "6","also matches orchard","Orchard; jet ski; snow removal"
      9,also matches year-round,"Boat owned by J. Smith, year-round"
      """

    expect table_for("policies", rows) == """
      1,Misc,1000.00,uniform,homeowners,longest match
      2,Misc,1000.00,boat,boat,longest match
      3,Misc,1000.00,snow,winter boat storage,longest match
      4,Misc,1000.00,snow,winter boat storage,longest match
      5,Misc,1000.00,boat,jet ski,longest match
      6,Misc,1000.00,snow,snow removal,longest match
      7,Misc,1000.00,uniform,homeowners,longest match
      8,Misc,1000.00,uniform,year-round,overrides boat
      9,Misc,1000.00,boat,boat,longest match
      """
  })
}

test "a word such as V8 doesn't start a sentence after an abbreviation" with scenarios {
  rows = for_a_year([
    "BOAT WITH 300 HP. V8 ENGINE, USED YEAR-ROUND",
    "Boat with 300 hp. I/O engine, used year-round",
    "SNOW PLOWING BY ACME INC. F150 TRUCKS, NOT SEASONAL",
    "BOAT, ACME INC. D/B/A LAKE TOURS, YEAR-ROUND",
    "BOAT OWNED BY ACME INC. U.S. WATERS, YEAR-ROUND",
    "BOAT (1998?) V8, YEAR-ROUND",
    "Boat owned by Acme Inc. A clerk works year-round",
    "Boat with 300 hp. Office is open year-round",
    "BOAT WITH A TRAILER. V8 TRUCK IS USED YEAR-ROUND",
  ])
  with_tool(() => {
    expect table_for("policies", rows) == """
      1,Misc,1000.00,uniform,year-round,overrides boat
      2,Misc,1000.00,uniform,year-round,overrides boat
      3,Misc,1000.00,uniform,not seasonal,overrides snow plowing
      4,Misc,1000.00,uniform,year-round,overrides boat
      5,Misc,1000.00,uniform,year-round,overrides boat
      6,Misc,1000.00,uniform,year-round,overrides boat
      7,Misc,1000.00,boat,boat,longest match
      8,Misc,1000.00,boat,boat,longest match
      9,Misc,1000.00,boat,boat,longest match
      """
  })
}

test "an override at the end of a long clause is reported" with scenarios {
  with_tool(() => {
    expect table_for("policies", for_a_year(["boat ".repeat(500) + "snow plowing, not seasonal"]))
      == "1,Misc,1000.00,uniform,not seasonal,overrides snow plowing"
  })
}

test "a term that's nearly out of season is listed, and earns by its curve" with scenarios {
  rows = """
    C1,Misc,2027-11-01,4,1000.00,Boat
    C2,Misc,2027-12-01,3,1000.00,Orchard
    C3,Misc,2027-03-01,5,1000.00,Snow plowing
    C4,Misc,2027-03-01,6,1000.00,Snow plowing
    C5,Misc,2027-06-01,3,1000.00,Snow plowing and a boat
    C6,Misc,2027-03-01,6,1000.00,Snow plowing and a boat
    C7,Misc,2027-11-01,4,1000.00,"Boat, year-round"
    """
  with_tool(() => {
    expect table_for("review", rows) == """
      C1,boat has little weight in the term,Boat
      C4,snow has little weight in the term,Snow plowing
      C5,snow has no weight in the term,Snow plowing and a boat
      C6,snow has little weight in the term,Snow plowing and a boat
      """

    expect table_for("policies", rows.lines()[0]) == "C1,Misc,1000.00,boat,boat,longest match"
    expect table_for("schedule", "{rows.lines()[0]}\n{rows.lines()[5]}") == """
      C1,Misc,2027-11,1000.00
      C1,Misc,2027-12,0.00
      C1,Misc,2028-01,0.00
      C1,Misc,2028-02,0.00
      C6,Misc,2027-03,1000.00
      C6,Misc,2027-04,0.00
      C6,Misc,2027-05,0.00
      C6,Misc,2027-06,0.00
      C6,Misc,2027-07,0.00
      C6,Misc,2027-08,0.00
      """
  })
}

// The CSV writer quotes every cell of a row that has a minus sign, to guard against formulas.
fn all_in_quotes(row: Str) -> Text { "\"{row.replace(",", "\",\"")}\"\n" }

test "each table can be printed as CSV" with scenarios {
  (table, expected) = each(
    (
      "policies",
      "policy,line,premium,curve,phrase,reason\nA,\"Auto, fleet\",55.00,snow,snow removal,longest match\n"
        + all_in_quotes("B,Farm,-5.00,uniform,,no phrase matched"),
    ),
    (
      "schedule",
      "policy,line,month,earned\nA,\"Auto, fleet\",2027-12,25.00\nA,\"Auto, fleet\",2028-01,30.00\n"
        + all_in_quotes("B,Farm,2027-02,-5.00"),
    ),
    (
      "totals",
      "line,year,jan,feb,mar,apr,may,jun,jul,aug,sep,oct,nov,dec,total\n"
        + "\"Auto, fleet\",2027,{"0.00,".repeat(11)}25.00,25.00\n"
        + "\"Auto, fleet\",2028,30.00,{"0.00,".repeat(11)}30.00\n"
        + all_in_quotes("Farm,2027,0.00,-5.00,{"0.00,".repeat(10)}-5.00"),
    ),
    ("review", "policy,reason,description\nB,no phrase matched,Barn\n"),
  )
  with_tool(() => {
    write_policies("""
      A,"Auto, fleet",2027-12-01,2,55,Snow removal
      B,Farm,2027-02-01,1,-5,Barn
      """)
    expect run("--csv {table} policies.csv") == CommandResult { stdout: expected }
  })
}

test "a description can't run as a formula, or control the terminal" with scenarios {
  with_tool(() => {
    write_policies("A,Auto,2027-01-01,1,5,=1+1\u{1b}[2J")
    expect run("--csv review policies.csv").stdout.contains("'=1+1")
    expect run("policies.csv").stdout.ends_with("=1+1\u{fffd}[2J\n")
  })
}

test "a review row is put in quotes as any other table's is" with scenarios {
  with_tool(() => {
    expect table_for("review", "A-1,Auto,2027-01-01,1,5,Barn; drive-in shed.") + "\n"
      == all_in_quotes("A-1,no phrase matched,Barn; drive-in shed.")
    expect table_for("review", "A,Auto,2027-01-01,1,5,.5 acre") + "\n"
      == all_in_quotes("A,no phrase matched,.5 acre")
  })
}

test "a formula after a semicolon is still guarded" with scenarios {
  formula = "{each("=", "+", "-", "@")}A1"
  (typed, written) = each((";{formula}", ";'{formula}"), ("; {formula}", "; {formula}"))
  with_tool(() => {
    expect table_for("review", "A,Auto,2027-01-01,1,5,Barn{typed}") + "\n"
      == all_in_quotes("A,no phrase matched,Barn{written}")
  })
}

test "a mistake in any file is named, and nothing is reported" with scenarios {
  (file, row, message) = each(
    (
      "curves.csv",
      "ski,1,1,1,1,1,1,1,1,1,1,1,1",
      "line 5: the weights of \"ski\" sum to 12, not 10000",
    ),
    ("phrases.csv", "ski lift,risk,ski", "line 12: there's no curve called \"ski\""),
    ("policies.csv", "Z,Auto,2027-01-01,0,5,", "line 6: the term is shorter than one month"),
  )
  with_tool(() => {
    write_file(file, ((scenarios.read_file(file) else panic("it's an example")).bytes) + row)
    expect run("policies.csv") == refuses("{file}: {message}")
  })
}

// Changes one byte of a file, or cuts the file short there.
test "a damaged file gets a report or a named mistake" (position: u16, new_byte: Ascii?)
    with scenarios {
  file = each("curves.csv", "phrases.csv", "policies.csv")
  with_tool(() => {
    var contents = scenarios.read_file_bytes(file) else panic("it's an example")
    at = Int(position) % contents.size
    if new_byte is some(byte) { contents[at] = byte } else { contents.truncate(at) }
    write_file(file, contents)

    result = run("policies.csv")
    if result.exit_code == 0 {
      expect result.stdout.contains("For review") and result.stderr == ""
    } else {
      expect result.exit_code == 1 and result.stdout == "" and result.stderr.contains(".csv: line ")
    }
  })
}

test "a wrong command line, or a file that can't be read, exits with 2" with scenarios {
  with_tool(() => {
    expect run_command("policies.csv").exit_code == 2
    expect run("may.csv")
      == CommandResult { exit_code: 2, stderr: "seasonal: may.csv: no such file or folder\n" }
    write_file("latin1.csv", [0xe9, '\n'])
    expect run("latin1.csv").exit_code == 2
  })
}

test "a reader that goes away ends the tool with 141" with scenarios {
  with_tool(() => {
    process = start_command("{list_options} policies.csv")
    process.close_output()
    expect process.wait_for_exit(1m) == 141
  })
}

test "a second phrase list is a wrong option" with scenarios {
  with_tool(() => {
    write_file("more.csv", "phrase,kind,curve\nbakery,risk,uniform\n")
    expect run("--phrases more.csv --csv policies policies.csv") == CommandResult {
      exit_code: 2,
      stderr: "seasonal: --phrases was given twice (see --help)\n",
    }
  })
}
