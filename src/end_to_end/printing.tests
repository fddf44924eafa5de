// How the tables are written, as text and as CSV.
import server/scenarios { CommandResult }
import ../test_helpers/running { prints, run, table_for, with_tool, write_policies }

test "a month with no policies" with scenarios {
  with_tool(() => {
    write_policies("")
    expect run("policies.csv")
      == prints("Policies: none\n\nEarned by line of business: none\n\nFor review: none")
  })
}

// The CSV writer quotes every cell of a row that has a minus sign, to guard against formulas.
fn all_in_quotes(row: Str) -> Text { "\"{row.replace(",", "\",\"")}\"\n" }

test "each table can be printed as CSV" with scenarios {
  (table, expected) = each(
    (
      "policies",
      "policy,line,premium,curve,phrase,reason\nA,\"Auto, fleet\",55.00,snow,snow removal,longest match\n"
        + all_in_quotes("B,Farm,-5.00,uniform,,no phrase matched"),
    ),
    (
      "schedule",
      "policy,line,month,earned\nA,\"Auto, fleet\",2027-12,25.00\nA,\"Auto, fleet\",2028-01,30.00\n"
        + all_in_quotes("B,Farm,2027-02,-5.00"),
    ),
    (
      "totals",
      "line,year,jan,feb,mar,apr,may,jun,jul,aug,sep,oct,nov,dec,total\n"
        + "\"Auto, fleet\",2027,{"0.00,".repeat(11)}25.00,25.00\n"
        + "\"Auto, fleet\",2028,30.00,{"0.00,".repeat(11)}30.00\n"
        + all_in_quotes("Farm,2027,0.00,-5.00,{"0.00,".repeat(10)}-5.00"),
    ),
    ("review", "policy,reason,description\nB,no phrase matched,Barn\n"),
  )
  with_tool(() => {
    write_policies("""
      A,"Auto, fleet",2027-12-01,2,55,Snow removal
      B,Farm,2027-02-01,1,-5,Barn
      """)
    expect run("--csv {table} policies.csv") == CommandResult { stdout: expected }
  })
}

test "a description can't run as a formula, or control the terminal" with scenarios {
  with_tool(() => {
    write_policies("A,Auto,2027-01-01,1,5,=1+1\u{1b}[2J")
    expect run("--csv review policies.csv").stdout.contains("'=1+1")
    expect run("policies.csv").stdout.ends_with("=1+1\u{fffd}[2J\n")
  })
}

test "a review row is put in quotes as any other table's is" with scenarios {
  with_tool(() => {
    expect table_for("review", "A-1,Auto,2027-01-01,1,5,Barn; drive-in shed.") + "\n"
      == all_in_quotes("A-1,no phrase matched,Barn; drive-in shed.")
    expect table_for("review", "A,Auto,2027-01-01,1,5,.5 acre") + "\n"
      == all_in_quotes("A,no phrase matched,.5 acre")
  })
}

test "a formula after a semicolon is still guarded" with scenarios {
  formula = "{each("=", "+", "-", "@")}A1"
  (typed, written) = each((";{formula}", ";'{formula}"), ("; {formula}", "; {formula}"))
  with_tool(() => {
    expect table_for("review", "A,Auto,2027-01-01,1,5,Barn{typed}") + "\n"
      == all_in_quotes("A,no phrase matched,Barn{written}")
  })
}

test "the totals are in order of line and then year" with scenarios {
  with_tool(() => {
    write_policies("""
      M1,Marine,2027-07-15,12,1000.00,Fishing boat
      L1,Liability,2027-11-01,5,500.00,Snow plowing
      F1,Farm,2027-09-01,2,410.00,Orchard
      L2,Liability,2027-12-01,2,55.00,Snow removal
      """)
    expect run("--csv totals policies.csv") == prints("""
      line,year,jan,feb,mar,apr,may,jun,jul,aug,sep,oct,nov,dec,total
      Farm,2027,0.00,0.00,0.00,0.00,0.00,0.00,0.00,0.00,220.00,190.00,0.00,0.00,410.00
      Liability,2027,0.00,0.00,0.00,0.00,0.00,0.00,0.00,0.00,0.00,0.00,50.00,150.00,200.00
      Liability,2028,180.00,125.00,50.00,0.00,0.00,0.00,0.00,0.00,0.00,0.00,0.00,0.00,355.00
      Marine,2027,0.00,0.00,0.00,0.00,0.00,0.00,220.00,200.00,110.00,40.00,10.00,0.00,580.00
      Marine,2028,0.00,0.00,20.00,60.00,140.00,200.00,0.00,0.00,0.00,0.00,0.00,0.00,420.00
      """)
  })
}

test "only the row that has a formula is put in quotes" with scenarios {
  with_tool(() => {
    write_policies("A1,Misc,2027-01-01,12,100.00,=1+1\nA2,Misc,2027-01-01,12,100.00,Barn")
    expect run("--csv review policies.csv") == prints("""
      policy,reason,description
      "A1","no phrase matched","'=1+1"
      A2,no phrase matched,Barn
      """)
  })
}
