// Reading the policies files, of which a run may have several.
import server/scenarios { write_file }
import ../test_helpers/running {
  prints, refuses, run, with_tool, write_policies, write_three_months,
}

test "several files are reported as one, in the order given" with scenarios {
  with_tool(() => {
    write_three_months()
    write_policies("", "empty.csv")
    expect run("--csv policies jun.csv empty.csv aug.csv jan.csv") == prints("""
      policy,line,premium,curve,phrase,reason
      M2,Marine,620.00,boat,jet ski,longest match
      F1,Farm,500.00,harvest,orchard,longest match
      M1,Marine,1000.00,boat,boat,longest match
      L1,Liability,1200.00,uniform,,no phrase matched
      """)
  })
}

test "an id that's in two files is a mistake in the later one" with scenarios {
  with_tool(() => {
    write_three_months()
    write_policies(
      "M3,Marine,2027-02-01,12,300.00,Boat\nM1,Marine,2027-02-01,12,300.00,Boat",
      "feb.csv",
    )
    expect run("--csv policies jan.csv feb.csv")
      == refuses("feb.csv: line 3: the policy \"M1\" is also on line 2 of jan.csv")
    expect run("feb.csv jun.csv jan.csv")
      == refuses("jan.csv: line 2: the policy \"M1\" is also on line 3 of feb.csv")
    expect run("jan.csv jan.csv")
      == refuses("jan.csv: line 2: the policy \"M1\" is also on line 2 of jan.csv")
  })
}

test "files are read as a spreadsheet saves them" with scenarios {
  with_tool(() => {
    write_file(
      "policies.csv",
      "\u{feff},,,,,,\r\n Policy ,LINE,Agent,Start,Months,Premium,Description\r\n"
        + "M1, Marine ,Lakeside,2027-01-15,12,1200.5,\"Jet-Ski, two seats\"\r\n,,,,,,\r\n\r\n"
        + "F1,Farm,,2027-02-01,12,400,APPLE ORCHARD\r\n",
    )
    write_file(
      "changes.csv",
      "\u{feff}Policy,Date,Kind,Premium\r\n,,,\r\n M1 ,2027-06-20,endorsement,78\r\n",
    )
    expect run("--changes changes.csv --csv policies policies.csv") == prints("""
      policy,line,premium,curve,phrase,reason
      M1,Marine,1278.50,boat,jet ski,longest match
      F1,Farm,400.00,harvest,orchard,longest match
      """)
  })
}
