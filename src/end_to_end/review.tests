// Which policies are listed for review, and why. by_hand.tests has those with a curve of their own.
import server/scenarios
import ../test_helpers/running { run, table_for, with_tool, write_policies }
import ../test_helpers/samples

test "phrases that disagree get a policy listed, and leave its curve alone" with scenarios {
  rows = samples.for_a_year([
    "Homeowners with a boat",
    "Boat. Not seasonal.",
    "Winter boat storage",
    "Winter boat storage and one boat",
    "Boat and jet ski",
    "Orchard; jet ski; snow removal",
    "Homeowners, occupied year-round",
    "Boat, year-round; snow plowing",
    "Boat owned by J. Smith, year-round",
  ])
  with_tool(() => {
    expect table_for("review", rows) == """
      1,also matches boat,Homeowners with a boat
      2,also matches not seasonal,Boat. Not seasonal.
      4,also matches boat,Winter boat storage and one boat
      "6","also matches orchard","Orchard; jet ski; snow removal"
      9,also matches year-round,"Boat owned by J. Smith, year-round"
      """

    expect table_for("policies", rows) == """
      1,Misc,1000.00,uniform,homeowners,longest match
      2,Misc,1000.00,boat,boat,longest match
      3,Misc,1000.00,snow,winter boat storage,longest match
      4,Misc,1000.00,snow,winter boat storage,longest match
      5,Misc,1000.00,boat,jet ski,longest match
      6,Misc,1000.00,snow,snow removal,longest match
      7,Misc,1000.00,uniform,homeowners,longest match
      8,Misc,1000.00,uniform,year-round,overrides boat
      9,Misc,1000.00,boat,boat,longest match
      """
  })
}

test "a policy that's out of season says so, and its description stays on one line" with scenarios {
  with_tool(() => {
    write_policies("A,Auto,2027-06-01,3,9,\"Truck\nSnow removal\"")
    expect run("policies.csv").stdout.ends_with("""
      For review
      policy  reason                          description
      A       snow has no weight in the term  Truck Snow removal

      """)
  })
}

test "a term that's nearly out of season is listed, and earns by its curve" with scenarios {
  rows = """
    C1,Misc,2027-11-01,4,1000.00,Boat
    C2,Misc,2027-12-01,3,1000.00,Orchard
    C3,Misc,2027-03-01,5,1000.00,Snow plowing
    C4,Misc,2027-03-01,6,1000.00,Snow plowing
    C5,Misc,2027-06-01,3,1000.00,Snow plowing and a boat
    C6,Misc,2027-03-01,6,1000.00,Snow plowing and a boat
    C7,Misc,2027-11-01,4,1000.00,"Boat, year-round"
    """
  with_tool(() => {
    expect table_for("review", rows) == """
      C1,boat has little weight in the term,Boat
      C4,snow has little weight in the term,Snow plowing
      C5,snow has no weight in the term,Snow plowing and a boat
      C6,snow has little weight in the term,Snow plowing and a boat
      """

    expect table_for("policies", rows.lines()[0]) == "C1,Misc,1000.00,boat,boat,longest match"
    expect table_for("schedule", "{rows.lines()[0]}\n{rows.lines()[5]}") == """
      C1,Misc,2027-11,1000.00
      C1,Misc,2027-12,0.00
      C1,Misc,2028-01,0.00
      C1,Misc,2028-02,0.00
      C6,Misc,2027-03,1000.00
      C6,Misc,2027-04,0.00
      C6,Misc,2027-05,0.00
      C6,Misc,2027-06,0.00
      C6,Misc,2027-07,0.00
      C6,Misc,2027-08,0.00
      """
  })
}
