// Which policies are listed for review, and why. by_hand.tests has those with a curve of their own.
import server/scenarios { write_file }
import ../test_helpers/running { prints, run, table_for, with_tool, write_policies }
import ../test_helpers/samples

test "phrases that disagree get a policy listed, and leave its curve alone" with scenarios {
  rows = samples.for_a_year([
    "Homeowners with a boat",
    "Boat. Not seasonal.",
    "Winter boat storage",
    "Winter boat storage and one boat",
    "Boat and jet ski",
    "Orchard; jet ski; snow removal",
    "Homeowners, occupied year-round",
    "Boat, year-round; snow plowing",
    "Boat owned by J. Smith, year-round",
  ])
  with_tool(() => {
    expect table_for("review", rows) == """
      1,also matches boat,Homeowners with a boat
      2,also matches not seasonal,Boat. Not seasonal.
      4,also matches boat,Winter boat storage and one boat
      "6","also matches orchard","Orchard; jet ski; snow removal"
      9,also matches year-round,"Boat owned by J. Smith, year-round"
      """

    expect table_for("policies", rows) == """
      1,Misc,1000.00,uniform,homeowners,longest match
      2,Misc,1000.00,boat,boat,longest match
      3,Misc,1000.00,snow,winter boat storage,longest match
      4,Misc,1000.00,snow,winter boat storage,longest match
      5,Misc,1000.00,boat,jet ski,longest match
      6,Misc,1000.00,snow,snow removal,longest match
      7,Misc,1000.00,uniform,homeowners,longest match
      8,Misc,1000.00,uniform,year-round,overrides boat
      9,Misc,1000.00,boat,boat,longest match
      """
  })
}

test "a policy that's out of season says so, and its description stays on one line" with scenarios {
  with_tool(() => {
    write_policies("A,Auto,2027-06-01,3,9,\"Truck\nSnow removal\"")
    expect run("policies.csv").stdout.ends_with("""
      For review
      policy  reason                          description
      A       snow has no weight in the term  Truck Snow removal

      """)
  })
}

test "a term that's nearly out of season is listed, and earns by its curve" with scenarios {
  rows = """
    C1,Misc,2027-11-01,4,1000.00,Boat
    C2,Misc,2027-12-01,3,1000.00,Orchard
    C3,Misc,2027-03-01,5,1000.00,Snow plowing
    C4,Misc,2027-03-01,6,1000.00,Snow plowing
    C5,Misc,2027-06-01,3,1000.00,Snow plowing and a boat
    C6,Misc,2027-03-01,6,1000.00,Snow plowing and a boat
    C7,Misc,2027-11-01,4,1000.00,"Boat, year-round"
    """
  with_tool(() => {
    expect table_for("review", rows) == """
      C1,boat has little weight in the term,Boat
      C4,snow has little weight in the term,Snow plowing
      C5,snow has no weight in the term,Snow plowing and a boat
      C6,snow has little weight in the term,Snow plowing and a boat
      """

    expect table_for("policies", rows.lines()[0]) == "C1,Misc,1000.00,boat,boat,longest match"
    expect table_for("schedule", "{rows.lines()[0]}\n{rows.lines()[5]}") == """
      C1,Misc,2027-11,1000.00
      C1,Misc,2027-12,0.00
      C1,Misc,2028-01,0.00
      C1,Misc,2028-02,0.00
      C6,Misc,2027-03,1000.00
      C6,Misc,2027-04,0.00
      C6,Misc,2027-05,0.00
      C6,Misc,2027-06,0.00
      C6,Misc,2027-07,0.00
      C6,Misc,2027-08,0.00
      """
  })
}

test "each policy is listed for the first reason that applies" with scenarios {
  with_tool(() => {
    write_file(
      "policies.csv",
      """
        policy,line,start,months,premium,description,curve
        A1,Misc,2027-01-01,12,1000.00,"Bakery, open all year",
        A2,Misc,2027-06-01,3,250.00,Snow plowing and a boat,
        A3,Misc,2027-03-01,6,100.00,Snow plowing and a boat,
        A4,Misc,2027-01-01,12,1000.00,Snow plowing and a boat,
        A5,Misc,2027-03-01,6,500.00,"Boat, not seasonal",snow
        A6,Misc,2027-01-01,12,1000.00,Corner bakery,
        A7,Misc,2027-03-01,6,100.00,Salting driveways,snow
        """,
    )
    expect run("policies.csv") == prints("""
      Policies
      policy  line  premium  curve    phrase        reason
      A1      Misc  1000.00  uniform  all year      negating phrase alone
      A2      Misc   250.00  uniform  snow plowing  snow has no weight in the term
      A3      Misc   100.00  snow     snow plowing  longest match
      A4      Misc  1000.00  snow     snow plowing  longest match
      A5      Misc   500.00  uniform  not seasonal  overrides boat
      A6      Misc  1000.00  uniform                no phrase matched
      A7      Misc   100.00  snow                   set by hand

      Earned by line of business
      line       year     jan     feb     mar     apr     may     jun     jul     aug     sep     oct     nov     dec    total
      Misc       2027  466.80  416.60  549.90  250.20  249.90  333.20  333.60  333.20  166.60  166.80  266.60  416.60  3950.00
      All lines  2027  466.80  416.60  549.90  250.20  249.90  333.20  333.60  333.20  166.60  166.80  266.60  416.60  3950.00

      For review
      policy  reason                              description
      A2      snow has no weight in the term      Snow plowing and a boat
      A3      snow has little weight in the term  Snow plowing and a boat
      A4      also matches boat                   Snow plowing and a boat
      A5      snow is set by hand but overridden  Boat, not seasonal
      A6      no phrase matched                   Corner bakery
      """)
  })
}
