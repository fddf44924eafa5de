// Curves that are set by hand.
import server/scenarios { write_file }
import ../test_helpers/running { prints, refuses, run, with_tool, write_changes, write_policies }
import ../test_helpers/samples

fn write_with_curves(rows: Str) { write_file("policies.csv", samples.header_with_curve + rows) }

test "a curve can be set where no phrase matched" with scenarios {
  with_tool(() => {
    write_with_curves("""
      M1,Marine,2027-01-15,12,1000.00,Pontoon on Lake Erie,boat
      M2,Marine,2027-01-20,12,2000.00,Jet ski,
      L1,Liability,2027-01-01,12,600.00,Corner bakery,uniform
      L2,Liability,2027-01-01,12,300.00,Hardware store,
      """)
    expect run("policies.csv") == prints("""
      Policies
      policy  line       premium  curve    phrase   reason
      M1      Marine     1000.00  boat              set by hand
      M2      Marine     2000.00  boat     jet ski  longest match
      L1      Liability   600.00  uniform           set by hand
      L2      Liability   300.00  uniform           no phrase matched

      Earned by line of business
      line       year    jan    feb     mar     apr     may     jun     jul     aug     sep     oct     nov    dec    total
      Liability  2027  75.06  74.97   74.97   75.06   74.97   74.97   75.06   74.97   74.97   75.06   74.97  74.97   900.00
      Marine     2027   0.00   0.00   60.00  180.00  420.00  600.00  660.00  600.00  330.00  120.00   30.00   0.00  3000.00
      All lines  2027  75.06  74.97  134.97  255.06  494.97  674.97  735.06  674.97  404.97  195.06  104.97  74.97  3900.00

      For review
      policy  reason             description
      L2      no phrase matched  Hardware store
      """)
  })
}

test "only some files may have the column" with scenarios {
  with_tool(() => {
    write_policies("A1,Marine,2027-01-05,12,500.00,Pontoon on Lake Erie", "jan.csv")
    write_file(
      "feb.csv",
      """
        curve,policy,line,start,months,premium,description
         boat ,B1,Marine,2027-02-01,12,800.00,Pontoon on Lake Erie
        boat,B2,Marine,2027-02-01,12,900.00,Fishing boat
        uniform,B3,Property,2027-02-10,12,700.00,House on Orchard Lane
          ,B4,Farm,2027-02-10,12,400.00,Apple orchard
        """,
    )
    expect run("--csv policies jan.csv feb.csv") == prints("""
      policy,line,premium,curve,phrase,reason
      A1,Marine,500.00,uniform,,no phrase matched
      B1,Marine,800.00,boat,,set by hand
      B2,Marine,900.00,boat,,set by hand
      B3,Property,700.00,uniform,,set by hand
      B4,Farm,400.00,harvest,orchard,longest match
      """)
  })
}

test "a policy that's set by hand isn't listed for review" with scenarios {
  with_tool(() => {
    write_with_curves("""
      R1,Property,2027-01-01,12,900.00,Homeowners with a boat,boat
      R2,Property,2027-01-01,12,900.00,Homeowners with a boat,
      R3,Marine,2027-11-01,5,100.00,Fishing boat,boat
      R4,Marine,2027-11-01,5,100.00,Fishing boat,
      R5,Farm,2027-01-01,12,250.00,Pumpkin patch,harvest
      R6,Farm,2027-01-01,12,250.00,Pumpkin patch,
      """)
    expect run("--csv review policies.csv") == prints("""
      policy,reason,description
      R2,also matches boat,Homeowners with a boat
      R4,boat has little weight in the term,Fishing boat
      R6,no phrase matched,Pumpkin patch
      """)
  })
}

test "a policy earns by its own curve, and not by the longest match's" with scenarios {
  with_tool(() => {
    write_with_curves("S1,Liability,2027-11-01,6,100.01,Plowing the lot of a boat club,snow")
    expect run("--csv schedule policies.csv") == prints("""
      policy,line,month,earned
      S1,Liability,2027-11,10.00
      S1,Liability,2027-12,25.00
      S1,Liability,2028-01,30.01
      S1,Liability,2028-02,25.00
      S1,Liability,2028-03,10.00
      S1,Liability,2028-04,0.00
      """)
  })
}

test "changes follow a curve that's set by hand" with scenarios {
  with_tool(() => {
    write_with_curves("""
      M1,Marine,2027-01-15,12,1000.00,Pontoon on Lake Erie,boat
      F1,Farm,2027-01-01,12,2000.00,Pumpkin patch,harvest
      """)
    write_changes("M1,2027-06-10,endorsement,78.00\nF1,2027-06-01,cancellation,-1500.00")
    expect run("--changes changes.csv --as-of 2027-06 --csv reserve policies.csv") == prints("""
      line,opening,written,earned,closing
      "Farm","1620.00","-1500.00","120.00","0.00"
      Marine,780.00,78.00,220.00,638.00
      """)
  })
}

test "a curve that can't be used is named, with the policy's line" with scenarios {
  (row, message) = each(
    ("F1,Farm,2027-01-01,12,2000.00,Pumpkin patch,Harvest", "there's no curve called \"Harvest\""),
    (
      "L1,Liability,2027-05-01,6,300.00,Salting driveways,snow",
      "the curve \"snow\" has no weight in the term",
    ),
    (
      "L2,Liability,2027-05-01,6,300.00,Snow plowing all year,snow",
      "the curve \"snow\" has no weight in the term",
    ),
  )
  with_tool(() => {
    write_with_curves("M1,Marine,2027-01-15,12,1000.00,Pontoon on Lake Erie,boat\n{row}")
    expect run("policies.csv") == refuses("policies.csv: line 3: {message}")
  })
}

test "an override keeps a policy uniform, whatever is set by hand" with scenarios {
  with_tool(() => {
    write_with_curves("""
      1,Misc,2027-01-01,12,100.00,"Boat, year-round",boat
      2,Misc,2027-01-01,12,100.00,"Boat, not seasonal",snow
      3,Misc,2027-01-01,12,100.00,"Boat, year-round",uniform
      """)
    expect run("--csv policies policies.csv") == prints("""
      policy,line,premium,curve,phrase,reason
      1,Misc,100.00,uniform,year-round,overrides boat
      2,Misc,100.00,uniform,not seasonal,overrides boat
      3,Misc,100.00,uniform,,set by hand
      """)
    expect run("--csv review policies.csv") == prints("""
      policy,reason,description
      1,boat is set by hand but overridden,"Boat, year-round"
      2,snow is set by hand but overridden,"Boat, not seasonal"
      """)
  })
}

test "a policy is listed for review if its own curve is overridden" with scenarios {
  with_tool(() => {
    write_with_curves("""
      L1,Misc,2027-01-15,12,1000.00,"Snow plowing, never year-round",snow
      L2,Misc,2027-01-15,12,1000.00,"Boat, year-round; snow plowing",snow
      L3,Misc,2027-01-15,12,1000.00,"Boat, year-round",uniform
      L4,Misc,2027-01-15,12,1000.00,"Boat, year-round",
      L5,Misc,2027-01-15,12,1000.00,"Plowing, year-round contract",snow
      """)
    expect run("policies.csv") == prints("""
      Policies
      policy  line  premium  curve    phrase      reason
      L1      Misc  1000.00  uniform  year-round  overrides snow plowing
      L2      Misc  1000.00  uniform  year-round  overrides boat
      L3      Misc  1000.00  uniform              set by hand
      L4      Misc  1000.00  uniform  year-round  overrides boat
      L5      Misc  1000.00  snow                 set by hand

      Earned by line of business
      line       year     jan     feb     mar     apr     may     jun     jul     aug     sep     oct     nov     dec    total
      Misc       2027  633.60  583.20  433.20  333.60  333.20  333.20  333.60  333.20  333.20  333.60  433.20  583.20  5000.00
      All lines  2027  633.60  583.20  433.20  333.60  333.20  333.20  333.60  333.20  333.20  333.60  433.20  583.20  5000.00

      For review
      policy  reason                              description
      L1      snow is set by hand but overridden  Snow plowing, never year-round
      L2      snow is set by hand but overridden  Boat, year-round; snow plowing
      """)
  })
}

test "a negating phrase that overrides nothing yields to a curve that's set by hand"
    with scenarios {
  description =
    each("Pontoon year-round", "Boat. Not seasonal.", "Boat not year-round", "Homeowners all year")
  with_tool(() => {
    write_with_curves("1,Misc,2027-01-01,12,100.00,{description},snow")
    expect run("--csv policies policies.csv").stdout
      .ends_with("\n1,Misc,100.00,snow,,set by hand\n")
    expect run("--csv review policies.csv") == prints("policy,reason,description")
  })
}
