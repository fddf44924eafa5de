// What endorsements earn, and their limit.
import server/scenarios
import ../test_helpers/running { prints, refuses, run, with_tool, write_changes, write_policies }
import ../test_helpers/samples

test "endorsements are in the schedule, with one row for each month" with scenarios {
  with_tool(() => {
    write_policies("""
      E1,Marine,2027-07-15,6,580.00,Boat
      E2,Marine,2027-09-01,5,160.00,Boat
      E3,Marine,2027-12-01,3,100.00,Boat
      """)
    write_changes("""
      E2,2027-12-31,endorsement,10.00
      E1,2027-10-05,endorsement,-25.00
      E1,2027-09-30,endorsement,0.05
      E1,2027-09-01,endorsement,0.05
      E3,2028-02-29,endorsement,7.00
      """)
    expect run("--changes changes.csv --csv schedule policies.csv") == prints("""
      policy,line,month,earned
      E1,Marine,2027-07,220.00
      E1,Marine,2027-08,200.00
      E1,Marine,2027-09,110.08
      E1,Marine,2027-10,20.02
      E1,Marine,2027-11,5.00
      E1,Marine,2027-12,0.00
      E2,Marine,2027-09,110.00
      E2,Marine,2027-10,40.00
      E2,Marine,2027-11,10.00
      E2,Marine,2027-12,5.00
      E2,Marine,2028-01,5.00
      E3,Marine,2027-12,33.32
      E3,Marine,2028-01,33.36
      E3,Marine,2028-02,40.32
      """)
  })
}

test "endorsements can't take a policy below zero, and the most negative is named" with scenarios {
  with_tool(() => {
    write_policies(samples.two_boats)
    write_changes("M1,2027-09-01,cancellation,-10.00\nM1,2027-05-10,endorsement,-25.00", "may.csv")
    write_changes(
      """
        M1,2027-06-02,endorsement,78.00
        M1,2027-06-20,endorsement,-9000.00
        M1,2027-06-25,endorsement,-5.00
        """,
      "jun.csv",
    )
    expect run("--changes may.csv --changes jun.csv --csv policies policies.csv") == refuses(
      "jun.csv: line 3: the policy's premium and endorsements come to -7952.00, which is below zero"
    )
  })
}

test "a mistyped endorsement is refused, as the same slip in a refund is" with scenarios {
  with_tool(() => {
    write_policies(samples.two_boats)
    write_changes("M1,2027-06-20,{each("endorsement", "cancellation")},-9000.00")
    result = run("--changes changes.csv policies.csv")
    expect result.exit_code == 1 and result.stderr.starts_with("seasonal: changes.csv: line 2: ")
  })
}

test "only the sum of the endorsements counts, and a return premium isn't checked" with scenarios {
  with_tool(() => {
    write_policies("""
      E1,Marine,2027-06-01,3,620.00,Boat
      E2,Marine,2027-06-01,3,620.00,Boat
      E3,Marine,2027-06-01,3,-620.00,Boat
      """)
    write_changes(
      """
        E1,2027-06-10,endorsement,-620.00
        E2,2027-06-10,endorsement,-700.00
        E3,2027-07-01,endorsement,-42.00
        """,
      "a.csv",
    )
    write_changes("E2,2027-08-01,endorsement,100.00", "b.csv")
    expect run("--changes a.csv --changes b.csv --csv policies policies.csv") == prints("""
      policy,line,premium,curve,phrase,reason
      E1,Marine,0.00,boat,boat,longest match
      E2,Marine,20.00,boat,boat,longest match
      "E3","Marine","-662.00","boat","boat","longest match"
      """)
  })
}
