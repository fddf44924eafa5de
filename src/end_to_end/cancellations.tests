// What cancellations earn, and the limit on a refund.
import server/scenarios
import ../test_helpers/running { prints, refuses, run, with_tool, write_changes, write_policies }
import ../test_helpers/samples

test "a cancellation's month is the policy's last in the schedule" with scenarios {
  with_tool(() => {
    write_policies("""
      C1,Marine,2027-05-10,12,1000.00,Boat
      C2,Marine,2027-10-01,12,1000.00,Boat
      C3,Liability,2027-11-01,5,1000.00,Snow plowing
      C4,Marine,2027-06-01,3,620.00,Boat
      C5,Marine,2027-06-01,3,620.00,Boat
      """)
    write_changes("""
      C1,2027-08-10,cancellation,
      C2,2027-12-01,cancellation,-900.00
      C3,2027-11-01,cancellation,
      C4,2027-07-20,cancellation,-500.00
      C4,2027-07-25,endorsement,42.00
      C5,2027-07-01,cancellation,0
      """)
    expect run("--changes changes.csv --csv schedule policies.csv") == prints("""
      policy,line,month,earned
      C1,Marine,2027-05,140.00
      C1,Marine,2027-06,200.00
      C1,Marine,2027-07,220.00
      C1,Marine,2027-08,0.00
      C2,Marine,2027-10,40.00
      C2,Marine,2027-11,10.00
      C2,Marine,2027-12,50.00
      C3,Liability,2027-11,0.00
      C4,Marine,2027-06,200.00
      "C4","Marine","2027-07","-38.00"
      C5,Marine,2027-06,200.00
      C5,Marine,2027-07,420.00
      """)
  })
}

test "a refund's limit counts the endorsements in other files" with scenarios {
  with_tool(() => {
    write_policies(samples.two_boats)
    write_changes("M1,2027-07-01,cancellation,-950.01", "a.csv")
    write_changes("M1,2027-06-01,endorsement,-50.00", "b.csv")
    expect run("--changes a.csv --changes b.csv --csv schedule policies.csv") == refuses(
      "a.csv: line 2: the refund is more than the policy's premium and endorsements, which come to 950.00"
    )
  })
}

test "a full refund is accepted, and so is an empty or a zero one on a return premium"
    with scenarios {
  with_tool(() => {
    write_policies("""
      R1,Marine,2027-06-01,3,620.00,Boat
      R2,Marine,2027-06-01,3,-620.00,Boat
      R3,Marine,2027-06-01,3,-620.00,Boat
      """)
    write_changes(
      """
        R1,2027-07-20,cancellation,-662.00
        R2,2027-07-20,cancellation,
        R3,2027-07-20,cancellation,0
        """,
      "a.csv",
    )
    write_changes("R1,2027-07-01,endorsement,42.00", "b.csv")
    expect run("--changes a.csv --changes b.csv --csv schedule policies.csv") == prints("""
      policy,line,month,earned
      R1,Marine,2027-06,200.00
      "R1","Marine","2027-07","-200.00"
      "R2","Marine","2027-06","-200.00"
      R2,Marine,2027-07,0.00
      "R3","Marine","2027-06","-200.00"
      "R3","Marine","2027-07","-420.00"
      """)
  })
}
