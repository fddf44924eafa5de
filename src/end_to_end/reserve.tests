// The table of the unearned reserve.
import server/scenarios
import ../test_helpers/running {
  prints, run, with_tool, write_changes, write_policies, write_three_months,
}

const the_changes = """
  M1,2027-09-10,cancellation,
  L1,2027-06-02,cancellation,-650.00
  M1,2027-06-20,endorsement,78.00
  """

test "--as-of adds the reserve to the report, and alters no other table" with scenarios {
  with_tool(() => {
    write_three_months()
    write_changes(the_changes)
    closed = run("--changes changes.csv --as-of 2027-06 jan.csv jun.csv aug.csv")
    expect closed == prints("""
      Policies
      policy  line       premium  curve    phrase   reason
      M1      Marine      902.00  boat     boat     longest match
      L1      Liability   550.00  uniform           no phrase matched
      M2      Marine      620.00  boat     jet ski  longest match
      F1      Farm        500.00  harvest  orchard  longest match

      Earned by line of business
      line       year     jan    feb     mar     apr     may     jun     jul     aug     sep    oct    nov    dec    total
      Farm       2027    0.00   0.00    0.00    0.00    0.00    0.00    0.00   70.00  110.00  95.00  35.00  10.00   320.00
      Farm       2028   10.00  10.00   15.00   25.00   35.00   40.00   45.00    0.00    0.00   0.00   0.00   0.00   180.00
      Liability  2027  100.08  99.96   99.96  100.08   99.96   49.96    0.00    0.00    0.00   0.00   0.00   0.00   550.00
      Marine     2027    0.00   0.00   20.00   60.00  140.00  420.00  462.00  420.00    0.00   0.00   0.00   0.00  1522.00
      All lines  2027  100.08  99.96  119.96  160.08  239.96  469.96  462.00  490.00  110.00  95.00  35.00  10.00  2392.00
      All lines  2028   10.00  10.00   15.00   25.00   35.00   40.00   45.00    0.00    0.00   0.00   0.00   0.00   180.00

      For review
      policy  reason             description
      L1      no phrase matched  Corner bakery

      Reserve at 2027-06
      line       opening  written  earned  closing
      Farm          0.00     0.00    0.00     0.00
      Liability   699.96  -650.00   49.96     0.00
      Marine      780.00   698.00  420.00  1058.00
      All lines  1479.96    48.00  469.96  1058.00
      """)

    expect run("--changes changes.csv jan.csv jun.csv aug.csv").stdout
      == closed.stdout.cut_text("\nReserve at").0
    for table in ["policies", "schedule", "totals", "review"] {
      expect run("--as-of 2027-06 --csv {table} jan.csv") == run("--csv {table} jan.csv")
    }
  })
}

test "the reserve can be printed as CSV" with scenarios {
  with_tool(() => {
    write_three_months()
    write_changes(the_changes)
    expect run("--changes changes.csv --as-of 2027-09 --csv reserve jan.csv jun.csv aug.csv")
      == prints("""
        line,opening,written,earned,closing
        Farm,430.00,0.00,110.00,320.00
        Liability,0.00,0.00,0.00,0.00
        "Marine","176.00","-176.00","0.00","0.00"
        """)
  })
}

test "with no policies, the reserve is zero" with scenarios {
  with_tool(() => {
    write_policies("", "empty.csv")
    expect run("--as-of 2027-06 empty.csv") == prints("""
      Policies: none

      Earned by line of business: none

      For review: none

      Reserve at 2027-06
      line       opening  written  earned  closing
      All lines     0.00     0.00    0.00     0.00
      """)
  })
}
