// How the phrases in a description choose a curve.
import server/scenarios
import ../test_helpers/running { table_for, with_tool }
import ../test_helpers/samples

test "a denied phrase leaves the curve alone, and gets the policy listed" with scenarios {
  rows = samples.for_a_year([
    "Snow plowing, not year-round",
    "Snow plowing, NOT open year-round",
    "Boat, not all year round",
    "Boat, leased or not, year-round",
    "Boat not laid up year-round",
    "Boat, not seasonal",
    "Snow plowing, not year-round, but staffed all year",
    "Bakery, not year-round",
    "Leased or not. Year-round boat",
    "Boat, top knot year-round",
  ])
  with_tool(() => {
    expect table_for("policies", rows) == """
      1,Misc,1000.00,snow,snow plowing,longest match
      2,Misc,1000.00,snow,snow plowing,longest match
      3,Misc,1000.00,boat,boat,longest match
      4,Misc,1000.00,uniform,year-round,overrides boat
      5,Misc,1000.00,uniform,year-round,overrides boat
      6,Misc,1000.00,uniform,not seasonal,overrides boat
      7,Misc,1000.00,uniform,all year,overrides snow plowing
      8,Misc,1000.00,uniform,,no phrase matched
      9,Misc,1000.00,uniform,year-round,overrides boat
      10,Misc,1000.00,uniform,year-round,overrides boat
      """

    expect table_for("review", rows) == """
      1,also matches year-round,"Snow plowing, not year-round"
      2,also matches year-round,"Snow plowing, NOT open year-round"
      3,also matches all year,"Boat, not all year round"
      8,no phrase matched,"Bakery, not year-round"
      """
  })
}

test "a denial doesn't carry over to a phrase that overlaps the denied one" with scenarios {
  rows = samples.for_a_year(["Snow plowing, not open all year round"])
  with_tool(() => {
    expect table_for("policies", rows) == "1,Misc,1000.00,uniform,year-round,overrides snow plowing"
    expect table_for("review", rows) == ""
  })
}

test "a word such as V8 doesn't start a sentence after an abbreviation" with scenarios {
  rows = samples.for_a_year([
    "BOAT WITH 300 HP. V8 ENGINE, USED YEAR-ROUND",
    "Boat with 300 hp. I/O engine, used year-round",
    "SNOW PLOWING BY ACME INC. F150 TRUCKS, NOT SEASONAL",
    "BOAT, ACME INC. D/B/A LAKE TOURS, YEAR-ROUND",
    "BOAT OWNED BY ACME INC. U.S. WATERS, YEAR-ROUND",
    "BOAT (1998?) V8, YEAR-ROUND",
    "Boat owned by Acme Inc. A clerk works year-round",
    "Boat with 300 hp. Office is open year-round",
    "BOAT WITH A TRAILER. V8 TRUCK IS USED YEAR-ROUND",
  ])
  with_tool(() => {
    expect table_for("policies", rows) == """
      1,Misc,1000.00,uniform,year-round,overrides boat
      2,Misc,1000.00,uniform,year-round,overrides boat
      3,Misc,1000.00,uniform,not seasonal,overrides snow plowing
      4,Misc,1000.00,uniform,year-round,overrides boat
      5,Misc,1000.00,uniform,year-round,overrides boat
      6,Misc,1000.00,uniform,year-round,overrides boat
      7,Misc,1000.00,boat,boat,longest match
      8,Misc,1000.00,boat,boat,longest match
      9,Misc,1000.00,boat,boat,longest match
      """
  })
}

test "an override at the end of a long clause is reported" with scenarios {
  with_tool(() => {
    expect table_for("policies", samples.for_a_year([
      "boat ".repeat(500) + "snow plowing, not seasonal",
    ])) == "1,Misc,1000.00,uniform,not seasonal,overrides snow plowing"
  })
}
