import time

fn boat() -> Curve {
  Curve.of("boat", [0, 0, 200, 600, 1400, 2000, 2200, 2000, 1100, 400, 100, 0])
    else panic("it sums")
}

// Books a boat policy of 160.00 from September to January, which alone earns 110, 40, 10, 0 and 0.
fn booked(changes: Changes) -> Ledger {
  book(160, boat(), Term { first: time.YearMonth { year: 2027, month: 9 }, months: 5 }, changes)
}

fn shown(ledger: Ledger) -> Text {
  "{ledger.net_premium()}: {ledger.earned.map(amount => amount.text()).join(" ")}"
}

test "an endorsement is spread from its own month, by the policy's curve" {
  expect shown(booked(Changes {})) == "160.00: 110.00 40.00 10.00 0.00 0.00"
  expect shown(booked(Changes { endorsements: [Entry { at: 1, amount: -25 }] }))
    == "135.00: 110.00 20.00 5.00 0.00 0.00"
}

test "an endorsement is uniform if the curve has no weight in its months" {
  expect shown(booked(Changes { endorsements: [Entry { at: 3, amount: 100 }] }))
    == "260.00: 110.00 40.00 10.00 49.97 50.03"
}

test "each endorsement is rounded by itself" {
  // Together, they'd earn 7, 2 and 1 cents.
  nickel = Entry { at: 0, amount: 0.05 }
  expect shown(booked(Changes { endorsements: [nickel, nickel] }))
    == "160.10: 110.08 40.02 10.00 0.00 0.00"
}
