import time

fn boat() -> Curve {
  Curve.of("boat", [0, 0, 200, 600, 1400, 2000, 2200, 2000, 1100, 400, 100, 0])
    else panic("it sums")
}

// Books a boat policy of 160.00 from September to January, which alone earns 110, 40, 10, 0 and 0.
fn booked(changes: Changes) -> Ledger {
  book(160, boat(), Term { first: time.YearMonth { year: 2027, month: 9 }, months: 5 }, changes)
}

fn shown(ledger: Ledger) -> Text {
  "{ledger.net_premium()}: {ledger.earned.map(amount => amount.text()).join(" ")}"
}

test "an endorsement is spread from its own month, by the policy's curve" {
  expect shown(booked(Changes {})) == "160.00: 110.00 40.00 10.00 0.00 0.00"
  expect shown(booked(Changes { endorsements: [Entry { at: 1, amount: -25 }] }))
    == "135.00: 110.00 20.00 5.00 0.00 0.00"
}

test "an endorsement is uniform if the curve has no weight in its months" {
  expect shown(booked(Changes { endorsements: [Entry { at: 3, amount: 100 }] }))
    == "260.00: 110.00 40.00 10.00 49.97 50.03"
}

test "each endorsement is rounded by itself" {
  // Together, they'd earn 7, 2 and 1 cents.
  nickel = Entry { at: 0, amount: 0.05 }
  expect shown(booked(Changes { endorsements: [nickel, nickel] }))
    == "160.10: 110.08 40.02 10.00 0.00 0.00"
}

fn canceled(at: Size, refund: Usd?, endorsements: List<Entry> = []) -> Text {
  shown(booked(Changes { endorsements, cancellation: Cancellation { at, refund } }))
}

test "a cancellation's month earns what's unearned and not refunded, and is the last" {
  expect canceled(1, none) == "110.00: 110.00 0.00"
  expect canceled(1, -20) == "140.00: 110.00 30.00"
  expect canceled(1, 0) == "160.00: 110.00 50.00"
  expect canceled(0, none) == "0.00: 0.00"
  expect canceled(4, -200) == "-40.00: 110.00 40.00 10.00 0.00 -200.00"
}

test "what endorsements would have earned is unearned too, even if that's below zero" {
  expect canceled(2, none, [Entry { at: 1, amount: 25 }]) == "170.00: 110.00 60.00 0.00"
  expect canceled(2, 0, [Entry { at: 2, amount: 25 }]) == "185.00: 110.00 40.00 35.00"
  expect canceled(2, none, [Entry { at: 2, amount: -25 }]) == "150.00: 110.00 40.00 0.00"
}
