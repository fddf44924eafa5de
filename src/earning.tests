fn snow() -> Curve {
  Curve.of("snow", [3000, 2500, 1000, 0, 0, 0, 0, 0, 0, 0, 1000, 2500]) else panic("it sums")
}

fn term(month: time.Month, months: Int) -> Term {
  Term { first: time.YearMonth { year: 2027, month }, months }
}

fn shown(earned: List<Usd>?) -> Text {
  (earned else panic("it was spread")).map(amount => amount.text()).join(" ")
}

test "a year earns by calendar month, wherever it starts" {
  expect shown(spread(100, snow(), term(11, 12)))
    == "10.00 25.00 30.00 25.00 10.00 0.00 0.00 0.00 0.00 0.00 0.00 0.00"
  expect "{term(11, 12).month(2)}" == "2028-01"
}

test "a shorter or a longer term still earns the whole premium" {
  expect shown(spread(70, snow(), term(2, 3))) == "50.00 20.00 0.00"
  expect shown(spread(130, snow(), term(1, 13)))
    == "30.00 25.00 10.00 0.00 0.00 0.00 0.00 0.00 0.00 0.00 10.00 25.00 30.00"
}

test "leftover cents go to the largest remainders, and then to the earlier month" {
  // The exact shares are 0.6, 0.5, 0.2, 0.2 and 0.5 of a cent.
  expect shown(spread(0.02, snow(), term(1, 12)))
    == "0.01 0.01 0.00 0.00 0.00 0.00 0.00 0.00 0.00 0.00 0.00 0.00"
  expect shown(spread(1, curves.uniform(), term(2, 3))) == "0.33 0.33 0.34"
}

test "a return premium undoes the same written premium" (cents: u32, month: time.Month) {
  written = spread(Usd.units(cents), snow(), term(month, 12)) else panic("a year has weight")
  expect spread(-Usd.units(cents), snow(), term(month, 12)) == written.map(amount => -amount)
}

test "a term that's all out of season can't be spread" {
  expect spread(100, snow(), term(4, 7)) is none
  expect spread(100, snow(), term(4, 8)) is not none
}

type Months = Int where 1 <= it <= 40

test "the shares are those of std's own split" (premium: Usd, month: time.Month, months: Months) {
  curve = each(snow(), curves.uniform())
  expect spread(premium, curve, term(month, months))
    == premium.split_by_weights(weights_in(curve, term(month, months)))
}

test "the largest amounts are spread, over one month or to the end of the calendar" {
  premium = Usd.units(each(Int.max_value(), Int.min_value()))
  whole_term = term(1, each(1, 95_676))
  expect spread(premium, snow(), whole_term)
    == premium.split_by_weights(weights_in(snow(), whole_term))
}

test "a term has little weight if its months average more than 0 and less than 200" {
  (weight, is_little) = each((0, false), (1, true), (599, true), (600, false))
  curve =
    Curve.of("odd", [weight, 0, 0, 10_000 - weight, 0, 0, 0, 0, 0, 0, 0, 0]) else panic("it sums")
  expect has_little_weight(curve, term(1, 3)) == is_little
}
