import ./test_helpers/samples

fn assessed(start: Str, months: Int, description: Str) -> Assessment {
  samples.assessed("P-1,Liability,{start},{months},90,{description}")[0]
}

test "a policy earns by the curve that its description chose" {
  assessment = assessed("2027-02-15", 3, "Snow plowing")
  expect assessment.curve.name == "snow"
  expect assessment.ledger.earned.map(amount => amount.text()).join(" ") == "64.29 25.71 0.00"
  expect for_review([assessment]).is_empty()
}

test "a policy that's all out of season is uniform, and is listed for review" {
  assessment = assessed("2027-06-01", 2, "Snow plowing")
  expect assessment.curve.name == "uniform" and assessment.choice.curve.name == "snow"
  expect assessment.ledger.earned.map(amount => amount.text()).join(" ") == "44.97 45.03"
  expect for_review([assessment]).map(listing => listing.doubt)
    == [Doubt.no_weight(assessment.choice.curve)]
}

test "a policy that matches nothing is listed for review, and other uniform ones aren't" {
  descriptions: List<Text> = ["Bakery", "Homeowners", "Boat all year", "Not seasonal", ""]
  assessments = descriptions.map(description => assessed("2027-01-01", 12, description))
  expect assessments.all(assessment => assessment.curve.name == "uniform")
  expect for_review(assessments).map(listing => listing.assessment.policy.description).join("|")
    == "Bakery|"
}

test "a policy that matched isn't listed for review, however long its term" {
  expect for_review([assessed("2027-06-01", each(12, 31, 120), "Snow plowing")]).is_empty()
}

test "only the description is searched, and not the policy's id or its line" {
  expect samples.assessed("Boat,Snow plowing,2027-01-01,12,90,Bakery")[0].choice.reason is :no_match
}
