// Compares the whole program with a slow model. The model is written from the rules, and calls
// none of the program's code.
import csv
import server/scenarios { run_command }
import ./main
import ./samples

// There are few words, so that phrases often form, overlap and share a clause.
table Word   | text: Str {
  boat       | "boat"
  boathouse  | "boathouse"
  plowing    | "snow plowing"
  storage    | "winter boat storage"
  seasonal   | "seasonal"
  rental     | "boat rental"
  negated    | "not"
  year_round | "year round"
  orchard    | "orchard"
  jet_ski    | "jet ski"
  homeowners | "homeowners"
  comma      | ","
}

type Line = auto | marine
type Month = Int where 1 <= it <= 12
type Months = Int where 1 <= it <= 26
data Written { line: Line, month: Month, months: Months, cents: i32, clauses: [List<Word>; 3] }

// The example's phrases that those words can form, with their curves.
const risks: [(Str, Str); 7] = [
  ("boat", "boat"),
  ("jet ski", "boat"),
  ("seasonal boat rental", "boat"),
  ("snow plowing", "snow"),
  ("winter boat storage", "snow"),
  ("orchard", "harvest"),
  ("homeowners", "uniform"),
]

table year_weights(curve: Str) -> [Int; 12] {
  "boat"    => [0, 0, 200, 600, 1400, 2000, 2200, 2000, 1100, 400, 100, 0]
  "snow"    => [3000, 2500, 1000, 0, 0, 0, 0, 0, 0, 0, 1000, 2500]
  "harvest" => [200, 200, 300, 500, 700, 800, 900, 1400, 2200, 1900, 700, 200]
  else      => [834, 833, 833, 834, 833, 833, 834, 833, 833, 834, 833, 833]
}

fn Written.description(self) -> Text {
  @clauses.map(words => " {words.map(word => word.text).join(" ")} ").join(";")
}

fn Written.weights(self, curve: Str) -> List<Int> {
  List.filled_by(@months, at => year_weights(curve)[(@month - 1 + at) % 12])
}

fn negates(text: Str) -> Bool {
  text.contains(" not seasonal ") or text.contains(" year round ")
}

// Returns none if no phrase matches.
fn chosen_curve(text: Str) -> Text? {
  for clause in text.split(';') {
    if negates(clause)
        and risks.any(((phrase, curve)) => curve != "uniform" and clause.contains(" {phrase} ")) {
      return "uniform"
    }
  }

  var best: Text? = if negates(text) { "uniform" } else { none }, best_size = 0
  for at in 0..text.size {
    for (phrase, curve) in risks {
      if text[at..].starts_with(" {phrase} ") and phrase.size > best_size {
        best = curve
        best_size = phrase.size
      }
    }
  }

  best
}

// Rounds each share down, and then hands out the leftover cents one at a time.
fn shares(cents: Int, weights: [Int]) -> List<Int> {
  var earned = weights.map(weight => cents.abs() * weight / weights.sum())
  var lost = weights.map(weight => cents.abs() * weight % weights.sum())
  while earned.sum() < cents.abs() {
    neediest = lost.find_max_by(amount => amount) else panic("a term has a month")
    earned[neediest] += 1
    lost[neediest] = -1
  }

  earned.map(amount => amount * cents.sign())
}

fn dollars(cents: Int) -> Text {
  "{if cents < 0 { "-" } else { "" }}{cents.abs() / 100}.{(cents.abs() % 100).zero_pad(2)}"
}

// What the model expects of each table, with the cells of a row joined by spaces.
data Expected {
  curves: List<Text> = [],
  review: List<Text> = [],
  schedule: List<Text> = [],
  totals: List<Text> = [],
}

fn model(book: [Written]) -> Expected {
  var expected = Expected {}, sums = Map<(Text, Int), [Int; 12]>()
  for id, policy in book {
    chosen = chosen_curve(policy.description())
    var curve = chosen else "uniform"
    is_out_of_season = policy.weights(curve).sum() == 0
    if is_out_of_season { curve = "uniform" }
    if is_out_of_season or chosen is none { expected.review.push("{id}") }
    expected.curves.push("{id} {curve}")

    for at, cents in shares(policy.cents, policy.weights(curve)) {
      year = 2027 + (policy.month - 1 + at) / 12
      month = (policy.month - 1 + at) % 12
      expected.schedule.push(
        "{id} {policy.line.name} {year}-{(month + 1).zero_pad(2)} {dollars(cents)}"
      )
      sums.get_or_insert((Text(policy.line.name), year), [0; 12])[month] += cents
    }
  }

  for key in sums.keys().sorted() {
    expected.totals.push(
      "{key.0} {key.1} {sums[key].map(dollars).join(" ")} {dollars(sums[key].sum())}"
    )
  }

  expected
}

fn printed_rows(table: Str) -> List<List<Text>> {
  result = run_command("--curves curves --phrases phrases --csv {table} policies")
  expect result.exit_code == 0
  copy csv.rows(result.stdout, ',')[1..]
}

test "every table matches the model" (book: List<Written>) with scenarios {
  var input = Text(samples.policies_header)
  for id, policy in book {
    input.add("{id},{policy.line.name},2027-{policy.month.zero_pad(2)}-28,{policy.months},")
    input.add("{dollars(policy.cents)},\"{policy.description()}\"\n")
  }

  expected = model(book)
  scenarios.run(
    main.main,
    autostart: false,
    files: [("curves", samples.curves_csv), ("phrases", samples.phrases_csv), ("policies", input)],
    () => {
      expect printed_rows("policies").map(row => "{row[0]} {row[3]}") == expected.curves
      expect printed_rows("review").map(row => row[0]) == expected.review
      expect printed_rows("schedule").map(row => row.join(" ")) == expected.schedule
      expect printed_rows("totals").map(row => row.join(" ")) == expected.totals
    },
  )
}
