// Compares the whole program with a slow model. The model is written from the rules, and calls
// none of the program's code.
import csv
import server/scenarios { run_command }
import ./main
import ./samples

// There are few words, so that phrases often form, overlap and share a clause.
table Word   | text: Str {
  boat       | "boat"
  boathouse  | "boathouse"
  plowing    | "snow plowing"
  storage    | "winter boat storage"
  seasonal   | "seasonal"
  rental     | "boat rental"
  negated    | "not"
  year_round | "year round"
  orchard    | "orchard"
  jet_ski    | "jet ski"
  homeowners | "homeowners"
  comma      | ","
}

type Line = auto | marine
type Month = Int where 1 <= it <= 12
type Months = Int where 1 <= it <= 26
data Written { line: Line, month: Month, months: Months, cents: i32, clauses: [List<Word>; 3] }

// The example's phrases that those words can form, with their curves.
const risks: [(Str, Str); 7] = [
  ("boat", "boat"),
  ("jet ski", "boat"),
  ("seasonal boat rental", "boat"),
  ("snow plowing", "snow"),
  ("winter boat storage", "snow"),
  ("orchard", "harvest"),
  ("homeowners", "uniform"),
]

table year_weights(curve: Str) -> [Int; 12] {
  "boat"    => [0, 0, 200, 600, 1400, 2000, 2200, 2000, 1100, 400, 100, 0]
  "snow"    => [3000, 2500, 1000, 0, 0, 0, 0, 0, 0, 0, 1000, 2500]
  "harvest" => [200, 200, 300, 500, 700, 800, 900, 1400, 2200, 1900, 700, 200]
  else      => [834, 833, 833, 834, 833, 833, 834, 833, 833, 834, 833, 833]
}

fn Written.description(self) -> Text {
  @clauses.map(words => " {words.map(word => word.text).join(" ")} ").join(";")
}

fn Written.weights(self, curve: Str) -> List<Int> {
  List.filled_by(@months, at => year_weights(curve)[(@month - 1 + at) % 12])
}

const negations: [(Str, Str); 2] = [("not seasonal", "not seasonal"), ("year round", "year-round")]

data Verdict { curve: Text = "uniform", phrase: Text = "", reason: Text }

fn first_negation(text: Str) -> Text? {
  for at in 0..text.size {
    for (words, phrase) in negations {
      if text[at..].starts_with(" {words} ") { return Text(phrase) }
    }
  }

  none
}

fn longest_risk(text: Str, only_seasonal: Bool) -> Verdict? {
  var best: Verdict? = none
  for at in 0..text.size {
    for (phrase, curve) in risks {
      if only_seasonal and curve == "uniform" { continue }
      if text[at..].starts_with(" {phrase} ") and phrase.size > (best?.phrase.size else 0) {
        best = Verdict { curve, phrase, reason: "longest match" }
      }
    }
  }

  best
}

fn verdict_on(text: Str) -> Verdict {
  for clause in text.split(';') {
    if first_negation(clause) is some(phrase) and longest_risk(clause, true) is some(seasonal) {
      return Verdict { phrase, reason: "overrides {seasonal.phrase}" }
    }
  }

  if longest_risk(text, false) is some(longest) { return longest }
  phrase = first_negation(text) else return Verdict { reason: "no phrase matched" }
  Verdict { phrase, reason: "negating phrase alone" }
}

// Rounds each share down, and then hands out the leftover cents one at a time.
fn shares(cents: Int, weights: [Int]) -> List<Int> {
  var earned = weights.map(weight => cents.abs() * weight / weights.sum())
  var lost = weights.map(weight => cents.abs() * weight % weights.sum())
  while earned.sum() < cents.abs() {
    neediest = lost.find_max_by(amount => amount) else panic("a term has a month")
    earned[neediest] += 1
    lost[neediest] = -1
  }

  earned.map(amount => amount * cents.sign())
}

fn dollars(cents: Int) -> Text {
  "{if cents < 0 { "-" } else { "" }}{cents.abs() / 100}.{(cents.abs() % 100).zero_pad(2)}"
}

// What the model expects of each table, with the cells of a row joined by |.
data Expected {
  policies: List<Text> = [],
  review: List<Text> = [],
  schedule: List<Text> = [],
  totals: List<Text> = [],
  all_lines: List<Text> = [],
}

fn model(book: [Written]) -> Expected {
  var expected = Expected {}
  var by_line = Map<(Text, Int), [Int; 12]>(), all_lines = Map<(Text, Int), [Int; 12]>()
  for id, policy in book {
    var verdict = verdict_on(policy.description())
    is_out_of_season = policy.weights(verdict.curve).sum() == 0
    if is_out_of_season {
      verdict = Verdict {
        phrase: verdict.phrase,
        reason: "{verdict.curve} has no weight in the term",
      }
    }

    line = Text(policy.line.name)
    expected.policies.push(
      "{id}|{line}|{dollars(policy.cents)}|{verdict.curve}|{verdict.phrase}|{verdict.reason}"
    )
    if is_out_of_season or verdict.phrase == "" {
      expected.review.push("{id}|{verdict.reason}|{one_line(policy.description())}")
    }

    for at, cents in shares(policy.cents, policy.weights(verdict.curve)) {
      year = 2027 + (policy.month - 1 + at) / 12
      month = (policy.month - 1 + at) % 12
      expected.schedule.push("{id}|{line}|{year}-{(month + 1).zero_pad(2)}|{dollars(cents)}")
      by_line.get_or_insert((line, year), [0; 12])[month] += cents
      all_lines.get_or_insert((Text("All lines"), year), [0; 12])[month] += cents
    }
  }

  Expected { ..expected, totals: total_rows(by_line), all_lines: total_rows(all_lines) }
}

fn total_rows(sums: Map<(Text, Int), [Int; 12]>) -> List<Text> {
  sums.keys().sorted().map(key => {
    "{key.0}|{key.1}|{sums[key].map(dollars).join("|")}|{dollars(sums[key].sum())}"
  })
}

fn one_line(text: Str) -> Text { text.words().list().join(" ") }

// The lines of the report for people, without the spaces that line up its columns.
fn Expected.report(self) -> List<Text> {
  months = "jan feb mar apr may jun jul aug sep oct nov dec"
  sections = [
    section("Policies", "policy line premium curve phrase reason", @policies),
    section("Earned by line of business", "line year {months} total", @totals + @all_lines),
    section("For review", "policy reason description", @review),
  ]
  sections.join("\n\n").lines().map(line => one_line(line.replace("|", " ")))
}

fn section(title: Str, headings: Str, rows: [Text]) -> Text {
  if rows.is_empty() { "{title}: none" } else { "{title}\n{headings}\n{rows.join("\n")}" }
}

fn printed(options: Str) -> Text {
  result = run_command("--curves curves --phrases phrases {options}policies")
  expect result.exit_code == 0
  result.stdout
}

fn printed_rows(table: Str) -> List<Text> {
  csv.rows(printed("--csv {table} "), ',')[1..].map(row => row.map(csv.unescape_formula).join("|"))
}

test "every table matches the model" (book: List<Written>) with scenarios {
  var input = Text(samples.policies_header)
  for id, policy in book {
    input.add("{id},{policy.line.name},2027-{policy.month.zero_pad(2)}-28,{policy.months},")
    input.add("{dollars(policy.cents)},\"{policy.description()}\"\n")
  }

  expected = model(book)
  scenarios.run(
    main.main,
    autostart: false,
    files: [("curves", samples.curves_csv), ("phrases", samples.phrases_csv), ("policies", input)],
    () => {
      expect printed_rows("policies") == expected.policies
      expect printed_rows("review") == expected.review
      expect printed_rows("schedule") == expected.schedule
      expect printed_rows("totals") == expected.totals
      expect printed("").lines().map(one_line) == expected.report()
    },
  )
}
