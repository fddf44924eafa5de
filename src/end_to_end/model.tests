// Compares the whole program with a slow model. The model is written from the rules, and calls
// none of the program's code.
import csv
import random
import server/scenarios { write_file }
import ../test_helpers/descriptions { Description }
import ../test_helpers/running { run, with_files, with_tool }
import ../test_helpers/samples
import ../test_helpers/splitting

type Line = auto | marine
type Year = Int where 2026 <= it <= 2029
type Month = Int where 1 <= it <= 12
type Months = Int where 1 <= it <= 40

// `when` picks one of the policy's months.
data Change { when: u8, cents: i32 }
data Ending { when: u8, refunded_cents: u32? }

data Written {
  line: Line,
  year: Year,
  month: Month,
  months: Months,
  cents: i32,
  description: Description,
  endorsements: List<Change>,
  cancellation: Ending?,
  own_curve: u8?,  // Picks one of the curves.
}

// Returns a policy month as 2027-01.
fn Written.month_name(self, at: Int) -> Text {
  "{@year + (@month - 1 + at) / 12}-{((@month - 1 + at) % 12 + 1).zero_pad(2)}"
}

fn Written.last_month(self) -> Int {
  if @cancellation is some(ending) { Int(ending.when) % @months } else { @months - 1 }
}

// Returns the endorsements, each with its policy month. The last is raised if they'd take the
// premium below zero. That would be refused, which changes.tests tries.
fn Written.endorsed(self) -> List<(Int, Int)> {
  var endorsed =
    @endorsements.map(change => (Int(change.when) % (@last_month() + 1), Int(change.cents)))
  total = @cents + endorsed.sum(((_, cents)) => cents)
  if @cents >= 0 and total < 0 { endorsed[endorsed.size - 1].1 -= total }
  endorsed
}

// Returns the refund that's typed, if any. A larger one would be refused, which changes.tests
// tries.
fn Written.refunded(self) -> Int? {
  most = max(@cents + @endorsed().sum(((_, cents)) => cents), 0)
  min(Int(try @cancellation?.refunded_cents), most)
}

// A phrase as the list spells it, and as its plain words. One that negates has no curve.
data Listed { text: Text, words: Text, curve: Text? }
data Lists { curves: List<(Text, [Int; 12])>, phrases: List<Listed> }

const built_in = Lists {
  curves: [("uniform", [834, 833, 833, 834, 833, 833, 834, 833, 833, 834, 833, 833])],
  phrases: [
    Listed { text: "not seasonal", words: "not seasonal", curve: none },
    Listed { text: "year-round", words: "year round", curve: none },
  ],
}

// The example's curves, and those of its phrases that a generated description can hold.
fn example_lists() -> Lists {
  var lists = built_in
  lists.curves.push(("boat", [0, 0, 200, 600, 1400, 2000, 2200, 2000, 1100, 400, 100, 0]))
  lists.curves.push(("snow", [3000, 2500, 1000, 0, 0, 0, 0, 0, 0, 0, 1000, 2500]))
  lists.curves.push(("harvest", [200, 200, 300, 500, 700, 800, 900, 1400, 2200, 1900, 700, 200]))
  lists.phrases.push(Listed { text: "all year", words: "all year", curve: none })
  for (text, curve) in [
    ("boat", "boat"),
    ("jet ski", "boat"),
    ("seasonal boat rental", "boat"),
    ("snow plowing", "snow"),
    ("winter boat storage", "snow"),
    ("orchard", "harvest"),
    ("homeowners", "uniform"),
  ] {
    lists.phrases.push(Listed { text, words: text, curve: Text(curve) })
  }

  lists
}

fn Lists.weights(self, curve: Str, policy: Written) -> List<Int> {
  (_, year) = @curves.first_where(((name, _)) => name == curve) else panic("it's listed")
  List.filled_by(policy.months, at => year[(policy.month - 1 + at) % 12])
}

// Returns the curve that's typed for a policy, if any. One with no weight in the term would be
// refused, which policies.tests tries.
fn Lists.own_curve(self, policy: Written) -> Text? {
  usable = @curves.filter(((name, _)) => @weights(name, policy).sum() > 0)
  usable[Int(try policy.own_curve) % usable.size].0
}

// Returns whether the end of a plain clause's `words` denies a negating phrase that comes next.
fn denies(words: [Str]) -> Bool {
  for word in reverse words.last_items(2) {
    if word == "not" { return true }
    if descriptions.symbols.has(word) { return false }
  }

  false
}

// A phrase, and the bytes of its clause that it covers.
data Place { phrase: Listed, from: Int, to: Int, is_denied: Bool }

// Returns the phrases in a plain clause, by where they end. Of two that end together, the longer
// comes first.
fn Lists.places_in(self, clause: Str) -> List<Place> {
  longest_first = @phrases.sorted_by(phrase => -phrase.words.size)
  var found = List<Place>()
  for end in 0..=clause.size {
    for phrase in longest_first {
      before = clause.bytes[..end].strip_suffix(" {phrase.words} ") else continue
      is_denied = phrase.curve is none and denies(before.utf8_lossy().words().list())
      found.push(Place { phrase, from: before.size, to: end, is_denied })
    }
  }

  found
}

fn longest(phrases: [Listed]) -> Listed? {
  var best: Listed? = none
  for phrase in phrases {
    if phrase.words.char_count() > (best?.words.char_count() else 0) { best = phrase }
  }

  best
}

data Verdict { curve: Text = "uniform", phrase: Text = "", reason: Text }

fn Lists.verdict_on(self, description: Description) -> Verdict {
  var all_found = List<Listed>()
  for clause in description.plain() {
    found = @places_in(clause).filter(place => not place.is_denied).map(place => place.phrase)
    seasons = found.filter(phrase => (phrase.curve else "uniform") != "uniform")
    if found.first_where(phrase => phrase.curve is none) is some(negation)
        and longest(seasons) is some(seasonal) {
      return Verdict { phrase: negation.text, reason: "overrides {seasonal.text}" }
    }

    all_found.extend(found)
  }

  if longest(all_found.filter(phrase => phrase.curve is not none)) is some(risk)
      and risk.curve is some(curve) {
    return Verdict { curve, phrase: risk.text, reason: "longest match" }
  }

  negation = all_found.first() else return Verdict { reason: "no phrase matched" }
  Verdict { phrase: negation.text, reason: "negating phrase alone" }
}

// Returns the verdict that's reported, once the policy's own curve and its term have had their say.
fn Lists.final_verdict(self, policy: Written) -> Verdict {
  verdict = @verdict_on(policy.description)
  if @own_curve(policy) is some(curve)
      and (curve == "uniform" or not verdict.reason.starts_with("overrides")) {
    return Verdict { curve, reason: "set by hand" }
  }

  if @weights(verdict.curve, policy).sum() > 0 { return verdict }
  Verdict { phrase: verdict.phrase, reason: "{verdict.curve} has no weight in the term" }
}

// Returns the first phrase that points away from a longest match, and isn't inside a risk phrase.
fn Lists.disagreeing_phrase(self, description: Description, verdict: Verdict) -> Text? {
  if verdict.reason != "longest match" { return none }
  for clause in description.plain() {
    places = @places_in(clause)
    for place in places {
      is_inside = places.any(other => {
        other != place
          and other.phrase.curve is not none
          and other.from <= place.from
          and place.to <= other.to
      })

      if not is_inside and (place.phrase.curve else "uniform") != verdict.curve {
        return place.phrase.text
      }
    }
  }

  none
}

fn Lists.review_reason(self, policy: Written, verdict: Verdict) -> Text? {
  if @own_curve(policy) is some(curve) {
    if verdict.reason == "set by hand" { return none }
    return "{curve} is set by hand but overridden"
  }

  if verdict.reason.ends_with("has no weight in the term") or verdict.phrase == "" {
    return verdict.reason
  }

  if @weights(verdict.curve, policy).sum() / policy.months < 200 {
    return "{verdict.curve} has little weight in the term"
  }

  "also matches {try @disagreeing_phrase(policy.description, verdict)}"
}

// Rounds each share down, and then hands out the leftover cents one at a time.
fn shares(cents: Int, weights: [Int]) -> List<Int> {
  var earned = weights.map(weight => cents.abs() * weight / weights.sum())
  var lost = weights.map(weight => cents.abs() * weight % weights.sum())
  while earned.sum() < cents.abs() {
    neediest = lost.find_max_by(amount => amount) else panic("a term has a month")
    earned[neediest] += 1
    lost[neediest] = -1
  }

  earned.map(amount => amount * cents.sign())
}

// What's written and what's earned in each of a policy's months.
data Amounts { written: List<Int>, earned: List<Int> }

fn Lists.amounts(self, curve: Str, policy: Written) -> Amounts {
  var written = List.filled(policy.months, 0)
  var earned = shares(policy.cents, @weights(curve, policy))
  written[0] = policy.cents
  for (from, cents) in policy.endorsed() {
    used = if @weights(curve, policy)[from..].sum() == 0 { "uniform" } else { curve }
    for at, share in shares(cents, @weights(used, policy)[from..]) { earned[from + at] += share }
    written[from] += cents
  }

  if policy.cancellation is not none {
    last = policy.last_month()
    unearned = written.sum() - earned[..last].sum()
    refunded = policy.refunded() else unearned
    written[last] -= refunded
    earned[last] = unearned - refunded
    earned.truncate(last + 1)
  }

  Amounts { written, earned }
}

fn dollars(cents: Int) -> Text {
  "{if cents < 0 { "-" } else { "" }}{cents.abs() / 100}.{(cents.abs() % 100).zero_pad(2)}"
}

// All that the model decides about one policy.
data Outcome { id: Int, policy: Written, verdict: Verdict, review_reason: Text?, amounts: Amounts }

fn Lists.outcome(self, id: Int, policy: Written) -> Outcome {
  verdict = @final_verdict(policy)
  review_reason = @review_reason(policy, verdict)
  Outcome { id, policy, verdict, review_reason, amounts: @amounts(verdict.curve, policy) }
}

// What one policy writes and earns in a month, such as 2027-01. Months sort as their names do.
data Posting { id: Int, line: Text, month: Text, written: Int, earned: Int }

fn Outcome.postings(self) -> List<Posting> {
  List.filled_by(@amounts.earned.size, at => Posting {
    id: @id,
    line: @policy.line.name,
    month: @policy.month_name(at),
    written: @amounts.written[at],
    earned: @amounts.earned[at],
  })
}

// What the model expects of each table, with the cells of a row joined by |.
data Expected {
  policies: List<Text>,
  review: List<Text>,
  schedule: List<Text>,
  totals: List<Text>,
  all_lines: List<Text>,
  as_of: Text,
  reserve: List<Text>,
  whole_reserve: Text,
}

fn model(lists: Lists, book: [Written], as_of: Str) -> Expected {
  outcomes = List.filled_by(book.size, id => lists.outcome(id, book[id]))
  postings = outcomes.flat_map(outcome => outcome.postings())
  by_line = postings.group_by(posting => posting.line)
  lines = by_line.keys().sorted()
  Expected {
    policies: outcomes.map(policy_row),
    review: outcomes.filter_map(review_row),
    schedule: postings.map(schedule_row),
    totals: lines.flat_map(line => total_rows(line, by_line[line])),
    all_lines: total_rows("All lines", postings),
    as_of,
    reserve: lines.map(line => reserve_row(line, by_line[line], as_of)),
    whole_reserve: reserve_row("All lines", postings, as_of),
  }
}

fn policy_row(outcome: Outcome) -> Text {
  Verdict { curve, phrase, reason } = outcome.verdict
  net = dollars(outcome.amounts.written.sum())
  "{outcome.id}|{outcome.policy.line.name}|{net}|{curve}|{phrase}|{reason}"
}

fn review_row(outcome: Outcome) -> Text? {
  "{outcome.id}|{try outcome.review_reason}|{one_line(outcome.policy.description.typed())}"
}

fn schedule_row(posting: Posting) -> Text {
  "{posting.id}|{posting.line}|{posting.month}|{dollars(posting.earned)}"
}

fn reserve_row(line: Str, postings: [Posting], as_of: Str) -> Text {
  during = postings.filter(posting => posting.month == as_of)
  cents = [
    postings
      .filter(posting => posting.month < as_of)
      .sum(posting => posting.written - posting.earned),
    during.sum(posting => posting.written),
    during.sum(posting => posting.earned),
    postings
      .filter(posting => posting.month <= as_of)
      .sum(posting => posting.written - posting.earned),
  ]
  "{line}|{cents.map(dollars).join("|")}"
}

fn total_rows(line: Str, postings: [Posting]) -> List<Text> {
  by_year = postings.group_by(posting => Text(posting.month[..4]))
  by_year.keys().sorted().map(year => {
    cents = List.filled_by(12, at => {
      month = "{year}-{(at + 1).zero_pad(2)}"
      by_year[year].filter(posting => posting.month == month).sum(posting => posting.earned)
    })

    "{line}|{year}|{cents.map(dollars).join("|")}|{dollars(cents.sum())}"
  })
}

fn one_line(text: Str) -> Text {
  text.replace("\u{a0}", " ").replace("\u{b}", " ").words().list().join(" ")
}

// The lines of the report for people, without the spaces that line up its columns.
fn Expected.report(self) -> List<Text> {
  months = "jan feb mar apr may jun jul aug sep oct nov dec"
  sections = [
    section("Policies", "policy line premium curve phrase reason", @policies),
    section("Earned by line of business", "line year {months} total", @totals + @all_lines),
    section("For review", "policy reason description", @review),
    section(
      "Reserve at {@as_of}",
      "line opening written earned closing",
      @reserve + [@whole_reserve],
    ),
  ]
  sections.join("\n\n").lines().map(line => one_line(line.replace("|", " ")))
}

fn section(title: Str, headings: Str, rows: [Text]) -> Text {
  if rows.is_empty() { "{title}: none" } else { "{title}\n{headings}\n{rows.join("\n")}" }
}

fn printed(options: Str) -> Text {
  result = run("{options} first.csv second.csv")
  expect result.exit_code == 0
  result.stdout
}

fn printed_rows(table: Str, options: Str) -> List<Text> {
  csv.rows(printed("--csv {table} {options}"), ',')[1..]
    .map(row => row.map(csv.unescape_formula).join("|"))
}

fn quoted_cell(cell: Str) -> Text { "\"{cell.replace("\"", "\"\"")}\"" }

// The file has a `curve` column only if one of its policies needs it.
fn policies_csv(lists: Lists, book: [Written], from: Int, to: Int) -> Text {
  has_column = book[from..to].any(policy => policy.own_curve is not none)
  var input = Text(if has_column { samples.header_with_curve } else { samples.policies_header })
  for id in from..to {
    policy = book[id]
    input.add("{id},{policy.line.name},{policy.month_name(0)}-28,{policy.months},")
    input.add("{dollars(policy.cents)},{quoted_cell(policy.description.typed())}")
    if has_column { input.add(", {lists.own_curve(policy) else ""}") }
    input.add("\n")
  }

  input
}

fn change_rows(book: [Written]) -> List<Text> {
  var rows = List<Text>()
  for id, policy in book {
    for (at, cents) in policy.endorsed() {
      rows.push("{id},{policy.month_name(at)}-15,endorsement,{dollars(cents)}")
    }

    if policy.cancellation is not none {
      premium = policy.refunded().map(cents => dollars(-cents)) else ""
      rows.push("{id},{policy.month_name(policy.last_month())}-01,cancellation,{premium}")
    }
  }

  var rng = random.new(rows.size)
  rng.shuffle(edit rows)
  rows
}

// Writes the first half of the book as first.csv, and the rest as second.csv.
fn write_book(lists: Lists, book: [Written]) {
  write_file("first.csv", policies_csv(lists, book, 0, book.size / 2))
  write_file("second.csv", policies_csv(lists, book, book.size / 2, book.size))
}

fn check_tables(
  curves_csv: Str,
  phrases_csv: Str,
  lists: Lists,
  book: [Written],
  when: u8,
  cuts: [u8],
) {
  // The reserve's month is near the first policy's own, so that there's usually something in it.
  as_of = book.first().map(policy => policy.month_name(Int(when) % (policy.last_month() + 3)))
    else "2027-06"
  expected = model(lists, book, as_of)
  with_files([("curves.csv", curves_csv), ("phrases.csv", phrases_csv)], () => {
    write_book(lists, book)
    changes = splitting.write_parts(splitting.split(change_rows(book), cuts))
    expect printed_rows("policies", changes) == expected.policies
    expect printed_rows("review", changes) == expected.review
    expect printed_rows("schedule", changes) == expected.schedule
    expect printed_rows("totals", changes) == expected.totals
    expect printed_rows("reserve", "{changes} --as-of {as_of}") == expected.reserve
    expect printed("{changes} --as-of {as_of}").lines().map(one_line) == expected.report()
  })
}

test "every table matches the model" (book: List<Written>, when: u8, cuts: splitting.Cuts)
    with scenarios {
  check_tables(samples.curves_csv, samples.phrases_csv, example_lists(), book, when, cuts)
}

// Returns the rows of a table that are about any policy but one.
fn rows_apart_from(id: Int, table: Str) -> List<Text> {
  printed_rows(table, "").filter(row => not row.starts_with("{id}|"))
}

test "setting one policy's curve leaves every other policy's rows alone" (
  others: List<Written>,
  reviewed: Written,
  position: u8,
  own_curve: u8,
) with scenarios {
  id = Int(position) % (others.size + 1)
  with_tool(() => {
    var reports = List<List<Text>>()
    for pick in [none, own_curve] {
      book = others[..id] + [Written { ..reviewed, own_curve: pick }] + others[id..]
      write_book(example_lists(), book)
      reports.push(["policies", "schedule", "review"].flat_map(table => rows_apart_from(id, table)))
    }

    expect reports[0] == reports[1]
  })
}

// A curve, as the points that some months are given. Its peak gets whatever is left of 10,000.
type Points = Int where 0 <= it <= 4000
data Shape { given: List<(Month, Points)>, peak: Month }

fn Shape.weights(self) -> [Int; 12] {
  var weights: [Int; 12] = [0; 12]
  for (month, points) in @given { weights[month - 1] += min(points, 10_000 - weights.sum()) }
  weights[@peak - 1] += 10_000 - weights.sum()
  weights
}

// A phrase, as a run of words from one of the descriptions, so that it's sure to match somewhere.
type Effect = spring | summer | winter | uniform | negating
type WordCount = Int where 1 <= it <= 4
data Excerpt { clause: u8, first_word: u8, word_count: WordCount, effect: Effect, is_loud: Bool }

fn Excerpt.listed(self, clauses: [Text]) -> Listed {
  rest = clauses[Int(@clause) % clauses.size].words().list()
  words = rest[Int(@first_word) % rest.size..].first_items(@word_count).join(" ")
  Listed {
    text: if @is_loud { words.upper_ascii().replace(" ", "-") } else { words },
    words,
    curve: if @effect is :negating { none } else { Text(@effect.name) },
  }
}

test "every table matches the model, whatever the curves and phrases" (
  shapes: [Shape; 3],
  excerpts: [Excerpt; 10],
  book: List<Written>,
  when: u8,
  cuts: splitting.Cuts,
) with scenarios {
  var lists = built_in, curves_csv = "curve,jan,feb,mar,apr,may,jun,jul,aug,sep,oct,nov,dec\n"
  for at, shape in shapes {
    name = Text(Effect.all[at].name)
    curves_csv.add("{name},{shape.weights().map(weight => "{weight}").join(",")}\n")
    lists.curves.push((name, shape.weights()))
  }

  var phrases_csv = "phrase,kind,curve\n"
  clauses = book.flat_map(policy => policy.description.plain())
  for excerpt in excerpts {
    if clauses.is_empty() { break }
    phrase = excerpt.listed(clauses)
    if lists.phrases.first_where(other => other.words == phrase.words) is some(first) {
      // A second meaning is a mistake in the file, which phrases.tests tries.
      if first.curve != phrase.curve { continue }
    } else {
      lists.phrases.push(phrase)
    }

    meaning = if phrase.curve is some(curve) { "risk,{curve}" } else { "negating," }
    phrases_csv.add("{quoted_cell(phrase.text)},{meaning}\n")
  }

  check_tables(curves_csv, phrases_csv, lists, book, when, cuts)
}
