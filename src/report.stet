// Lays the results out as tables.
import csv
import time
import unicode
import ./assessing { Assessment, Doubt, Listing }
import ./curves { Curve }
import ./earning
import ./reserve { Movement }
import ./totals { Calendar }

pub type TableName = policies | schedule | totals | review | reserve

type Kind = words | figures
data Column { heading: Text, kind: Kind }
data Table { columns: List<Column>, rows: List<List<Text>> }

// Returns the report for a person to read.
pub fn as_text(assessments: [Assessment], as_of: time.YearMonth?) -> Text {
  var sections: List<Text> = [
    section("Policies", policies_table(assessments)),
    section("Earned by line of business", totals_table(assessments, with_all_lines: true)),
    section("For review", review_table(assessments)),
  ]
  if as_of is some(month) {
    sections.push(
      section("Reserve at {month}", reserve_table(assessments, month, with_all_lines: true))
    )
  }

  sections.join("\n")
}

// Returns one table as CSV. A cell that a spreadsheet would run as a formula gets a ' before it.
pub fn as_csv(assessments: [Assessment], name: TableName, as_of: time.YearMonth?) -> Text {
  table = match name {
    :policies => policies_table(assessments)
    :schedule => schedule_table(assessments)
    :totals => totals_table(assessments, with_all_lines: false)  // So that a column can be summed.
    :review => review_table(assessments)
    :reserve => {
      month = as_of else panic("the options have --as-of if they ask for the reserve")
      reserve_table(assessments, month, with_all_lines: false)
    }
  }

  var writer = csv.Writer.for_people(',', line_ending: :lf)
  writer.write_row(table.headings())
  for row in table.rows { writer.write_row(row) }
  writer.take_text()
}

fn section(title: Str, table: Table) -> Text {
  if table.rows.is_empty() { return "{title}: none\n" }

  alignments = table.columns.map(column => {
    if column.kind is :figures { unicode.Align.right } else { unicode.Align.left }
  })

  "{title}\n" + unicode.format_table([table.headings()] + table.rows, alignments)
}

fn Table.headings(self) -> List<Text> { @columns.map(column => column.heading) }

fn words(heading: Str) -> Column { Column { heading, kind: :words } }
fn figures(heading: Str) -> Column { Column { heading, kind: :figures } }

fn policies_table(assessments: [Assessment]) -> Table {
  // Each policy has a row, with the curve that it earned by and the phrase that was chosen.
  claim result.rows.size == assessments.size and every at, assessment in assessments {
    result.rows[at] is [id, _, _, curve, phrase, _]
      and id == assessment.policy.id
      and curve == assessment.curve.name
      and phrase == (assessment.choice.phrase?.text else "")
  }

  Table {
    columns: [
      words("policy"),
      words("line"),
      figures("premium"),
      words("curve"),
      words("phrase"),
      words("reason"),
    ],
    rows: assessments.map(policy_row),
  }
}

fn policy_row(assessment: Assessment) -> List<Text> {
  policy = assessment.policy
  phrase = assessment.choice.phrase?.text else ""
  premium = assessment.ledger.net_premium()
  reason = reason_for_curve(assessment)
  [policy.id, policy.line, premium.text(), assessment.curve.name, phrase, reason]
}

fn schedule_table(assessments: [Assessment]) -> Table {
  var rows = List<List<Text>>()
  for assessment in assessments {
    policy = assessment.policy
    for at, amount in assessment.ledger.earned {
      rows.push([policy.id, policy.line, "{policy.term.month(at)}", amount.text()])
    }
  }

  Table { columns: [words("policy"), words("line"), words("month"), figures("earned")], rows }
}

fn totals_table(assessments: [Assessment], with_all_lines: Bool) -> Table {
  sums = totals.add_up(assessments)
  var rows = List<List<Text>>()
  for line in sums.by_line.keys().sorted() { rows.append(calendar_rows(line, sums.by_line[line])) }
  if with_all_lines { rows.append(calendar_rows("All lines", sums.all_lines)) }

  labels: List<Column> = [words("line"), figures("year")]
  Table { columns: labels + curves.month_names.map(figures) + [figures("total")], rows }
}

fn calendar_rows(line: Str, calendar: Calendar) -> List<List<Text>> {
  calendar.years.keys().sorted().map(year => {
    amounts = calendar.years[year]
    labels: List<Text> = [line, "{year}"]
    labels + amounts.map(amount => amount.text()) + [amounts.sum().text()]
  })
}

fn reserve_table(assessments: [Assessment], month: time.YearMonth, with_all_lines: Bool) -> Table {
  sums = reserve.add_up(assessments, month)
  var rows = sums.by_line.keys().sorted().map(line => reserve_row(line, sums.by_line[line]))
  if with_all_lines { rows.push(reserve_row("All lines", sums.all_lines)) }

  Table {
    columns: [
      words("line"),
      figures("opening"),
      figures("written"),
      figures("earned"),
      figures("closing"),
    ],
    rows,
  }
}

fn reserve_row(line: Str, movement: Movement) -> List<Text> {
  [
    line,
    movement.opening.text(),
    movement.written.text(),
    movement.earned.text(),
    movement.closing.text(),
  ]
}

fn review_table(assessments: [Assessment]) -> Table {
  spec listed = assessing.for_review(assessments)
  claim result.rows.size == listed.size
    and every at, listing in listed { result.rows[at].first() == listing.assessment.policy.id }

  Table {
    columns: [words("policy"), words("reason"), words("description")],
    rows: assessing.for_review(assessments).map(review_row),
  }
}

fn review_row(listing: Listing) -> List<Text> {
  policy = listing.assessment.policy
  on_one_line = unicode.words(policy.description).join(" ")
  [policy.id, reason_for_review(listing.doubt), on_one_line]
}

fn reason_for_review(doubt: Doubt) -> Text {
  match doubt {
    :overridden(curve) => "{curve.name} is set by hand but overridden"
    :no_match => no_phrase_matched
    :no_weight(curve) => no_weight_in_term(curve)
    :little_weight(curve) => "{curve.name} has little weight in the term"
    :disagreeing_phrase(phrase) => "also matches {phrase.text}"
  }
}

fn reason_for_curve(assessment: Assessment) -> Text {
  choice = assessment.choice
  if earning.has_no_weight(choice.curve, assessment.policy.term) {
    return no_weight_in_term(choice.curve)
  }

  match choice.reason {
    :longest_match => "longest match"
    :overrides(seasonal) => "overrides {seasonal.text}"
    :only_negation => "negating phrase alone"
    :no_match => no_phrase_matched
    :set_by_hand => "set by hand"
  }
}

// The policies table and the review table word these two reasons alike.
const no_phrase_matched = "no phrase matched"
fn no_weight_in_term(curve: Curve) -> Text { "{curve.name} has no weight in the term" }
