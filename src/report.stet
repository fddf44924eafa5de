// Lays the results out as tables.
import unicode
import ./assessing { Assessment }

type Kind = words | figures
data Column { heading: Text, kind: Kind = :words }
data Table { columns: List<Column>, rows: List<List<Text>> }

// Returns the report for a person to read.
pub fn as_text(assessments: [Assessment]) -> Text {
  sections: List<Text> = [
    section("Policies", policies_table(assessments)),
    section("For review", review_table(assessments)),
  ]
  sections.join("\n")
}

fn section(title: Str, table: Table) -> Text {
  if table.rows.is_empty() { return "{title}: none\n" }

  alignments = table.columns.map(column => {
    if column.kind is :figures { unicode.Align.right } else { unicode.Align.left }
  })

  "{title}\n" + unicode.format_table([table.headings()] + table.rows, alignments)
}

fn Table.headings(self) -> List<Text> { @columns.map(column => column.heading) }

fn words(heading: Str) -> Column { Column { heading, kind: :words } }
fn figures(heading: Str) -> Column { Column { heading, kind: :figures } }

fn policies_table(assessments: [Assessment]) -> Table {
  Table {
    columns: [
      words("policy"),
      words("line"),
      figures("premium"),
      words("curve"),
      words("phrase"),
      words("reason"),
    ],
    rows: assessments.map(policy_row),
  }
}

fn policy_row(assessment: Assessment) -> List<Text> {
  policy = assessment.policy
  phrase = assessment.choice.phrase?.text else ""
  [policy.id, policy.line, policy.premium.text(), assessment.curve.name, phrase, reason(assessment)]
}

fn review_table(assessments: [Assessment]) -> Table {
  Table {
    columns: [words("policy"), words("reason"), words("description")],
    rows: assessing.for_review(assessments).map(review_row),
  }
}

fn review_row(assessment: Assessment) -> List<Text> {
  on_one_line = unicode.words(assessment.policy.description).join(" ")
  [assessment.policy.id, reason(assessment), on_one_line]
}

fn reason(assessment: Assessment) -> Text {
  if assessment.is_out_of_season() {
    return "{assessment.choice.curve.name} has no weight in the term"
  }

  match assessment.choice.reason {
    :longest_match => "longest match"
    :overrides(seasonal) => "overrides {seasonal.text}"
    :only_negation => "negating phrase alone"
    :no_match => "no phrase matched"
  }
}
