// seasonal --curves FILE --phrases FILE [--changes FILE]... [--as-of MONTH] [--csv TABLE]
//   POLICIES...
//
// Reads the files and prints the report. The rules are in the other modules, which use no
// ports.
import cli
import io
import system
import time
import ./assessing
import ./changes
import ./curves
import ./phrases
import ./policies
import ./report
import ./sheet

// Gives each policy in the CSV files POLICIES an earning curve, and reports what's earned each
// month. Their columns are policy, line, start, months, premium and description, and optionally
// curve, to set a policy's curve by hand.
data Options {
  policies: Files,
  curves: cli.File,        // a CSV file with the columns curve and jan to dec, in basis points
  phrases: cli.File,       // a CSV file with the columns phrase, kind (risk or negating) and curve
  changes: ChangesFiles,   // a CSV file with the columns policy, date, kind and premium
  as_of: time.YearMonth?,  // add the unearned reserve for a month, such as 2027-06
  csv: report.TableName?,  // print just this table, as CSV
} where csv is not some(:reserve) or as_of is not none, "--csv reserve needs --as-of"

type Files = List<cli.File> where it.size > 0

// A file that was given twice would book its endorsements twice.
type ChangesFiles = List<cli.File>
  where Set.of(it.map(file => Text(file.text()))).size == it.size, "names the same file twice"

Options is cli.Cli {
  policies as "POLICIES", as_of as "--as-of MONTH", csv as "--csv"
}

fn load(file: cli.File) -> sheet.File {
  sheet.File { name: file.text(), text: io.read_text(file.path()) }
}

fn make_report(options: Options) -> Text {
  // All the policies that were read are assessed, by the phrases that were read, and reported.
  claim before assessing.assess_all(written, _, searched) {
    policies.read returned written and phrases.read returned searched
  }

  // So are the changes that were read.
  claim before assessing.assess_all(written, changed, _) {
    changes.read(_, written) returned changed
  }

  // Those come from every changes file that was named, in the order given.
  claim before changes.read(files, _) {
    files.size == options.changes.size and every at, file in options.changes {
      any load(named) returned loaded { named == file and loaded == files[at] }
    }
  }

  claim before report.as_text(shown, _) { assessing.assess_all returned shown }
  claim before report.as_csv(shown, _, _) { assessing.assess_all returned shown }
  claim if succeeds {
    report.as_text returned result or report.as_csv returned result
  }

  curves_by_name = load(options.curves).parse(curves.read)
  phrase_list = load(options.phrases).parse(text => phrases.read(text, curves_by_name))
  written = policies.read(options.policies.map(load), curves_by_name)
  changes_by_id = changes.read(options.changes.map(load), written)
  assessments = assessing.assess_all(written, changes_by_id, phrase_list)
  if options.csv is some(table) {
    report.as_csv(assessments, table, options.as_of)
  } else {
    report.as_text(assessments, options.as_of)
  }
}

fn complain(exit_code: u8, message: Str) -> u8 {
  io.report(exit_code, "seasonal: {system.unquoted_line(message)}")
}

fn main() -> u8 {
  // A mistake in a file stops the run before any of the report is printed.
  claim before io.with_stdout(_) { make_report returned _ }

  // Nor does a run exit with 0 unless it printed the whole report.
  claim if result == 0 {
    make_report never called or any make_report returned text { io.printed() == text.bytes }
  }

  options = cli.read<Options>("seasonal", reject_repeats: true) catch e { return cli.report(e) }
  output = make_report(options) catch e {
    return match e {
      sheet.BadFile(bad) =>
        complain(1, "{bad.name}: line {bad.mistake.line}: {bad.mistake.message}")
      io.Error(reason) => complain(2, "{reason.unquoted()}")
    }
  }

  io.with_stdout(add => add(output)) catch e { return complain(3, "the report is incomplete: {e}") }
  0
}
