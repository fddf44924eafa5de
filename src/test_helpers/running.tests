// Runs the real main on a simulated machine.
import server/scenarios { CommandResult, run_command, write_file }
import ../main
import ./samples

pub const list_options = "--curves curves.csv --phrases phrases.csv"

// Runs a test's commands on a machine that has just these files.
pub fn with_files(files: [(Str, [u8])], scene: fn()) {
  scenarios.run(main.main, autostart: false, files: files, scene)
}

// Runs a test's commands on a machine that has the example's curves, phrases and policies.
pub fn with_tool(scene: fn()) {
  with_files(
    [
      ("curves.csv", samples.curves_csv),
      ("phrases.csv", samples.phrases_csv),
      ("policies.csv", samples.policies_csv),
    ],
    scene,
  )
}

pub fn write_policies(rows: Str, name: Str = "policies.csv") {
  write_file(name, samples.policies_header + rows)
}

pub fn write_changes(rows: Str, name: Str = "changes.csv") {
  write_file(name, samples.changes_header + rows)
}

// Writes jan.csv, jun.csv and aug.csv. June's columns are in another order.
pub fn write_three_months() {
  write_policies(
    """
      M1,Marine,2027-01-15,12,1000.00,Fishing boat
      L1,Liability,2027-01-20,12,1200.00,Corner bakery
      """,
    "jan.csv",
  )
  write_file(
    "jun.csv",
    "description,policy,line,premium,start,months\nJet ski,M2,Marine,620.00,2027-06-30,3",
  )
  write_policies("F1,Farm,2027-08-01,12,500.00,Orchard", "aug.csv")
}

// Runs the program with curves.csv, phrases.csv and these other arguments.
pub fn run(arguments: Str) -> CommandResult { run_command("{list_options} {arguments}") }

// Returns one table for these rows of a policies file, without its header.
pub fn table_for(table: Str, rows: Str) -> Text {
  write_policies(rows)
  result = run("--csv {table} policies.csv")
  expect result.exit_code == 0
  result.stdout.lines()[1..].join("\n")
}

// The result of a run that succeeds.
pub fn prints(lines: Str) -> CommandResult { CommandResult { stdout: "{lines}\n" } }

// The result of a run that finds a mistake in a file.
pub fn refuses(message: Str) -> CommandResult {
  CommandResult { exit_code: 1, stderr: "seasonal: {message}\n" }
}
