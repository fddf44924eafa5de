// These tests put stray quotes and commas in the files.
import server/scenarios { CommandResult, run_command, write_file }
import ./main
import ./samples

// Runs a test's commands on a machine that has the example lists and one policy.
fn with_tool(scene: fn()) {
  scenarios.run(
    main.main,
    autostart: false,
    files: [("curves.csv", samples.curves_csv), ("phrases.csv", samples.phrases_csv)],
    () => {
      write_file("p.csv", samples.policies_header + "M1,Marine,2027-01-15,12,1000.00,Fishing boat")
      scene()
    },
  )
}

fn run(arguments: Str) -> CommandResult {
  run_command("--curves curves.csv --phrases phrases.csv {arguments}")
}

fn refuses(place: Str, message: Str) -> CommandResult {
  CommandResult { exit_code: 1, stderr: "seasonal: {place}: {message}\n" }
}

const stray_quote = "a cell seems to hold other rows, so look for a stray quote"

test "a stray quote doesn't lose policies" with scenarios {
  with_tool(() => {
    write_file(
      "p.csv",
      samples.policies_header + """
        M1,Marine,2027-01-15,12,1000.00,"Sea Ray boat
        L1,Liability,2027-01-01,12,600.00,Bakery
        L2,Liability,2027-01-01,12,900.00,Snow plowing blade 96"

        """,
    )
    expect run("p.csv") == refuses("p.csv: line 2", stray_quote)
  })
}

test "a stray quote in an ignored column doesn't lose changes" with scenarios {
  with_tool(() => {
    write_file(
      "c.csv",
      """
        date,policy,kind,premium,note
        2027-05-02,M1,endorsement,50.00,trailer
        2027-06-20,M1,endorsement,100.00,"new motor
        2027-07-20,M1,endorsement,200.00,propeller 14"

        """,
    )
    expect run("--changes c.csv --csv policies p.csv") == refuses("c.csv: line 3", stray_quote)
  })
}
