// Right and wrong command lines.
import random
import server/scenarios { CommandResult, run_command, write_file }
import ../test_helpers/running {
  refuses, run, with_files, with_tool, write_changes, write_policies,
}
import ../test_helpers/samples

test "there have to be curves and phrases" with scenarios {
  with_tool(() => { expect run_command("policies.csv").exit_code == 2 })
}

test "a second phrase list is a wrong option" with scenarios {
  with_tool(() => {
    write_file("more.csv", "phrase,kind,curve\nbakery,risk,uniform\n")
    expect run("--phrases more.csv --csv policies policies.csv") == CommandResult {
      exit_code: 2,
      stderr: "seasonal: --phrases was given twice (see --help)\n",
    }
  })
}

test "there has to be a policies file" with scenarios {
  with_tool(() => { expect run("--csv policies").exit_code == 2 })
}

test "the reserve needs a month like 2027-06" with scenarios {
  options = each(
    "--csv reserve",
    "--as-of 2027-6",
    "--as-of 2027-13",
    "--as-of 2027-00",
    "--as-of 27-06",
    "--as-of +027-06",
    "--as-of 2027-06-30",
    "--as-of=",
    "--as-of June --csv totals",
  )
  with_tool(() => {
    result = run("{options} policies.csv")
    expect result.exit_code == 2 and result.stdout == "" and result.stderr.contains("--as-of")
  })
}

test "a changes file can't be given twice by the same name" with scenarios {
  with_tool(() => {
    write_policies(samples.two_boats)
    write_changes("M1,2027-05-01,cancellation,", "may.csv")
    write_changes("M2,2027-06-10,endorsement,78.00", "jun.csv")
    expect run("--changes jun.csv --changes may.csv --changes jun.csv --csv schedule policies.csv")
      == CommandResult {
        exit_code: 2,
        stderr: "seasonal: --changes: names the same file twice (see --help)\n",
      }

    // Names are compared exactly, so this books the endorsement twice.
    expect run("--changes jun.csv --changes ./jun.csv --csv policies policies.csv").stdout
      .contains("M2,Marine,2156.00")
  })
}

// A policies file has no option.
table Role | option: Str | first: Str      | second: Str     | may_repeat: Bool = false {
  curves   | "--curves"  | "curves1.csv"   | "curves2.csv"
  phrases  | "--phrases" | "phrases1.csv"  | "phrases2.csv"
  changes  | "--changes" | "changes1.csv"  | "changes2.csv"  | true
  policies | ""          | "policies1.csv" | "policies2.csv" | true
  as_of    | "--as-of"   | "2027-06"       | "2027-07"
  csv      | "--csv"     | "totals"        | "review"
}

data Argument { role: Role, is_second: Bool = false, is_joined: Bool = false }

fn Argument.value(self) -> Str {
  if @is_second { @role.second } else { @role.first }
}

fn Argument.typed(self) -> Text {
  if @role is :policies { return @value() }
  "{@role.option}{if @is_joined { "=" } else { " " }}{@value()}"
}

const files: [(Str, Str); 8] = [
  ("curves1.csv", samples.curves_csv),
  ("curves2.csv", samples.curves_csv),
  ("phrases1.csv", samples.phrases_csv),
  ("phrases2.csv", samples.phrases_csv),
  ("changes1.csv", samples.changes_csv),
  ("changes2.csv", samples.changes_header),
  ("policies1.csv", samples.policies_csv),
  ("policies2.csv", samples.policies_header),
]

// Runs `scene` with the arguments that every run needs and these others, in a shuffled order.
fn with_arguments(others: [Argument], seed: u8, scene: fn([Argument], Str)) {
  var arguments =
    [Argument { role: :curves }, Argument { role: :phrases }, Argument { role: :policies }] + others
  var rng = random.new(seed)
  rng.shuffle(edit arguments)
  with_files(files.map(x => (x.0, x.1.bytes)), () => {
    scene(arguments, arguments.map(argument => argument.typed()).join(" "))
  })
}

// Returns the options that are given twice, where that's wrong.
fn wrongly_repeated(arguments: [Argument]) -> List<Str> {
  arguments
    .filter(
      one => one.role is not :policies
        and arguments.count(other => {
          other.role == one.role and (not one.role.may_repeat or other.value() == one.value())
        }) > 1
    )
    .map(argument => argument.role.option)
}

test "every file that's named is used, or the run stops and says why" (
  others: List<Argument>,
  seed: u8,
) with scenarios {
  with_arguments(others, seed, (arguments, command) => {
    result = run_command(command)
    if result.exit_code != 0 {
      expect result.stdout == "" and result.stderr != ""
      return
    }

    // A file is used if a mistake in its last row would be found.
    for (name, text) in files {
      if not arguments.any(argument => argument.value() == name) { continue }
      write_file(name, "{text}stray\n")
      expect run_command(command) == refuses(
        "{name}: line {text.lines().size + 1}: a row has a different number of cells than the header"
      )

      write_file(name, text)
    }
  })
}

test "an option is wrong just when it's repeated and can't be, and is then named" (
  others: List<Argument>,
  seed: u8,
) with scenarios {
  with_arguments(others, seed, (arguments, command) => {
    result = run_command(command)
    wrong = wrongly_repeated(arguments)
    if wrong.is_empty() {
      // A policies file that's given twice repeats its ids, if it has any.
      expect result.exit_code
        == if arguments.count(argument => argument.value() == "policies1.csv") > 1 { 1 } else { 0 }
    } else {
      expect result.exit_code == 2 and result.stdout == ""
      expect wrong.any(option => result.stderr.starts_with("seasonal: {option}"))
    }
  })
}
