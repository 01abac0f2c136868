// These tests run the real main on a simulated machine.
import tasks
import server/scenarios { CommandResult, run_command, start_command, write_file }

const history_csv = """
  reader,Jan 1,Jan 8,Jan 15
  loyal,1,1,1
  casual,0,1,0
  late,-,-,1
  silent,0,0,0
  new,-,-,-
  """

const packages_csv = """
  package,price,placements
  Single,100,50%
  Pair,1500.5,100% 50%
  """

fn with_tool(scene: fn()) {
  files = [("history", history_csv), ("packages", packages_csv)]
  scenarios.run(main, autostart: false, files: files.map(x => (x.0, x.1.bytes)), scene)
}

// Worked by hand. For Pair, `loyal` and `late` see it once or twice at even odds, and `casual` sees
// it once with the chance 1/3 + 1/6.
const full_report = """
  Audience: 4 readers, from a history of 3 issues
  Left out: 1 reader with no issues sent yet

  Single: 1 placement for 100.00
  Times seen  Readers    Odds  At least this often     Odds
           0     2.84  70.84%                 4.00  100.00%
           1     1.16  29.16%                 1.16   29.16%

  Pair: 2 placements for 1,500.50
  Times seen  Readers    Odds  At least this often     Odds
           0     1.50  37.50%                 4.00  100.00%
           1     1.50  37.50%                 2.50   62.50%
           2     1.00  25.00%                 1.00   25.00%
  Issues were reused for 1 reader sent fewer than 2.

  Package     Price  Sightings  Readers reached  Per 1,000 reached
  Single     100.00       1.16             1.16          85,714.29
  Pair     1,500.50       3.50             2.50         600,200.00

  """

test "it prints the expected readers at each frequency, and compares the packages" with scenarios {
  with_tool(() => {
    expect run_command("history packages") == CommandResult { stdout: full_report }
  })
}

test "a package that nobody notices has no price per thousand" with scenarios {
  with_tool(() => {
    write_file("hidden", "package,price,placements\nHidden,5,0%\n")
    expect run_command("history hidden").stdout.ends_with("0.00                  -\n")
  })
}

test "--exact prints fractions" with scenarios {
  single = """
    Single: 1 placement for 100.00
    Times seen  Readers   Odds  At least this often  Odds
             0     17/6  17/24                    4     1
             1      7/6   7/24                  7/6  7/24
    """
  with_tool(() => {
    expect run_command("history packages --exact").stdout.contains("\n{single}\n")
  })
}

test "it names the cheapest package that meets the goal" with scenarios {
  verdict = """
    Goal: seen at least once by 62.5% of the audience, on average
    Package     Price  Readers  Meets the goal
    Single     100.00     1.16  no
    Pair     1,500.50     2.50  yes

    Cheapest package that meets the goal: Pair, for 1,500.50
    """
  with_tool(() => {
    expect run_command("history packages --goal 62.5%")
      == CommandResult { stdout: "{full_report}\n{verdict}\n" }
    expect run_command("history packages --goal 1").stdout.ends_with(": Single, for 100.00\n")
  })
}

test "it says so if no package meets the goal" with scenarios {
  verdict = """
    Goal: seen at least 2 times by 2 readers, on average
    Package     Price  Readers  Meets the goal
    Single     100.00     0.00  no
    Pair     1,500.50     1.00  no

    No package meets the goal.
    """
  with_tool(() => {
    expect run_command("history packages --goal 2 --times 2")
      == CommandResult { exit_code: 1, stdout: "{full_report}\n{verdict}\n" }
  })
}

test "the help gives the real range of --times" with scenarios {
  with_tool(() => {
    expect run_command("--help").stdout.contains("N times (at least 1)")
  })
}

test "a goal that makes no sense is refused" with scenarios {
  options = each("--goal 101%", "--goal -1", "--goal 1 --times 0", "--times 2")
  with_tool(() => {
    refused = run_command("history packages {options}")
    expect refused.exit_code == 2 and refused.stdout == ""
  })
}

fn refusal(message: Str) -> CommandResult {
  CommandResult { exit_code: 2, stderr: "reach: {message}\n" }
}

test "bad input is refused, with the file and the line" with scenarios {
  with_tool(() => {
    write_file("empty", "")
    write_file("long", "package,price,placements\nYear,1,52x5%\n")
    expect run_command("x packages") == refusal("x: no such file or folder")
    expect run_command("history empty") == refusal("empty: the file is empty")
    expect run_command("history long") == refusal(
      "long, line 2: each placement needs its own issue, and the history has only 3 issues"
    )
    expect run_command("history").exit_code == 2
  })
}

test "a package's name can't send escapes to the terminal" with scenarios {
  with_tool(() => {
    write_file("odd", "package,price,placements\nA\u{1b}[2J,1,5%\n")
    printed = run_command("history odd").stdout
    expect printed.contains("A\u{fffd}[2J") and not printed.contains("\u{1b}")
  })
}

// Changes one byte of a file, or cuts it off there.
fn damaged(text: Str, position: u16, new_byte: u8?) -> Text {
  var bytes = copy text.bytes
  index = Int(position) % bytes.size
  if new_byte is some(byte) { bytes[index] = byte } else { bytes.truncate(index) }
  bytes.utf8_lossy()
}

test "a damaged file is refused or reported on, with no panic" (position: u16, new_byte: u8?) {
  is_history = each(true, false)
  history_text = if is_history { damaged(history_csv, position, new_byte) } else { history_csv }
  packages_text = if is_history { packages_csv } else { damaged(packages_csv, position, new_byte) }
  history = input.read_history(history_text) catch _ { return }
  packages = input.read_packages(packages_text, history.issues) catch _ { return }
  expect report(history, forecast_offers(history, packages), each(Figures.all))
    .starts_with("Audience: ")
}

test "a reader that goes away ends the tool with 141" with scenarios {
  with_tool(() => {
    process = start_command("history packages")
    process.close_output()
    expect process.wait_for_exit(1m) == 141
  })
}
