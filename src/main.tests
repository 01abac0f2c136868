// The command line, and how the command ends. Other runs are with the tests of their subject.
import server/scenarios { CommandResult, run_command, start_command, write_file }
import ./command { four_slots, with_tool }

test "the help gives the real range of --times" with scenarios {
  with_tool(() => {
    expect run_command("--help").stdout.contains("N times (at least 1)")
  })
}

test "options that are missing another, or out of range, are refused" with scenarios {
  (arguments, reason) = each(
    ("packages --card card", "--card needs --goal"),
    ("packages --goal 1 --most 2", "--most needs --card"),
    ("--goal 1", "PACKAGES or --card is needed"),
    ("--card card --goal 1 --most 0", "--most"),
  )
  with_tool(() => {
    write_file("card", "slot,price,chance,available\n{four_slots}")
    refused = run_command("history {arguments}")
    expect refused.exit_code == 2 and refused.stdout == "" and refused.stderr.contains(reason)
  })
}

test "a second card isn't searched in place of the first" with scenarios {
  with_tool(() => {
    write_file("a.csv", "slot,price,chance,available\nFooter,10,60%,2\n")
    write_file("b.csv", "slot,price,chance,available\nHeadline,50,80%,2\n")
    expect_given_twice("--card", run_command("history --card a.csv --card b.csv --goal 1"))
  })
}

// The options come from the help, so one that's added later is tried too.
test "any option that takes a value is refused if it's given twice" with scenarios {
  (first, second) = each((" 1", " 2"), (" 1", " 1"), ("=1", " 1"), (" 2", "=1"))
  with_tool(() => {
    help = run_command("--help").stdout
    options = help.lines().filter_map(line => option_with_value(line))
    expect ["--card", "--goal", "--times", "--most", "--up-to"].all(name => options.has(name))
    for option in options {
      expect_given_twice(option, run_command("{option}{first} history packages {option}{second}"))
    }
  })
}

// Finds the option in a line such as "  --most N  hold a mix to N placements".
fn option_with_value(line: Str) -> Text? {
  [option, _] = line.trim().cut_text("  ").0.words().list() else return none
  if option.starts_with("--") { option } else { none }
}

fn expect_given_twice(option: Str, ran: CommandResult) {
  expect ran.exit_code == 2 and ran.stdout == "" and ran.stderr.contains("{option} was given twice")
}

test "a reader that goes away ends the tool with 141" with scenarios {
  with_tool(() => {
    process = start_command("history packages")
    process.close_output()
    expect process.wait_for_exit(1m) == 141
  })
}
