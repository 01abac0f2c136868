import server/scenarios { CommandResult, run_command }
import ./command { full_report, history_csv, run_on, with_tool }

test "it prints the expected readers at each frequency, and compares the packages" with scenarios {
  with_tool(() => {
    expect run_command("history packages") == CommandResult { stdout: full_report }
  })
}

test "a package that nobody notices has no price per thousand" with scenarios {
  with_tool(() => {
    expect run_on(history_csv, "Hidden,5,0%\n").stdout.ends_with("0.00                  -\n")
  })
}

test "--exact prints fractions" with scenarios {
  single = """
    Single: 1 placement for 100.00
    Times seen  Readers   Odds  At least this often  Odds
             0     17/6  17/24                    4     1
             1      7/6   7/24                  7/6  7/24
    """
  with_tool(() => {
    expect run_command("history packages --exact").stdout.contains("\n{single}\n")
  })
}
