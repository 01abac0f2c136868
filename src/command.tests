// Runs the real main on a simulated machine, for any module's tests.
import server/scenarios { CommandResult, run_command, write_file }
import ./main

pub const history_csv = """
  reader,Jan 1,Jan 8,Jan 15
  loyal,1,1,1
  casual,0,1,0
  late,-,-,1
  silent,0,0,0
  new,-,-,-
  """

pub const packages_csv = """
  package,price,placements
  Single,100,50%
  Pair,1500.5,100% 50%
  """

// Worked by hand. For Pair, `loyal` and `late` see it once or twice at even odds, and `casual` sees
// it once with the chance 1/3 + 1/6.
pub const full_report = """
  Audience: 4 readers, from a history of 3 issues
  Left out: 1 reader with no issues sent yet

  Single: 1 placement for 100.00
  Times seen  Readers    Odds  At least this often     Odds
           0     2.84  70.84%                 4.00  100.00%
           1     1.16  29.16%                 1.16   29.16%

  Pair: 2 placements for 1,500.50
  Times seen  Readers    Odds  At least this often     Odds
           0     1.50  37.50%                 4.00  100.00%
           1     1.50  37.50%                 2.50   62.50%
           2     1.00  25.00%                 1.00   25.00%
  Issues were reused for 1 reader sent fewer than 2.

  Package     Price  Sightings  Readers reached  Per 1,000 reached
  Single     100.00       1.16             1.16          85,714.29
  Pair     1,500.50       3.50             2.50         600,200.00

  """

// A history and a card's rows, for runs that search for a mix.
pub const six_issues = """
  reader,w1,w2,w3,w4,w5,w6
  r1,1,1,1,1,1,1
  r2,1,1,0,1,1,1
  r3,1,0,1,0,1,0
  r4,0,0,1,0,0,0
  r5,0,0,0,0,0,0
  r6,-,-,1,0,1,1
  r7,-,-,-,-,1,0
  r8,-,-,-,-,-,1
  """

pub const four_slots = """
  Headline,50,80%,2
  Middle,32.50,55%,3
  Footer,14,25%,10
  Takeover,1,100%,0
  """

pub const half_year = """
  reader,w1,w2,w3,w4,w5,w6,w7,w8,w9,w10,w11,w12,w13,w14,w15,w16,w17,w18,w19,w20,w21,w22,w23,w24,w25,w26
  r1,0,0,0,0,1,0,1,1,1,1,0,0,0,0,1,1,0,0,0,0,1,0,0,0,1,0
  r2,0,0,0,0,0,0,0,0,0,0,0,0,0,0,0,0,0,0,0,0,0,0,0,0,0,0
  r3,-,0,0,0,0,0,0,0,1,0,0,0,0,0,1,0,0,0,0,0,0,0,0,0,0,1
  r4,0,1,1,1,1,1,1,1,1,0,1,1,1,1,1,1,1,0,1,1,1,1,1,1,1,1
  r5,1,0,1,1,1,0,1,1,1,0,1,0,1,1,1,1,0,1,0,1,1,1,0,1,1,1
  r6,0,1,1,1,1,1,0,1,0,0,1,1,1,1,1,0,1,1,1,1,1,0,1,1,1,0
  r7,0,0,1,0,0,0,0,0,1,1,0,0,0,0,1,0,0,0,0,0,0,0,0,1,0,0
  r8,-,-,-,1,0,1,1,1,1,0,0,0,1,1,0,1,0,1,1,1,0,1,0,0,0,0
  r9,0,0,0,0,0,1,0,0,0,0,0,0,0,0,0,1,0,0,0,1,0,0,0,0,1,0
  r10,-,-,-,-,-,-,-,-,-,-,-,-,-,-,-,1,0,1,0,1,1,1,1,1,1,1
  r11,-,-,-,-,-,-,-,1,1,0,0,1,1,0,1,1,1,1,1,1,1,1,0,1,1,1
  r12,1,0,0,1,1,1,1,0,1,1,1,1,0,1,1,1,1,1,1,1,1,0,1,0,1,1
  """

// The machine starts with those two files, named history and packages.
pub fn with_tool(scene: fn()) {
  files = [("history", history_csv), ("packages", packages_csv)]
  scenarios.run(main.main, autostart: false, files: files.map(x => (x.0, x.1.bytes)), scene)
}

// Writes the files and runs the command on them. `packages` and `slots` are rows, with no header.
pub fn run_on(
  history: Str,
  packages: Str? = none,
  slots: Str? = none,
  options: Str = "",
) -> CommandResult {
  write_file("history", history)
  var files = "history"
  if slots is some(rows) {
    write_file("card", "slot,price,chance,available\n{rows}")
    files += " --card card"
  }

  if packages is some(rows) {
    write_file("packages", "package,price,placements\n{rows}")
    files += " packages"
  }

  run_command("{files} {options}")
}

pub fn refusal(message: Str) -> CommandResult {
  CommandResult { exit_code: 2, stderr: "reach: {message}\n" }
}

// Leaves out the commas and the spacing, which the examples of whole reports check.
pub fn without_layout(text: Str) -> Text {
  text.replace(",", "").split('\n').map(line => line.words().list().join(" ")).join("\n")
}
