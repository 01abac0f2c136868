import server/scenarios { CommandResult, run_command }
import ./command { four_slots, history_csv, refusal, run_on, six_issues, with_tool }

const three_issues = "reader,i1,i2,i3\na,1,1,0\nb,0,1,0\nc,-,1,1\n"

test "a name is printed without its direction marks, and with its no-break space" with scenarios {
  packages = "שלום \u{200f},40,80%\n\u{202a}Two\u{a0}weeks\u{202c},70,2x50%\n"
  expected = """
    Audience: 3 readers, from a history of 3 issues

    שלום: 1 placement for 40.00
    Times seen  Readers    Odds  At least this often     Odds
             0     1.40  46.67%                 3.00  100.00%
             1     1.60  53.33%                 1.60   53.33%

    Two\u{a0}weeks: 2 placements for 70.00
    Times seen  Readers    Odds  At least this often     Odds
             0     1.34  44.45%                 3.00  100.00%
             1     1.33  44.44%                 1.66   55.55%
             2     0.33  11.11%                 0.33   11.11%

    Best mix: 2 placements for 50.00
    Times seen  Readers    Odds  At least this often     Odds
             0     1.92  64.00%                 3.00  100.00%
             1     0.96  32.00%                 1.08   36.00%
             2     0.12   4.00%                 0.12    4.00%

    Package    Price  Sightings  Readers reached  Per 1,000 reached
    שלום       40.00       1.60             1.60          25,000.00
    Two\u{a0}weeks  70.00       2.00             1.66          42,000.00
    Best mix   50.00       1.20             1.08          46,296.30

    Best mix: the cheapest that meets the goal
    Slot    Placements   Each   Cost
    Footer           2  25.00  50.00

    Goal: seen at least once by 1 reader, on average
    Package    Price  Readers  Meets the goal
    שלום       40.00     1.60  yes
    Two\u{a0}weeks  70.00     1.66  yes
    Best mix   50.00     1.08  yes

    Cheapest package that meets the goal: שלום, for 40.00

    """
  with_tool(() => {
    expect run_on(three_issues, packages, "\u{2067}Foot\u{200e}er\u{2069},25,30%,3\n", "--goal 1")
      == CommandResult { stdout: expected }
  })
}

test "only with a card is a package named Best mix refused" with scenarios {
  with_tool(() => {
    packages = "best MIX,50,80%\n"
    expect run_on(six_issues, packages, four_slots, "--goal 50%") == refusal(
      "packages, line 2: package 'best MIX' needs another name, since the card's mix has that one"
    )
    expect run_command("history packages --goal 1").stdout.ends_with(": best MIX, for 50.00\n")
  })
}

test "a no-break space doesn't let a package be named Best mix" with scenarios {
  with_tool(() => {
    packages = "Single,40,80%\nBest\u{a0}mix\u{200e},70,2x50%\n"
    expect run_on(three_issues, packages, "Footer,25,30%,3\n", "--goal 1") == refusal(
      "packages, line 3: package 'Best\u{a0}mix' needs another name, since the card's mix has that one"
    )
  })
}

const direction_marks =
  "\u{61c}\u{200e}\u{200f}\u{202a}\u{202b}\u{202c}\u{202d}\u{202e}\u{2066}\u{2067}\u{2068}\u{2069}"

// So few pieces make it common for names to be empty, alike or the mix's.
table Piece | text: Str {
  nothing   | ""
  letter    | "a"
  accent    | "\u{301}"
  space     | " "
  no_break  | "\u{a0}"
  mix       | "best mix"
}

type MarkAt = Int where 0 <= it < 12
type Spelling = List<(Piece, MarkAt?)> where it.size <= 3

fn plain(name: Spelling) -> Text { name.map(((piece, _)) => piece.text).join("") }

fn marked(name: Spelling) -> Text {
  marks = direction_marks.char_list()
  name
    .map(((piece, mark)) => if mark is some(at) {
      "{piece.text}{marks[at]}"
    } else {
      "{piece.text}"
    })
    .join("")
}

// Runs with two packages, or two slots, that have these names. The second may have nothing else.
fn with_names(is_slot: Bool, first: Str, second: Str, is_filled: Bool = true) -> CommandResult {
  (packages, slots) = if is_slot {
    ("P,40,80%", "{first},5,30%,1\n{second}{if is_filled { ",6,70%,1" } else { ",,," }}")
  } else {
    ("{first},5,80%\n{second}{if is_filled { ",6,70%" } else { ",," }}", "S,25,30%,3")
  }

  run_on(three_issues, packages, slots, "--goal 1")
}

test "any name acts as if it had no direction marks" (
  first: Spelling,
  second: Spelling,
  is_slot: Bool,
  is_filled: Bool,
) with scenarios {
  with_tool(() => {
    expect with_names(is_slot, marked(first), marked(second), is_filled)
      == with_names(is_slot, plain(first), plain(second), is_filled)
  })
}

test "each direction mark is dropped inside a name, around it, or with nothing else"
    with scenarios {
  mark = each(direction_marks.char_list())
  is_slot = each(false, true)
  with_tool(() => {
    expect with_names(is_slot, "{mark} a{mark}b {mark}", " {mark}", false)
      == with_names(is_slot, "ab", "", false)
    expect with_names(is_slot, "a", "{mark}").stderr.ends_with(" has no name\n")
    expect with_names(is_slot, "ab", "A{mark}B").stderr.ends_with(" 'AB' is listed twice\n")
  })
}

test "names that differ only in their kind of space are listed twice" (
  before: Spelling,
  after: Spelling,
  is_slot: Bool,
) with scenarios {
  spaced = "x{plain(before)} {plain(after)}y"
  unbroken = spaced.replace(" ", "\u{a0}")
  (first, second) = each((spaced, unbroken), (unbroken, spaced))
  with_tool(() => {
    ran = with_names(is_slot, first, second)
    expect ran.exit_code == 2 and ran.stdout == "" and ran.stderr.ends_with(" is listed twice\n")
  })
}

test "the characters beside the marks still tell names apart" with scenarios {
  other = each("\u{61b}\u{61d}\u{200d}\u{2010}\u{202f}\u{2065}\u{206a}".char_list())
  with_tool(() => {
    ran = with_names(each(false, true), each("ab", "a b"), "a{other}b")
    expect ran.exit_code == 0 and ran.stdout.contains("\na{other}b ")
  })
}

test "a package's name can't send escapes to the terminal" with scenarios {
  with_tool(() => {
    printed = run_on(history_csv, "A\u{1b}[2J,1,5%\n").stdout
    expect printed.contains("A\u{fffd}[2J") and not printed.contains("\u{1b}")
  })
}

test "a slot's costs have commas, and its name can't send escapes to the terminal" with scenarios {
  with_tool(() => {
    expect run_on(six_issues, slots: "A\u{1b}[2J,1200,50%,2", options: "--goal 3").stdout
      .contains("\nA\u{fffd}[2J           2  1,200.00  2,400.00\n")
  })
}
