import server/scenarios { run_command, write_file }
import ../command { refusal, run_on, with_tool }

fn package_mistake(rows: Str) -> Text {
  mistake_in(() => read_packages("package,price,placements\n{rows}", 4))
}

test "packages are read, with their repeated placements written out" {
  text = "Package,Price,Placements\nMonth , 99.5,60%  3x12.5%\nFree,0,0% 100%\n"
  expect read_packages(text, 4) == [
    Package { name: "Month", price: 99.50, chances: [60, 12.5, 12.5, 12.5] },
    Package { name: "Free", price: 0, chances: [0, 100] },
  ]
}

test "each mistake in the packages is refused, with its line" {
  expect read_packages("name,cost\n", 4) fails Mistake { line: some(1), .. }
  expect package_mistake("") == "0: there are no packages"
  expect package_mistake(",1,5%") == "2: the package has no name"
  expect package_mistake("A,1,5%\na,2,6%") == "3: package 'a' is listed twice"
  expect package_mistake("A,1,") == "2: the package has no placements"
  expect package_mistake("A,1,5%,5%") == "2: expected 3 cells, as in the header, but found 4"
}

test "a price that isn't whole cents is refused" {
  price = each("", "-1", "$5", "1.005", "99999999999999999999")
  expect package_mistake("A,{price},5%") == "2: '{price}' isn't a price such as 1200 or 99.50"
}

test "a package for 1.500 isn't taken to be cheaper than one for 900" with scenarios {
  with_tool(() => {
    write_file("euros", "package,price,placements\nSingle,900,50%\nPair,1.500,2x50%\n")
    expect run_command("history euros --goal 1")
      == refusal("euros, line 3: '1.500' isn't a price such as 1200 or 99.50")
  })
}

test "a price of 1.500 is refused with no goal too" with scenarios {
  history = "reader,i1,i2,i3,i4\na,1,1,0,1\nb,0,1,0,0\nc,1,-,-,1\nd,-,-,-,1\ne,0,0,0,0\n"
  with_tool(() => {
    expect run_on(history, "Single,900,50%\nPair,1.500,2x50%\n")
      == refusal("packages, line 3: '1.500' isn't a price such as 1200 or 99.50")
  })
}

test "a chance that's unclear or out of range is refused" {
  word = each("0.6", "100.1%", "-1%", "%", "0x5%", "x5%", "2x", "2x2x5%")
  expect package_mistake("A,1,{word}")
    == "2: '{word}' isn't a chance from 0% to 100%, such as 60% or 3x35%"
}

test "a package can't have more placements than there are issues" {
  placements = each("5x5%", "4x5% 5%", "5% 9223372036854775807x5%")
  expect package_mistake("A,1,{placements}")
    == "2: each placement needs its own issue, and the history has only 4 issues"
}
