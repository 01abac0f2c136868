// No damage to a file makes the command panic.
import server/scenarios { write_file }
import ./command { four_slots, history_csv, packages_csv, run_on, six_issues, with_tool }
import ./findings { Findings }
import ./input
import ./report { Figures, report }

// Changes one byte of a file, or cuts it off there.
fn damaged(text: Str, position: u16, new_byte: u8?) -> Text {
  var bytes = copy text.bytes
  index = Int(position) % bytes.size
  if new_byte is some(byte) { bytes[index] = byte } else { bytes.truncate(index) }
  bytes.utf8_lossy()
}

test "a damaged file is refused or reported on, with no panic" (position: u16, new_byte: u8?) {
  is_history = each(true, false)
  history_text = if is_history { damaged(history_csv, position, new_byte) } else { history_csv }
  packages_text = if is_history { packages_csv } else { damaged(packages_csv, position, new_byte) }
  history = input.read_history(history_text) catch _ { return }
  packages = input.read_packages(packages_text, history.issues) catch _ { return }
  expect report(history, Findings.without_goal(history, packages), each(Figures.all))
    .starts_with("Audience: ")
}

test "a damaged card is refused or searched, with no panic" (position: u16, new_byte: u8?)
    with scenarios {
  with_tool(() => {
    write_file("card", damaged("slot,price,chance,available\n{four_slots}", position, new_byte))
    ran = run_on(six_issues, options: "--card card --goal 55%")
    if ran.exit_code == 2 {
      expect ran.stdout == "" and ran.stderr.starts_with("reach: card")
    } else {
      expect ran.exit_code == u8(ran.stdout.contains("Best mix: the closest")) and ran.stderr == ""
    }
  })
}
