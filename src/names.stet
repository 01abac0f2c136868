// The names of packages and slots, which are often pasted, and which the sponsor reads.
import unicode

pub fn name_in(cell: Str) -> Text { copy unicode.trim(without_direction_marks(cell)) }

pub fn without_direction_marks(text: Str) -> Text {
  claim utf8_chars(result) == unmarked_chars(text)

  var kept = ""
  for char in text.chars {
    invariant utf8_chars(kept) + unmarked_chars(_rest) == unmarked_chars(text)

    if not is_direction_mark(char) { kept.push_char(char) }
  }

  kept
}

pub spec fn unmarked_chars(text: [u8]) -> List<Int> {
  utf8_chars(text).filter(
    code => not (code is 0x61c | 0x200e | 0x200f
      or 0x202a <= code <= 0x202e
      or 0x2066 <= code <= 0x2069)
  )
}

fn is_direction_mark(char: Char) -> Bool {
  Int(char) is 0x61c | 0x200e | 0x200f | 0x202a..=0x202e | 0x2066..=0x2069
}

// Two names are the same if their keys are.
pub fn key_of(name: Str) -> Text { unicode.name_key(name.replace("\u{a0}", " ")) }
