// Other ways of typing a text that shouldn't change what it means.
import random
import unicode

const invisible: List<Char> = invisible_chars()

fn invisible_chars() -> List<Char> {
  var found = List<Char>()
  for code in 0..=0x10_ffff {
    if Char.of(u32(code)) is some(c) and unicode.is_default_ignorable(c) { found.push(c) }
  }

  found
}

const spaces = " \t\u{a0}\u{2009}\u{202f}\u{3000}"

// The characters in each group are one to a reader.
const look_alikes: List<Text> = ["iıIİ", "'‘’", "\"“”"]

pub fn is_accent_mark(c: Char) -> Bool { 0x300 <= Int(c) <= 0x36f }

// Another way of writing `name` that's the same one by README.md's rule.
pub fn respelled(name: Str, seed: u32) -> Text {
  var rng = random.new(seed), written = ""
  for c in unicode.nfd(name).chars {
    if (c == ' ' or is_accent_mark(c)) and rng.below(2) == 0 { continue }
    alike = look_alikes.first_where(group => group.contains("{c}"))?.char_list() else {
      [c, unicode.upper_char(c), unicode.lower_char(c)]
    }

    written.push_char(alike[rng.below(alike.size)])
    for extras in [invisible, spaces.char_list()] {
      if rng.below(4) == 0 { written.push_char(extras[rng.below(extras.size)]) }
    }

    if rng.below(4) == 0 {
      written.push_char(Char.of(u32(0x300 + rng.below(0x70))) else c)
    }
  }

  if rng.below(2) == 0 { unicode.nfc(written) } else { written }
}

// Puts invisible characters anywhere in a line, and sometimes a space too where it wouldn't show.
pub fn with_invisibles(line: Str, edit rng: random.Rng) -> Text {
  var written = "", is_in_gap = true
  for c in "{line} ".chars {
    while rng.below(4) == 0 {
      written.push_char(invisible[rng.below(invisible.size)])
      if (is_in_gap or c == ' ') and rng.below(2) == 0 { written.add(" ") }
    }

    written.push_char(c)
    is_in_gap = c == ' '
  }

  written
}
