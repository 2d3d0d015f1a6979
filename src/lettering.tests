test "a winner's name in Cyrillic capitals stays on its panel" {
  style = Style { anchor: :middle, size: 84.0, color: "red" }
  drawn = line("ЖЕМЧУЖИНЫ", Point { x: 0.0, y: 0.0 }, 400.0, style).text()
  size = drawn.cut_text(`font-size="`).1?.cut('"').0.to_float() else panic("text has a size")
  expect size * 7.1 <= 400.0  // A browser draws it 7.1 times as wide as the font's size.
}

// Each line has a width in hundredths of the font's size, rounded up, and then the characters that
// have it. Chromium measured them in Liberation Sans Bold, which has Arial's widths.
const measured: Str = embed "golden/widths.txt"

test "no Latin, Greek or Cyrillic letter, or common sign, is drawn wider than its estimate" {
  var too_wide = ""
  for row in measured.lines() {
    (number, some(characters)) = row.cut(' ') else panic("a width has characters")
    real = number.to_float() else panic("a row starts with a width")
    for c in characters.chars {
      if width("{c}") < real / 100.0 { too_wide.push_char(c) }
    }
  }

  expect too_wide == ""
}
