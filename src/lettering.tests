test "a winner's name in Cyrillic capitals stays on its panel" {
  style = Style { anchor: :middle, size: 84.0, color: "red" }
  drawn = line("ЖЕМЧУЖИНЫ", Point { x: 0.0, y: 0.0 }, 400.0, style).text()
  size = drawn.cut_text(`font-size="`).1?.cut('"').0.to_float() else panic("text has a size")
  expect size * 7.1 <= 400.0  // A browser draws it 7.1 times as wide as the font's size.
}
