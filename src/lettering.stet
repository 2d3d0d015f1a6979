// Fits text into a space. The viewer chooses the font, so widths are estimates that err on the wide
// side.
import markup
import unicode
import unicode/wrapping
import ./layout { Area }
import ./smil { Point }

pub type Anchor = start | middle | end
pub data Style { anchor: Anchor, size: F64, color: Str }

const broad_letters = "ÆæŒœŴŵΈΉΌΎΏΜΦΨΩωώЂЉЊЋЖМФШЩЪЫЮфшщыюљњ"

// In multiples of the font size, for a bold sans-serif.
fn width(text: Str) -> F64 {
  text.char_list().sum(c => match c {
    ' ' | 'i' | 'j' | 'l' | 'I' | '.' | ',' | '\'' | '‘' | '’' => 0.32
    'f' | 'r' | 't' => 0.42
    'm' | 'w' | 'M' | 'W' | '@' | '%' => 1.1
    'A'..='Z' | '&' => 0.78
    '!'..='~' => 0.62
    else => width_beyond_ascii(c)
  })
}

fn width_beyond_ascii(c: Char) -> F64 {
  if unicode.char_width(c) == 0 { return 0.0 }

  // A symbol may be drawn as an emoji, which is as wide as a Chinese character.
  if unicode.char_width(c) == 2 or not unicode.is_letter(c) { return 1.25 }
  if broad_letters.contains("{c}") { 1.1 } else { 0.8 }
}

// Draws one line that's centered vertically on `at`, and shrinks it if it's wider than `room`.
pub fn line(text: Str, at: Point, room: F64, style: Style) -> Html {
  size = smil.number(min(style.size, room / width(text)))
  x = smil.number(at.x)
  y = smil.number(at.y)
  """
    <text x="{x}" y="{y}" dy=".35em" font-size="{size}" text-anchor="{style.anchor}" fill="{style.color}">{text}</text>
    """
}

const line_spacing = 1.2

// Draws text in the middle of `area`, wrapped at its spaces, and no larger than `max_size`.
pub fn block(text: Str, area: Area, max_size: F64, color: Str) -> Html {
  var size = max_size
  loop {
    lines = wrapping.at_spaces(text, area.width / size, width)
    height = F64(lines.size) * size * line_spacing
    if height > area.height or lines.any(it => width(it) * size > area.width) {
      size *= 0.92
      continue
    }

    top = area.top + (area.height - height) / 2.0
    return Html.join(List.filled_by(lines.size, index => {
      at = Point {
        x: area.left + area.width / 2.0,
        y: top + (F64(index) + 0.5) * size * line_spacing,
      }

      line(lines[index], at, area.width, Style { anchor: :middle, size, color })
    }))
  }
}

test "a block wraps at spaces, and never inside a word" {
  area = Area { left: 0.0, top: 0.0, width: 200.0, height: 200.0 }
  drawn = block("Llanfairpwllgwyngyll Choral Society", area, 60.0, "red").text()
  expect drawn.contains(">Llanfairpwllgwyngyll<") and drawn.contains(">Choral Society<")
}

test "a name that's too long is shrunk, and never cut" {
  name = "W".repeat(40)
  style = Style { anchor: :start, size: 50.0, color: "red" }
  drawn = line(name, Point { x: 0.0, y: 0.0 }, 440.0, style).text()
  expect drawn.contains(`font-size="10"`) and drawn.contains(name)
}
