// Splits a contest file into lines, and works out once what kind each of them is.
import ./typed_text { single_spaced, split_lines, trim_unseen_start, visible }

// What may come before a line's colon. To add one, give it a row here, and the compiler will ask
// where `Checker.add_value` should keep its value.
pub table Keyword | takes_name: Bool | is_about_a_judge: Bool {
  title           | true             | false
  points          | false            | false
  ties            | false            | false
  entry           | true             | false
  judge           | true             | false
  slot            | false            | true
  own             | true             | true
}

pub type Kind = blank | vote | keyword(Keyword) | unknown

// Lines are numbered from 1. The text has single spaces between its words.
pub type Line { pub readonly number: Size, pub readonly kind: Kind, pub readonly text: Text }
  claim @kind == kind_of(@text)

// Returns the lines that aren't comments.
pub fn tidy_lines(source: Str) -> List<Line> {
  var lines = List<Line>()
  for index, written in split_lines(source) {
    line = Line(index + 1, written)
    if not line.text.starts_with("#") { lines.push(line) }
  }

  lines
}

// A line is read as it looks. Only a title or a name then gets its invisible characters back, since
// an emoji or a Persian word may need them to be drawn right.
fn Line.new(number: Size, written: Str) -> Line {
  seen = single_spaced(visible(written))
  kind = kind_of(seen)
  text = match kind {
    :vote => with_name_as_written(seen, written, ' ')
    :keyword(keyword) if keyword.takes_name => with_name_as_written(seen, written, ':')
    :keyword(_) | :blank | :unknown => seen
  }

  Line { number, kind, text }
}

fn kind_of(text: Str) -> Kind {
  if text.is_empty() { return :blank }
  if text[0].is_digit() { return :vote }
  (key, some(_)) = text.cut(':') else return :unknown
  :keyword(Keyword.from_name(key.trim().lower_ascii()) else return :unknown)
}

// The name is all that follows the first `separator`. One that can't be seen stays missing.
fn with_name_as_written(seen: Str, written: Str, separator: Ascii) -> Text {
  (start, some(seen_name)) = seen.cut(separator) else return seen
  if seen_name.is_empty() { return seen }

  name = name_after(separator, written)
  "{start}{Char(separator)}{name}"
}

fn name_after(separator: Ascii, written: Str) -> Text {
  line = single_spaced(trim_unseen_start(written))
  line.cut(separator).1 else panic("a separator that can be seen was written")
}

// Reports whether it's an `own:` or `slot:` line, which says something of the judge above it.
pub fn Line.is_about_a_judge(self) -> Bool {
  @kind is :keyword(keyword) and keyword.is_about_a_judge
}
