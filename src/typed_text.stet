// Cleans up text that people have typed, pasted and joined.
import unicode

// `lines` knows only LF and CR LF, and text that was pasted from another program may have others.
pub fn split_lines(source: Str) -> List<Str> {
  source.lines().flat_map(line => unicode.split_where(line, is_line_break))
}

fn is_line_break(c: Char) -> Bool { c is '\n'..='\r' | '\u{85}' | '\u{2028}' | '\u{2029}' }

pub fn single_spaced(text: Str) -> Text { unicode.words(text).join(" ") }

pub fn visible(text: Str) -> Text {
  unicode.split_where(text, unicode.is_default_ignorable).join("")
}

pub fn trim_unseen_start(text: Str) -> Str { unicode.split_prefix_where(text, is_unseen).1 }

pub fn is_unseen(c: Char) -> Bool { c.is_space() or unicode.is_default_ignorable(c) }
