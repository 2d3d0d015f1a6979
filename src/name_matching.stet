// Tells whether two spellings are the same name.
import unicode
import ./typed_text { is_unseen }

// Names match just if they have the same key. README.md gives the rule.
pub fn name_key(name: Str) -> Text {
  var plain = ""
  for c in unicode.nfd(name).chars {
    if not is_unseen(c) and not is_accent(c) { plain.push_char(plain_form(c)) }
  }

  unicode.name_key(plain)
}

fn is_accent(c: Char) -> Bool { c is '\u{300}'..='\u{36f}' }

table plain_form(c: Char) -> Char {
  'ı'        => 'i'
  '‘' or '’' => '\''
  '“' or '”' => '"'
  else       => c
}
