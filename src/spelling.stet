// Tells when two names differ only in their case or their spaces, so that one is likely a slip.
import unicode

// A space of any kind, which is what `is_blank` goes by.
fn is_space(c: Char) -> Bool {
  c.is_space() or c is '\u{200b}'..='\u{200d}' | '\u{2060}' | '\u{feff}'
}

fn trim(name: Str) -> Str { unicode.trim_where(name, is_space) }

// Names are alike if they have the same key. It has A to Z in lower case, no spaces at its ends,
// and an underscore for each other space.
pub fn key_of(name: Str) -> Text {
  var key = ""
  key.reserve(name.size)
  for c in trim(name).chars {
    key.push_char(if is_space(c) { '_' } else { c.lower_ascii() })
  }

  key
}

// True if the two are alike, but aren't the same.
pub fn is_misspelling(written: Str, name: Str) -> Bool {
  // Each joined file's header is checked, so this saves building keys for most of its cells.
  if trim(written).char_count() != trim(name).char_count() { return false }
  written != name and key_of(written) == key_of(name)
}
