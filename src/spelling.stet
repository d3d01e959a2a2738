// Comparing the names and subjects that people type.
import unicode

// Two texts have the same key if they read the same on the page, apart from case. The page shows
// any run of spaces as one, and some characters not at all. Letters that only look alike, such as a
// Latin and a Cyrillic A, still differ.
pub fn key(text: Str) -> Text {
  var shown = ""
  for c in text.chars {
    if not is_invisible(c) {
      shown.push_char(if is_blank_symbol(c) { ' ' } else { c })
    }
  }

  unicode.name_key(unicode.words(shown).join(" "))
}

pub fn shows_nothing(text: Str) -> Bool { key(text).is_empty() }

// The blank Braille pattern and the null notehead are drawn as gaps, but aren't spaces to Unicode.
fn is_blank_symbol(c: Char) -> Bool { c is '\u{2800}' | '\u{1d159}' }

fn is_invisible(c: Char) -> Bool {
  unicode.is_default_ignorable(c) or (unicode.category(c) is :control and not c.is_space())
}
