// The reason that goes with an excuse, a revocation, a withdrawal, a correction or a cancellation.
import unicode

// Whether it has a letter or a digit that can be seen, of any script.
pub fn is_visible(text: Str) -> Bool {
  for c in text.chars {
    if (unicode.is_letter(c) or unicode.is_digit(c)) and not is_drawn_blank(c) { return true }
  }

  false
}

// Unicode counts the Hangul fillers as letters, and Egyptian's full and half blanks too.
fn is_drawn_blank(c: Char) -> Bool {
  unicode.is_default_ignorable(c) or c is '\u{13441}' | '\u{13442}'
}
