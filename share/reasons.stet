// The reason that goes with an excuse, a revocation or a withdrawal.
import unicode

// `is_blank` lets through soft hyphens, direction marks and others that show as nothing.
pub fn is_visible(text: Str) -> Bool {
  for c in text.chars {
    if unicode.is_printable(c) and c != ' ' and not unicode.is_default_ignorable(c) { return true }
  }

  false
}
