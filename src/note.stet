// What the user has recorded about someone.
import unicode
import ./charter { tidy }

const max_characters = 200

pub type Note { pub readonly text: Text }
  // It's one line of printable text, so it can't pass for any other part of a printout.
  claim not @text.is_empty() and not @text.chars.any(char => char.is_unsafe_to_print())
  claim unicode.grapheme_count(@text) <= 200

pub Note is Equal

pub table NoteProblem | message: Str {
  too_long            | "A note has at most 200 characters."
  unprintable         | "Leave out control characters."
}

// Returns none if nothing was typed but spaces.
pub fn Note.parse(typed: Str) -> Note? {
  text = tidy(typed) catch _ { fail NoteProblem.unprintable }
  if text.is_empty() { return none }
  if unicode.grapheme_count(text) > max_characters { fail NoteProblem.too_long }
  Note { text }
}
