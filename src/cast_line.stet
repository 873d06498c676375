// Decides what kind of line each one in a cast is, from that line alone.
import ./printout { empire_marks, Field, note_label, person_marks, players_suffix }

const byte_order_mark = "\u{feff}"

pub type Line =
  | field(Field, typed: Str)
  | note(typed: Str)
  | person(name: Str, number: Str)  // such as "## Ann Oak (1.2.3.4.5)"
  | title(name: Str)                // a "#" heading, which may be an empire's or the user's own
  | own_heading                     // any other heading
  | blank
  | list_item
  | prose

pub fn classify(line: Str) -> Line {
  if field_in(line) is some((field, typed)) { return :field(field, typed) }
  if line.starts_with("-") { return :list_item }
  if line.strip_prefix(note_label) is some(typed) { return :note(typed) }
  if line.is_blank() { return :blank }
  heading(line) else :prose
}

// This is the first test that `classify` makes, so a search for seeds can skip the others.
pub fn field_in(line: Str) -> (Field, Str)? {
  for field in Field.all {
    if line.strip_prefix(field.label) is some(typed) { return (field, typed) }
  }

  none
}

// As in Markdown, a heading has up to three spaces and then a word of one to six "#". An editor may
// have put a byte-order mark before the first.
fn heading(line: Str) -> Line? {
  indented = line.trim_prefix(byte_order_mark)
  bare = indented[min(indented.skip(0, " "), 3)..]
  marks = try bare.words().first()
  if not "######".starts_with(marks) { return none }
  rest = try bare.strip_prefix(marks)
  if marks == empire_marks { return :title(rest.trim().trim_suffix(players_suffix)) }

  // A person's is stricter. It has no byte-order mark, and a space, not a tab, after its marks.
  if marks == person_marks and rest.starts_with(" ") and not line.starts_with(byte_order_mark) {
    return person_titled(rest.trim()) else :own_heading
  }

  :own_heading
}

// Returns none unless the title ends in a number of five parts, in brackets.
fn person_titled(title: Str) -> Line? {
  (name, some(number)) = (try title.strip_suffix(")")).cut_last('(') else return none
  parts = number.split('.').list()
  is_number = parts.all(part => not part.is_empty() and part.bytes.all(byte => byte.is_digit()))
  if is_number and parts.size == 5 { :person(name, number) } else { none }
}
