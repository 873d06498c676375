// Reads a printout back into bookmarks. The user may have edited it.
import ./address { Address }
import ./bookmarks { Bookmarks }
import ./charter { Draft }
import ./empire { Empire }
import ./note { Note }
import ./person { Person }
import ./place_names { empire_name }
import ./printout { empire_marks, Field, note_label, person_marks, players_suffix, wrapped }

// `skipped_note` is the number of the first "Note:" line that was skipped, or that a later one
// replaced with other words.
pub data Cast { bookmarks: Bookmarks, skipped_note: Int? }

pub type Refusal = no_person | bad_line(number: Int, reason: Text)

pub fn Refusal.message(self) -> Text {
  match self {
    :no_person => "There is no person in it."
    :bad_line(number, reason) => "line {number}: {reason}"
  }
}

data BadLine { reason: Text }

// `draft` has the latest empire, as far as the lines in `fields` give it. `person` is the position
// of the latest person under it, and `sketch_lines` are what their paragraphs print as. `titles`
// has the names of all the file's empires. `first_notes` has the number of each person's first
// "Note:" line, by their position.
data Reader {
  titles: Set<Text>,
  bookmarks: Bookmarks = Bookmarks.new(),
  draft: Draft = Draft {},
  fields: List<Field> = [],
  person: Size? = none,
  sketch_lines: List<Text> = [],
  is_under_users_heading: Bool = false,
  first_notes: Map<Size, Int> = Map(),
  skipped_notes: List<Int> = [],
}

pub fn parse(text: Str) -> Cast {
  claim if succeeds { result.bookmarks.items.size > 0 }

  lines = text.lines()
  var reader = Reader { titles: Set.of(lines.filter_map(line => empire_named_by(line))) }
  for i, line in lines {
    // A people or a trade can be any text, so a sketch can wrap to a line that looks like a note, a
    // heading or a seed. In a printout, the real ones come after an empty line.
    if i > 0 and not lines[i - 1].is_empty() and reader.sketch_lines.find(line) is some(at) {
      _ = reader.sketch_lines.remove(at)  // If it comes again, the user wrote it.
      continue
    }

    is_taken_whole = reader.read_line(i + 1, line) catch bad {
      fail Refusal.bad_line(i + 1, bad.reason)
    }

    if is_taken_whole and lines.get(i + 1) is some(below) and could_be_overflow(below) {
      fail Refusal.bad_line(i + 2, "Join this line to the one above, or put an empty line between.")
    }
  }

  if reader.bookmarks.items.is_empty() { fail Refusal.no_person }
  Cast { bookmarks: reader.bookmarks, skipped_note: reader.skipped_notes.min() }
}

// This line could be the rest of the one above, wrapped by an editor.
fn could_be_overflow(line: Str) -> Bool {
  not (line.is_blank() or line.starts_with("-") or line.starts_with(note_label))
    and any_heading(line) is none
}

// An empire's name follows from its seed alone. A bad seed is refused when its line is read.
fn empire_named_by(line: Str) -> Text? {
  draft = Draft { seed: try line.strip_prefix(Field.seed.label) }
  empire_name(Empire.new(draft.parse() catch _ { return none }))
}

// Returns true if it took a seed, a list or a note, which runs to the end of the line.
fn Reader.read_line(edit self, line_number: Int, line: Str) -> Bool {
  for field in Field.all {
    if line.strip_prefix(field.label) is some(typed) {
      @read_field(field, typed)
      return true
    }
  }

  if parse_heading(line) is some((name, number)) {
    @read_person(name, number)
    @is_under_users_heading = false
  } else if any_heading(line) is some((marks, text)) {
    @is_under_users_heading =
      not (marks == empire_marks and @titles.has(text.trim_suffix(players_suffix)))
  }

  typed = line.strip_prefix(note_label) else return false
  if @is_under_users_heading {
    @skipped_notes.push(line_number)
    return false
  }

  @read_note(line_number, typed)
  true
}

// A heading may have up to three spaces before it, as in Markdown.
fn unindented(line: Str) -> Str { line[min(line.skip(0, " "), 3)..] }

// Returns the marks and the text of a heading. An editor may have put a byte-order mark before the
// first.
fn any_heading(line: Str) -> (Str, Str)? {
  bare = unindented(line.trim_prefix("\u{feff}"))
  marks = try bare.words().first()
  if not "######".starts_with(marks) { return none }
  (marks, (try bare.strip_prefix(marks)).trim())
}

fn Reader.read_field(edit self, field: Field, typed: Str) {
  if @fields.has(field) { @fields.clear() }
  @fields.push(field)
  (@person, @sketch_lines) = (none, [])
  match field {
    :seed => @draft.seed = typed
    :peoples => @draft.peoples = typed
    :trades => @draft.trades = typed
  }

  // The draft's other fields have passed already, so any problem is on this line.
  _ = @draft.parse() catch problem { fail BadLine { reason: problem.message() } }
}

// Returns the name and the number in a line such as "## Ann Oak (1.2.3.4.5)".
fn parse_heading(line: Str) -> (Str, Str)? {
  title = try unindented(line).strip_prefix("{person_marks} ")
  (name, some(number)) = (try title.trim().strip_suffix(")")).cut_last('(') else return none
  parts = number.split('.').list()
  is_number = parts.all(part => not part.is_empty() and part.bytes.all(byte => byte.is_digit()))
  if is_number and parts.size == 5 { (name, number) } else { none }
}

fn Reader.read_person(edit self, name: Str, number: Str) {
  if @fields.size < Field.all.size {
    fail BadLine { reason: "A person needs an empire's Seed, Peoples and Trades lines above." }
  }

  empire = Empire.new(@draft.parse() catch _ { panic("each field was checked as it was read") })
  address = Address.from_number(empire, number)
    else fail BadLine { reason: "The census has no number {number}." }
  person = Person.in_bed(empire, address.person_bed())
  if name.words().list().join(" ") != person.name() {
    fail BadLine { reason: "{number} is {person.name()}, and the heading has another name." }
  }

  position = @bookmarks.add(empire, person.bed)
  paragraphs = @bookmarks.items[position].sketch.paragraphs(:game_master)
  (@person, @sketch_lines) = (position, paragraphs.flat_map(paragraph => wrapped(paragraph)))
}

fn Reader.read_note(edit self, line_number: Int, typed: Str) {
  position = @person else fail BadLine { reason: "A note needs a person above it." }
  note = Note.parse(typed) catch problem { fail BadLine { reason: problem.message } }
  first = copy @first_notes.get_or_insert(position, line_number)
  if first != line_number and note != @bookmarks.items[position].note { @skipped_notes.push(first) }
  @bookmarks.set_note(position, note)
}
