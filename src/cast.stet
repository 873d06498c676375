// Reads a printout back into bookmarks. The user may have edited it.
import ./address { Address }
import ./bookmarks { Bookmarks }
import ./cast_line { classify, field_in, Line }
import ./charter { Draft }
import ./empire { Empire }
import ./note { Note }
import ./person { Person }
import ./place_names { empire_name }
import ./printout { Field, wrapped }

// `skipped_note` is the number of the first "Note:" line that was skipped, or that a later one
// replaced with other words.
pub data Cast { bookmarks: Bookmarks, skipped_note: Int? }

pub type Refusal = no_person | bad_line(number: Int, reason: Text)

pub fn Refusal.message(self) -> Text {
  match self {
    :no_person => "There is no person in it."
    :bad_line(number, reason) => "line {number}: {reason}"
  }
}

data BadLine { reason: Text }

pub fn parse(text: Str) -> Cast {
  claim if succeeds { result.bookmarks.items.size > 0 }

  lines = text.lines()
  var reader = Reader { empire_names: empire_names(lines) }
  for i, line in lines {
    // A people or a trade can be any text, so a sketch can wrap to a line that looks like a note, a
    // heading or a seed. In a printout, the real ones come after an empty line.
    if i > 0 and not lines[i - 1].is_empty() and reader.skip_sketch_line(line) { continue }

    kind = classify(line)
    reader.read(i + 1, kind) catch bad { fail Refusal.bad_line(i + 1, bad.reason) }

    // Prose below a line that has to be whole could be the rest of it, wrapped by an editor.
    if reader.needs_whole(kind) and lines.get(i + 1) is some(below) and classify(below) is :prose {
      fail Refusal.bad_line(i + 2, "Join this line to the one above, or put an empty line between.")
    }
  }

  if reader.bookmarks.items.is_empty() { fail Refusal.no_person }
  Cast { bookmarks: reader.bookmarks, skipped_note: reader.notes.skipped.min() }
}

// An empire's name follows from its seed alone. A bad seed is refused when its line is read.
fn empire_names(lines: [Str]) -> Set<Text> {
  Set.of(lines.filter_map(line => {
    some((:seed, seed)) = field_in(line) else return none
    empire_name(Empire.new(Draft { seed }.parse() catch _ { return none }))
  }))
}

// The latest empire, as far as the lines in `fields` give it.
data CharterLines { draft: Draft = Draft {}, fields: List<Field> = [] }

// A repeated field begins the next empire.
fn CharterLines.read(edit self, field: Field, typed: Str) {
  if @fields.has(field) { @fields.clear() }
  @fields.push(field)
  match field {
    :seed => @draft.seed = typed
    :peoples => @draft.peoples = typed
    :trades => @draft.trades = typed
  }

  // The draft's other fields have passed already, so any problem is on this line.
  _ = @draft.parse() catch problem { fail BadLine { reason: problem.message() } }
}

fn CharterLines.empire(self) -> Empire {
  if @fields.size < Field.all.size {
    fail BadLine { reason: "A person needs an empire's Seed, Peoples and Trades lines above." }
  }

  Empire.new(@draft.parse() catch _ { panic("each field was checked as it was read") })
}

// Someone's position in the bookmarks, and the lines of their sketch that haven't come yet.
data LatestPerson { position: Size, sketch_lines: List<Text> }

// The numbers of "Note:" lines: each person's first, by their position, and those that were lost.
data NoteLines { first: Map<Size, Int> = Map(), skipped: List<Int> = [] }

// `empire_names` tell an empire's title from a heading of the user's own. `person` is none until
// someone is listed under the latest empire.
data Reader {
  empire_names: Set<Text>,
  bookmarks: Bookmarks = Bookmarks.new(),
  charter: CharterLines = CharterLines {},
  person: LatestPerson? = none,
  notes: NoteLines = NoteLines {},
  is_under_own_heading: Bool = false,
}

// Returns true if this is a line of the latest person's sketch. Each is skipped only once, since if
// it comes again, the user wrote it.
fn Reader.skip_sketch_line(edit self, line: Str) -> Bool {
  edit person = @person else return false
  at = person.sketch_lines.find(line) else return false
  _ = person.sketch_lines.remove(at)
  true
}

fn Reader.read(edit self, line_number: Int, line: Line) {
  match line {
    :field(field, typed) => {
      @charter.read(field, typed)
      @person = none
    }
    :person(name, number) => @read_person(name, number)
    :title(name) => @is_under_own_heading = not @empire_names.has(name)
    :own_heading => @is_under_own_heading = true
    :note(_) if @is_under_own_heading => @notes.skipped.push(line_number)
    :note(typed) => @read_note(line_number, typed)
    :blank | :list_item | :prose => {}
  }
}

// A seed, a list or a note runs to the end of its line. That doesn't matter if the note is skipped.
fn Reader.needs_whole(self, line: Line) -> Bool {
  line is :field(_, _) or (line is :note(_) and not @is_under_own_heading)
}

fn Reader.read_person(edit self, name: Str, number: Str) {
  empire = @charter.empire()
  address = Address.from_number(empire, number)
    else fail BadLine { reason: "The census has no number {number}." }
  person = Person.in_bed(empire, address.person_bed())
  if name.words().list().join(" ") != person.name() {
    fail BadLine { reason: "{number} is {person.name()}, and the heading has another name." }
  }

  position = @bookmarks.add(empire, person.bed)
  paragraphs = @bookmarks.items[position].sketch.paragraphs(:game_master)
  sketch_lines = paragraphs.flat_map(paragraph => wrapped(paragraph))
  (@person, @is_under_own_heading) = (LatestPerson { position, sketch_lines }, false)
}

fn Reader.read_note(edit self, line_number: Int, typed: Str) {
  position = @person?.position else fail BadLine { reason: "A note needs a person above it." }
  note = Note.parse(typed) catch problem { fail BadLine { reason: problem.message } }
  first = copy @notes.first.get_or_insert(position, line_number)
  if first != line_number and note != @bookmarks.items[position].note { @notes.skipped.push(first) }
  @bookmarks.set_note(position, note)
}
