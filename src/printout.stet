// The text that bookmarks print as, which is also what's saved. cast.stet reads it back.
import unicode/wrapping
import ./bookmarks { Bookmark, Bookmarks }
import ./charter { Charter, Draft }
import ./dossier { Link }
import ./empire { Empire }
import ./place_names { empire_name }
import ./sketch { Audience }

const print_width = 78.0

// An empire's title and a person's are Markdown headings.
pub const empire_marks = "#"
pub const person_marks = "##"

// This follows each empire's title in the players' copy.
pub const players_suffix = " (players' copy)"

pub const note_label = "Note:"

// The lines that are needed to open an empire again.
pub table Field | label: Str {
  seed          | "- Seed:"
  peoples       | "- Peoples:"
  trades        | "- Trades:"
}

// Each empire's sketches come after what's needed to open that empire again.
pub fn of(bookmarks: Bookmarks, audience: Audience) -> Text {
  claim before person_blocks(_, reader) { reader == audience }

  var blocks = List<Text>(), last_charter: Charter? = none
  for item in bookmarks.items {
    if last_charter != item.empire.charter { blocks.push(charter_block(item.empire, audience)) }
    last_charter = item.empire.charter
    blocks += person_blocks(item, audience)
  }

  blocks.map(block => "{block}\n").join("\n")
}

fn charter_block(empire: Empire, audience: Audience) -> Text {
  typed = Draft.of(empire.charter)
  suffix = if audience == :players { players_suffix } else { "" }
  """
    {empire_marks} {empire_name(empire)}{suffix}

    {Field.seed.label} {typed.seed}
    {Field.peoples.label} {typed.peoples}
    {Field.trades.label} {typed.trades}
    """
}

fn person_blocks(bookmark: Bookmark, audience: Audience) -> List<Text> {
  sketch = bookmark.sketch
  var blocks: List<Text> = ["{person_marks} {sketch.title}"]
  blocks += sketch.paragraphs(audience).map(paragraph => wrapped(paragraph).join("\n"))
  blocks.push(sketch.named.map(link => whereabouts(link)).join("\n"))
  if audience == :game_master and bookmark.note is some(note) {
    blocks.push("{note_label} {note.text}")
  }

  blocks
}

// Someone's part of the players' copy is the same whatever their secret and their note.
pub proof fn players_copy_gives_nothing_away(a: Bookmark, b: Bookmark) {
  require a.sketch.is_outwardly(b.sketch)
  claim person_blocks(a, :players) == person_blocks(b, :players)
}

// Towns can share a name, so a sketch's own words aren't enough to find someone.
fn whereabouts(link: Link) -> Text {
  "- {link.person.name()} ({link.number}), {link.title}, in {link.town}, {link.province}"
}

// Returns the lines that a paragraph prints as.
pub fn wrapped(paragraph: Str) -> List<Text> {
  wrapping.at_spaces(paragraph, print_width, word => F64(word.char_count()))
}
