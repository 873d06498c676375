// The people whom the user has picked out, and the text that they print as.
import unicode/wrapping
import ./census { Bed }
import ./charter { Charter }
import ./dossier { Dossier, Link }
import ./empire { Empire }
import ./note { Note }
import ./place_names { empire_name }
import ./sketch { Audience, Sketch }

const print_width = 78.0
pub const players_mark = " (players' copy)"

pub data Bookmark { empire: Empire, bed: Bed, sketch: Sketch, note: Note? = none }

pub type Bookmarks { pub readonly items: List<Bookmark> = [] }
  // Nobody is bookmarked twice.
  claim every j, later in @items, i in 0..j { not @items[i].is_of(later.empire, later.bed) }

pub fn Bookmark.is_of(self, empire: Empire, bed: Bed) -> Bool { @bed == bed and @empire == empire }

pub spec fn Bookmarks.has(self, empire: Empire, bed: Bed) -> Bool {
  any item in @items { item.bed == bed and item.empire == empire }
}

pub fn Bookmarks.new() -> Bookmarks { Bookmarks {} }

pub fn Bookmarks.find(self, empire: Empire, bed: Bed) -> Size? {
  @items.find_where(item => item.is_of(empire, bed))
}

// Bookmarks a person, or removes the bookmark that they have. Returns true if one was added.
pub fn Bookmarks.toggle(edit self, empire: Empire, bed: Bed) -> Bool {
  claim result == not (old self).has(empire, bed) and result == @has(empire, bed)
  claim if result {
    @items[@items.size - 1].sketch == Sketch.of(empire, Dossier.of(empire, bed))
  }

  // The other bookmarks stay, in the order they were made.
  claim if result {
    @items[..@items.size - 1] == old @items
  } else {
    any i, item in old @items {
      item.is_of(empire, bed) and @items == (old @items).without(i)
    }
  }

  if @find(empire, bed) is some(position) {
    @remove(position)
    return false
  }

  _ = @add(empire, bed)
  true
}

// Bookmarks a person, unless they have a bookmark already. Returns its position.
pub fn Bookmarks.add(edit self, empire: Empire, bed: Bed) -> Size {
  claim result < @items.size and @items[result].is_of(empire, bed)
  claim if (old self).has(empire, bed) {
    @items == old @items
  } else {
    @items[..@items.size - 1] == old @items
      and result == @items.size - 1
      and @items[result].sketch == Sketch.of(empire, Dossier.of(empire, bed))
      and @items[result].note is none
  }

  if @find(empire, bed) is some(position) { return position }
  @items.push(Bookmark { empire, bed, sketch: Sketch.of(empire, Dossier.of(empire, bed)) })
  @items.size - 1
}

pub fn Bookmarks.note_of(self, empire: Empire, bed: Bed) -> Note? {
  @items[try @find(empire, bed)].note
}

pub fn Bookmarks.set_note(edit self, position: Size, take note: Note?) {
  require position < @items.size

  // Nothing changes but that one note.
  claim @items.size == (old @items).size
  claim every i, item in old @items {
    @items[i] == if i == position { Bookmark { ..item, note: old note } } else { item }
  }

  @items[position].note = note
}

pub fn Bookmarks.remove(edit self, position: Size) {
  require position < @items.size
  claim @items == (old @items).without(position)

  _ = @items.remove(position)
}

// Each empire's sketches come after what's needed to open that empire again.
pub fn Bookmarks.printout(self, audience: Audience) -> Text {
  claim before Bookmark.blocks(_, reader) { reader == audience }

  var blocks = List<Text>(), last_charter: Charter? = none
  for item in @items {
    if last_charter != item.empire.charter { blocks.push(charter_block(item.empire, audience)) }
    last_charter = item.empire.charter
    blocks += item.blocks(audience)
  }

  blocks.map(block => "{block}\n").join("\n")
}

fn Bookmark.blocks(self, audience: Audience) -> List<Text> {
  var blocks: List<Text> = ["## {@sketch.title}"]
  blocks += @sketch.paragraphs(audience).map(paragraph => wrapped(paragraph).join("\n"))
  blocks.push(@sketch.named.map(link => whereabouts(link)).join("\n"))
  if audience == :game_master and @note is some(note) { blocks.push("Note: {note.text}") }
  blocks
}

// Someone's part of the players' copy is the same whatever their secret and their note.
pub proof fn players_copy_gives_nothing_away(a: Bookmark, b: Bookmark) {
  require a.sketch.is_outwardly(b.sketch)
  claim a.blocks(:players) == b.blocks(:players)
}

fn charter_block(empire: Empire, audience: Audience) -> Text {
  charter = empire.charter
  mark = if audience == :players { players_mark } else { "" }
  """
    # {empire_name(empire)}{mark}

    - Seed: {charter.seed}
    - Peoples: {charter.peoples.join(", ")}
    - Trades: {charter.trades.join(", ")}
    """
}

// Towns can share a name, so a sketch's own words aren't enough to find someone.
fn whereabouts(link: Link) -> Text {
  "- {link.person.name()} ({link.number}), {link.title}, in {link.town}, {link.province}"
}

// Returns the lines that a paragraph prints as.
pub fn wrapped(paragraph: Str) -> List<Text> {
  wrapping.at_spaces(paragraph, print_width, word => F64(word.char_count()))
}
