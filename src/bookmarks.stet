// The people whom the user has picked out, and the text that they print as.
import unicode/wrapping
import ./census { Bed }
import ./charter { Charter }
import ./dossier { Dossier }
import ./empire { Empire }
import ./place_names { empire_name }
import ./sketch { Sketch }

const print_width = 78.0

pub data Bookmark { empire: Empire, bed: Bed, sketch: Sketch }

pub type Bookmarks { pub readonly items: List<Bookmark> = [] }

pub fn Bookmarks.new() -> Bookmarks { Bookmarks {} }

pub fn Bookmarks.find(self, empire: Empire, bed: Bed) -> Size? {
  @items.find_where(item => item.bed == bed and item.empire == empire)
}

// Bookmarks a person, or removes the bookmark that they have. Returns true if one was added.
pub fn Bookmarks.toggle(edit self, empire: Empire, bed: Bed) -> Bool {
  if @find(empire, bed) is some(position) {
    @remove(position)
    return false
  }

  @items.push(Bookmark { empire, bed, sketch: Sketch.of(empire, Dossier.of(empire, bed)) })
  true
}

pub fn Bookmarks.remove(edit self, position: Size) { _ = @items.remove(position) }

// Each empire's sketches come after what's needed to open that empire again.
pub fn Bookmarks.printout(self) -> Text {
  var blocks = List<Text>(), last_charter: Charter? = none
  for item in @items {
    if last_charter != item.empire.charter { blocks.push(charter_block(item.empire)) }
    last_charter = item.empire.charter
    blocks.push("## {item.sketch.title}")
    blocks += item.sketch.paragraphs.map(paragraph => wrapped(paragraph))
  }

  blocks.map(block => "{block}\n").join("\n")
}

fn charter_block(empire: Empire) -> Text {
  charter = empire.charter
  """
    # {empire_name(empire)}

    - Seed: {charter.seed}
    - Peoples: {charter.peoples.join(", ")}
    - Trades: {charter.trades.join(", ")}
    """
}

fn wrapped(paragraph: Str) -> Text {
  wrapping.at_spaces(paragraph, print_width, word => F64(word.char_count())).join("\n")
}
