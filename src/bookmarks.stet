// The people whom the user has picked out, in the order they were picked.
import ./census { Bed }
import ./dossier { Dossier }
import ./empire { Empire }
import ./note { Note }
import ./sketch { Sketch }

pub data Bookmark { empire: Empire, bed: Bed, sketch: Sketch, note: Note? = none }

pub type Bookmarks { pub readonly items: List<Bookmark> = [] }
  // Nobody is bookmarked twice.
  claim every j, later in @items, i in 0..j { not @items[i].is_of(later.empire, later.bed) }

pub fn Bookmark.of(empire: Empire, bed: Bed) -> Bookmark {
  Bookmark { empire, bed, sketch: Sketch.of(empire, Dossier.of(empire, bed)) }
}

pub fn Bookmark.is_of(self, empire: Empire, bed: Bed) -> Bool { @bed == bed and @empire == empire }

pub spec fn Bookmarks.has(self, empire: Empire, bed: Bed) -> Bool {
  any item in @items { item.bed == bed and item.empire == empire }
}

pub fn Bookmarks.new() -> Bookmarks { Bookmarks {} }

pub fn Bookmarks.find(self, empire: Empire, bed: Bed) -> Size? {
  @items.find_where(item => item.is_of(empire, bed))
}

// Bookmarks a person, unless they have a bookmark already. Returns its position.
pub fn Bookmarks.add(edit self, empire: Empire, bed: Bed) -> Size {
  claim result < @items.size and @items[result].is_of(empire, bed)
  claim if (old self).has(empire, bed) {
    @items == old @items
  } else {
    @items[..@items.size - 1] == old @items
      and result == @items.size - 1
      and @items[result].sketch == Sketch.of(empire, Dossier.of(empire, bed))
      and @items[result].note is none
  }

  if @find(empire, bed) is some(position) { return position }
  @items.push(Bookmark.of(empire, bed))
  @items.size - 1
}

pub fn Bookmarks.note_of(self, empire: Empire, bed: Bed) -> Note? {
  @items[try @find(empire, bed)].note
}

pub fn Bookmarks.set_note(edit self, position: Size, take note: Note?) {
  require position < @items.size

  // Nothing changes but that one note.
  claim @items.size == (old @items).size
  claim every i, item in old @items {
    @items[i] == if i == position { Bookmark { ..item, note: old note } } else { item }
  }

  @items[position].note = note
}

pub fn Bookmarks.remove(edit self, position: Size) {
  require position < @items.size
  claim @items == (old @items).without(position)

  _ = @items.remove(position)
}
