// The state of the interface, and what the user can do to it. This knows nothing about the screen.
import ./address { Address }
import ./bookmark_file { BookmarkFile }
import ./bookmarks { Bookmark, Bookmarks }
import ./cast { Cast }
import ./charter { Draft }
import ./dice { Dice }
import ./empire { Empire }
import ./note { Note }
import ./note_box { NoteBox }
import ./notice { has_a_note, notes_are_unsaved, Notice }
import ./printout
import ./saving { cant_keep, Change }
import ./sketch { Audience }
import ./tour { Tour }

pub type Screen = form | tour | bookmarks

// `typed_number` is none unless the user is being asked for a census number.
pub data App {
  screen: Screen = :form,
  audience: Audience = :game_master,
  draft: Draft = Draft {},
  tour: Tour? = none,
  bookmarks: Bookmarks = Bookmarks.new(),
  file: BookmarkFile = BookmarkFile.new(),
  selected_bookmark: Size = 0,
  typed_number: Text? = none,
  note_box: NoteBox? = none,
  notice: Notice = Notice.new(),
}

// Starts in the list of the bookmarks that a printout has, with the first one's empire behind it. A
// players' copy starts in the players' view, so that quitting at once prints it again. It's never
// adopted, since a save would put the secrets in it.
pub fn App.open(path: Path) -> App {
  opened = bookmark_file.read(path)
  Cast { bookmarks, skipped_note } = cast.parse(opened.text)
  file = BookmarkFile.adopting(opened, printout.of(bookmarks, :game_master))
  empire = copy bookmarks.items[0].empire
  App {
    screen: :bookmarks,
    audience: if opened.text == printout.of(bookmarks, :players) { :players } else { :game_master },
    draft: Draft.of(empire.charter),
    tour: Tour.new(empire),
    bookmarks,
    file,
    notice: Notice.new(skipped_note.map(line => "Skipped the note on line {line}.") else ""),
  }
}

pub fn App.toggle_players_view(edit self) {
  @audience = if @audience == :players { :game_master } else { :players }
}

// Returns true if the program may end. Otherwise it warns that the players' copy would lose notes.
pub fn App.ask_to_leave(edit self) -> Bool {
  claim result or (@notice.text == notes_are_unsaved and @notice.warning == :leaving)
  claim result
    == (@audience == :game_master
      or not @file.has_last_save_failed
      or @notice.last_warning == :leaving
      or every item in @bookmarks.items { item.note is none })

  would_lose_notes = @audience == :players
    and @file.has_last_save_failed
    and @bookmarks.items.any(item => item.note is not none)
  not would_lose_notes or @notice.confirm(:leaving)
}

// Opens the empire that the form describes, or says what's wrong with the form.
pub fn App.take_census(edit self) {
  claim @bookmarks.items == old @bookmarks.items

  charter = @draft.parse() catch problem {
    @notice.say(problem.message())
    return
  }

  (@tour, @screen) = (Tour.new(Empire.new(charter)), :tour)
}

pub fn App.visit_typed_number(edit self) {
  number = @typed_number else return
  edit tour = @tour else return
  address = Address.from_number(tour.empire, number) else {
    @notice.say("The census has no such number.")
    return
  }

  tour.visit(address.trail)
  @typed_number = none
}

pub fn App.visit_any_match(edit self, dice: Dice) {
  edit tour = @tour else return
  if not tour.visit_any_match(dice) { @notice.say("Nobody here matches the filter.") }
}

pub fn App.open_selected_bookmark(edit self) {
  claim @bookmarks.items == old @bookmarks.items
  claim if @bookmarks.items.get(old @selected_bookmark) is some(bookmark) {
    @tour is some(tour) and tour.empire == bookmark.empire and tour.is_at_person(bookmark.bed)
  }

  bookmark = @bookmarks.items.get(@selected_bookmark) else return
  if @tour?.empire != bookmark.empire { @tour = Tour.new(bookmark.empire) }
  if edit @tour is some(tour) { tour.visit_person(bookmark.bed) }
  @screen = :tour
}

// Removing this bookmark would lose a note, and the last key didn't warn of that.
spec fn App.needs_warning(self, position: Size) -> Bool {
  @bookmarks.items.get(position)?.note is not none and @notice.last_warning != :removing(position)
}

// No note has been lost, unless the user had just been warned of it.
spec fn App.keeps_notes_of(self, before: App) -> Bool {
  every i, item in before.bookmarks.items {
    item.note is none or before.notice.last_warning == :removing(i) or @bookmarks.items.has(item)
  }
}

pub fn App.toggle_bookmark(edit self) {
  // Only the current person gains or loses a bookmark.
  claim if @tour is some(tour) and tour.current_person() is some(bed) {
    if (old @bookmarks).find(tour.empire, bed) is some(at) and (old self).needs_warning(at) {
      @bookmarks.items == old @bookmarks.items
        and @notice.text == has_a_note
        and @notice.warning == :removing(at)
    } else {
      @bookmarks.has(tour.empire, bed) != (old @bookmarks).has(tour.empire, bed)
        and every item in old @bookmarks.items {
          item.is_of(tour.empire, bed) or @bookmarks.items.has(item)
        }
    }
  } else {
    @bookmarks.items == old @bookmarks.items
  }

  // The other bookmarks stay in the order they were made, and a new one has its person's sketch.
  claim if @tour is some(tour) and tour.current_person() is some(bed) {
    match (old @bookmarks).find(tour.empire, bed) {
      some(at) =>
        (old self).needs_warning(at) or @bookmarks.items == (old @bookmarks.items).without(at)
      none => @bookmarks.items == old @bookmarks.items + [Bookmark.of(tour.empire, bed)]
    }
  }

  claim @keeps_notes_of(old self)

  // The screen says that a bookmark is kept only if the save succeeded.
  claim if BookmarkFile.save failed _ { @notice.text == cant_keep }

  tour = @tour else return
  bed = tour.current_person() else {
    @notice.say("Only a person can be bookmarked. Open a household to find one.")
    return
  }

  if @bookmarks.find(tour.empire, bed) is some(position) {
    @remove_bookmark(position)
  } else {
    _ = @bookmarks.add(tour.empire, bed)
    @save(:bookmarked)
  }
}

pub fn App.remove_selected_bookmark(edit self) {
  spec at = old @selected_bookmark
  claim @bookmarks.items
    == if at < (old @bookmarks.items).size and not (old self).needs_warning(at) {
      (old @bookmarks.items).without(at)
    } else {
      old @bookmarks.items
    }

  claim @keeps_notes_of(old self)
  claim if BookmarkFile.save failed _ { @notice.text == cant_keep }

  if @selected_bookmark < @bookmarks.items.size { @remove_bookmark(@selected_bookmark) }
}

// If the bookmark has a note, the first try only warns.
fn App.remove_bookmark(edit self, position: Size) {
  require position < @bookmarks.items.size

  has_note = @bookmarks.items[position].note is not none
  if has_note and not @notice.confirm(:removing(position)) { return }
  @bookmarks.remove(position)
  @save(:bookmark_removed)
}

// Opens the note box for the selected bookmark, or for the person whose page is open.
pub fn App.edit_note(edit self) {
  if @audience == :players {
    @notice.say("Notes are hidden. Press v to show them.")
  } else if @screen == :bookmarks {
    bookmark = @bookmarks.items.get(@selected_bookmark) else return
    @note_box = NoteBox.open(@bookmarks, bookmark.empire, bookmark.bed)
  } else if @tour is some(tour) and tour.here().level == :person {
    @note_box = NoteBox.open(@bookmarks, tour.empire, tour.here().beds.from)
  } else {
    @notice.say("Only a person can have a note.")
  }
}

// Keeps what's in the box and closes it, or says what's wrong with that.
pub fn App.keep_note(edit self) {
  // Nobody loses their bookmark or their place, and nobody else's note changes.
  claim (old @bookmarks.items).size <= @bookmarks.items.size
  claim every i, item in old @bookmarks.items {
    if old @note_box is some(box) and item.is_of(box.empire, box.bed) {
      @bookmarks.items[i].is_of(box.empire, box.bed)
    } else {
      @bookmarks.items[i] == item
    }
  }

  // Nobody else gains a bookmark.
  claim every item in @bookmarks.items[(old @bookmarks.items).size..] {
    old @note_box is some(box) and item.is_of(box.empire, box.bed)
  }

  // If what was typed can be a note, the box closes and that's its person's note.
  claim if old @note_box is some(box) and Note.parse(box.typed) returns note {
    @note_box is none and @bookmarks.note_of(box.empire, box.bed) == note
  }

  claim if BookmarkFile.save failed _ { @notice.text == cant_keep }

  box = @note_box else return
  change = box.keep(edit @bookmarks) catch problem {
    @notice.say(problem.message)
    return
  }

  @note_box = none
  if change is some(made) { @save(made) }
}

fn App.save(edit self, change: Change) { saving.save(change, @bookmarks, edit @file, edit @notice) }
