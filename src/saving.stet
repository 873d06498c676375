// What follows each change to the bookmarks: a save, and a notice of how that went.
import ./bookmark_file { BookmarkFile }
import ./bookmarks { Bookmarks }
import ./notice { Notice }
import ./printout

pub const cant_keep = "Can't keep the bookmarks in a file. They'll be printed when you quit."

// The file's name follows `lead` in the notice.
pub table Change   | lead: Str {
  bookmarked       | "Bookmarked, and kept in"
  bookmark_removed | "Bookmark removed. Saved in"
  noted            | "Noted, and kept in"
  note_removed     | "Note removed. Saved in"
}

// Saves the bookmarks, and says which file has them, or else that they can't be saved.
pub fn save(change: Change, bookmarks: Bookmarks, edit file: BookmarkFile, edit notice: Notice) {
  claim every BookmarkFile.save(_, _) returned name { notice.text.ends_with("{name}.") }
  claim file.has_last_save_failed == (BookmarkFile.save failed _)

  // The file keeps the secrets and notes, even in the players' view. A signal doesn't cut the save
  // short, so that the file has the bookmarks that are then printed.
  name = as_cleanup(() => file.save(printout.of(bookmarks, :game_master))) catch _ {
    notice.say(cant_keep)
    return
  }

  notice.say("{change.lead} {name}.")
}
