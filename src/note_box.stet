// A note that's being edited.
import ./bookmarks { Bookmarks }
import ./census { Bed }
import ./empire { Empire }
import ./note { Note }
import ./saving { Change }

// Whose note it is, and what has been typed so far.
pub data NoteBox { empire: Empire, bed: Bed, typed: Text }

// It starts with the note that the person has.
pub fn NoteBox.open(bookmarks: Bookmarks, empire: Empire, bed: Bed) -> NoteBox {
  NoteBox { empire, bed, typed: bookmarks.note_of(empire, bed)?.text else "" }
}

// Makes what's typed the person's note, and bookmarks them. Returns none if there's nothing to
// save, since the box is empty and they had no note. Fails if what's typed can't be a note.
pub fn NoteBox.keep(self, edit bookmarks: Bookmarks) -> Change? {
  note = Note.parse(@typed)
  if note is none and bookmarks.note_of(@empire, @bed) is none { return none }
  position = bookmarks.add(@empire, @bed)
  bookmarks.set_note(position, note)
  if note is none { :note_removed } else { :noted }
}
