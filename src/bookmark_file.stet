// The file in the current folder that keeps this run's bookmarks, however the run ends.
import io

// `stat` tells this file from any other that's given its name, and shows if someone has edited it.
data Saved { number: Int, stat: io.Stat }

pub type BookmarkFile { last_saved: Saved? = none }

pub fn BookmarkFile.new() -> BookmarkFile { BookmarkFile {} }

pub fn read(path: Path) -> Text { io.read_text(path) }

// Makes `text` the whole of the file, and returns the file's name. If the file isn't as this run
// left it, or there's none yet, a new one takes the first free name.
//
// `io.save` won't do. It would replace whatever took the name while it was writing, and it removes
// the drafts of other runs that were killed.
pub fn BookmarkFile.save(edit self, text: Str) -> Text {
  // It replaces or opens only a file that it has just found to be its own, and removes only its own
  // draft.
  claim before io.rename(_, to, _) {
    last BookmarkFile.own_number returned some(own) and to == path(own)
  }

  claim before io.open_to_write(opened, _, _) {
    last BookmarkFile.own_number returned some(own) and opened == path(own)
  }

  claim before io.remove(removed, _) { io.create_new(removed, _) returned _ }
  claim never uses files except [
    io.create_new,
    io.File.add,
    io.File.close,
    io.File.stat,
    io.File.sync,
    io.open_to_write,
    io.remove,
    io.rename,
    io.rename_new,
    io.stat_no_follow,
    io.sync_parent,
  ]

  // It tries to remove any draft that it doesn't put in place.
  claim after io.create_new(_, _) returned _ {
    BookmarkFile.put_in_place returned _ or io.remove called
  }

  draft: Path = "./.bookmarks-{Random.below(1 << 48)}.tmp"
  var permissions_from: Path? = none
  if @own_number() is some(own) {
    // A rename would replace even a file that has been made read-only.
    _ = io.open_to_write(path(own), create: false, durable: false)
    permissions_from = path(own)
  }

  file = io.create_new(draft, replacing: permissions_from)
  saved = {
    file.add(text)
    file.sync()
    stat = file.stat()
    file.close()
    Saved { number: @put_in_place(draft), stat }
  } catch e {
    io.remove(draft)
    fail e
  }

  @last_saved = saved
  io.sync_parent(path(saved.number))
  name(saved.number)
}

// Returns the number in the draft's new name. Nothing slow may come between the look at the old
// file and the rename, so the caller does the syncs.
fn BookmarkFile.put_in_place(self, draft: Path) -> Int {
  if @own_number() is some(own) {
    io.rename(draft, path(own), durable: false)
    return own
  }

  var number = 1
  loop {
    io.rename_new(draft, path(number), durable: false) catch io.Error { reason: :exists, .. } {
      number += 1
      continue
    }

    return number
  }
}

// Returns the number in the file's name, if it's still there as this run left it.
fn BookmarkFile.own_number(self) -> Int? {
  saved = try @last_saved
  if io.stat_no_follow(path(saved.number)) == saved.stat { saved.number } else { none }
}

fn name(number: Int) -> Text {
  if number == 1 { "bookmarks.md" } else { "bookmarks-{number}.md" }
}

fn path(number: Int) -> Path { "./{name(number)}" }
