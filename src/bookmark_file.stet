// The file that keeps this run's bookmarks, however the run ends.
//
// A save writes the whole printout to a hidden draft, and then renames that, so the file is never
// half written. It goes like this:
//
// 1. Lock the run's file, if it has one. If that isn't as the run left it, forget it.
// 2. If it's the file that the user opened, replace that (`save_opened`).
// 3. Otherwise, or if that file can't be replaced, use a numbered file in the current folder
//    (`save_numbered`). That's the run's own if it has one, or else the first free name of
//    bookmarks.md, bookmarks-2.md and so on.
import file_changes { Snapshot }
import io

// A file that this run made in the current folder, or the one that the user opened.
type Home = numbered(Int) | opened(Path)

fn Home.path(self) -> Path {
  match self {
    :numbered(number) => path(number)
    :opened(file) => file
  }
}

// `stat` tells this file from any other that's given its name. An edit shows in that or in `text`.
data Saved { home: Home, stat: io.Stat, text: Frozen<Text> }

// The name still leads to the file that this run left there. A link is followed only if the user
// opened it.
fn Saved.is_in_place(self) -> Bool {
  match @home {
    :numbered(number) => io.stat_no_follow(path(number)) == @stat
    :opened(file) => io.stat(file) == @stat
  }
}

pub type BookmarkFile { last_saved: Saved? = none, pub readonly has_last_save_failed: Bool = false }

pub fn BookmarkFile.new() -> BookmarkFile { BookmarkFile {} }

// A file that the user named, as it was read.
pub type Opened { pub readonly text: Text, path: Path, stat: io.Stat? }

pub fn read(file: Path) -> Opened {
  claim never uses files except [files.read]

  // This comes first, so that an edit during the read shows as a change.
  stat = io.stat(file)
  Opened { text: io.read_text(file), path: file, stat }
}

// Makes the opened file this run's own, if it can be written and has nothing but `printout`.
pub fn BookmarkFile.adopting(opened: Opened, printout: Str) -> BookmarkFile {
  claim if result.last_saved is not none { opened.text == printout }
  claim never uses files except [io.open_to_write]
  claim before io.open_to_write(_, create, _) { not create }

  stat = opened.stat else return BookmarkFile.new()
  if opened.text != printout or stat.kind != :file { return BookmarkFile.new() }
  _ = io.open_to_write(opened.path, create: false, durable: false) catch _ {
    return BookmarkFile.new()
  }

  BookmarkFile {
    last_saved: Saved { home: :opened(opened.path), stat, text: Frozen.of(opened.text) },
  }
}

// Makes `text` the whole of the run's file, and returns that file's name.
pub fn BookmarkFile.save(edit self, text: Str) -> Text {
  claim @has_last_save_failed == fails

  // It replaces an opened file only on condition that it has exactly what this run last saw there.
  claim before Snapshot.replace_if_unchanged(expected, to, _, _) {
    old @last_saved is some(own)
      and to == own.home.path()
      and expected.bytes is some(bytes)
      and bytes == own.text.value.bytes
  }

  claim never uses files except [
    BookmarkFile.lock_or_disown,
    BookmarkFile.save_numbered,
    BookmarkFile.save_opened,
  ]

  @has_last_save_failed = true  // This stands if any step fails.
  _lock = @lock_or_disown()
  saved_in = if copy @last_saved is some(saved) and saved.home is :opened(file) {
    match @save_opened(file, saved.text.value, text) {
      :replaced => file.display()
      :not_replaceable => @save_numbered(text)
    }
  } else {
    @save_numbered(text)
  }

  @has_last_save_failed = false
  saved_in
}

// Step 1: locking the file.

// How long to wait for another run's save, before leaving the file to that run.
const lock_wait = 1s

// Two runs can both own a file, if one opened it, until either replaces it. So each holds a lock on
// it from this look until its save is done. Gives the file up if it isn't as this run left it.
fn BookmarkFile.lock_or_disown(edit self) -> io.File? {
  claim @last_saved is none or identical(@last_saved, old @last_saved)
  claim before io.open_to_write(opened, create, _) {
    not create and last Saved.is_in_place(saved) returned true and opened == saved.home.path()
  }

  claim never uses files except [files.read, io.File.lock, io.open_to_write]

  saved = try copy @last_saved
  if saved.is_in_place() {
    // This fails if the file has been made read-only, which wouldn't stop a rename.
    file = io.open_to_write(saved.home.path(), create: false, durable: false)
    if lock(file) and file.read_all() == saved.text.value.bytes and saved.is_in_place() {
      return file
    }
  }

  @last_saved = none
  none
}

// Returns false if someone else has the lock. On a disk that has no locks, saves go on without.
fn lock(file: io.File) -> Bool {
  file.lock(lock_wait) catch e {
    if e.reason is not :busy | :unsupported { fail e }
    return e.reason is :unsupported
  }

  true
}

// Step 2: replacing the file that the user opened.

type Replacement = replaced | not_replaceable

// The draft has to be beside the file, which may be in any folder. package.stet lets this program
// make no file there, apart from the hidden one that `replace_if_unchanged` names after the file.
// So this can't write a draft of its own, as `save_numbered` does.
fn BookmarkFile.save_opened(edit self, file: Path, last_seen: Str, text: Str) -> Replacement {
  claim never uses files except [Snapshot.replace_if_unchanged, io.stat]

  Snapshot { bytes: copy last_seen.bytes }.replace_if_unchanged(file, text) catch e {
    // Trying again wouldn't help, as when the file's folder can't be written or it's a mount point.
    if e.reason is :changed | :denied | :read_only | :invalid | :busy { return :not_replaceable }
    fail e
  }

  @last_saved =
    io.stat(file).map(stat => Saved { home: :opened(file), stat, text: Frozen.of(text) })
  :replaced
}

// Step 3: saving in a numbered file.

// `io.save` won't do. It would replace whatever took the name while it was writing, and it removes
// the drafts of other runs that were killed.
fn BookmarkFile.save_numbered(edit self, text: Str) -> Text {
  // It replaces only a file that it has just found to be its own, and removes only its own draft.
  claim before io.rename(_, to, _) {
    last BookmarkFile.number_to_replace returned some(own) and to == path(own)
  }

  claim before io.remove(removed, _) { io.create_new(removed, _) returned _ }
  claim never uses files except [
    io.create_new,
    io.File.add,
    io.File.close,
    io.File.stat,
    io.File.sync,
    io.remove,
    io.rename,
    io.rename_new,
    io.stat,
    io.stat_no_follow,
    io.sync_parent,
  ]

  // A link that has taken a file's name never passes for that file.
  claim io.stat never called

  // It tries to remove any draft that it doesn't put in place.
  claim after io.create_new(_, _) returned _ {
    BookmarkFile.put_in_place returned _ or io.remove called
  }

  draft: Path = "./.bookmarks-{Random.below(1 << 48)}.tmp"
  file = io.create_new(draft, replacing: @number_to_replace().map(own => path(own)))
  (number, saved_stat) = {
    file.add(text)
    file.sync()
    stat = file.stat()
    file.close()
    (@put_in_place(draft), stat)
  } catch e {
    io.remove(draft)
    fail e
  }

  @last_saved = Saved { home: :numbered(number), stat: saved_stat, text: Frozen.of(text) }
  io.sync_parent(path(number))
  name(number)
}

// Returns the number in the draft's new name. Nothing slow may come between the look at the old
// file and the rename, so the caller does the syncs.
fn BookmarkFile.put_in_place(self, draft: Path) -> Int {
  if @number_to_replace() is some(own) {
    io.rename(draft, path(own), durable: false)
    return own
  }

  var number = 1
  loop {
    io.rename_new(draft, path(number), durable: false) catch io.Error { reason: :exists, .. } {
      number += 1
      continue
    }

    return number
  }
}

// Returns the number in the name of the run's file, if it's a numbered one that's still in place.
fn BookmarkFile.number_to_replace(self) -> Int? {
  saved = try @last_saved
  :numbered(number) = saved.home else return none
  if saved.is_in_place() { number } else { none }
}

fn name(number: Int) -> Text {
  if number == 1 { "bookmarks.md" } else { "bookmarks-{number}.md" }
}

fn path(number: Int) -> Path { "./{name(number)}" }
