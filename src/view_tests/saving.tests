// What the screen says about saves, on a disk that may fill up.
import io
import system { FakeDisk }
import extra/term_ui as ui
import /src/app { App }
import /src/printout
import ./harness { notes, render, screen_of, to_kolua }

with Fs, Disk, FileInfo, FileControl = FakeDisk.new()

// What may happen to a cast of two, from either's page or the list.
table Move      | keys: Str {
  write_note    | "ex\r"
  empty_note    | "e\x15\r"
  bookmark      | "b"
  remove        | "d"
  bookmarks     | "m"
  other_person  | "\r"
  players_view  | "v"
  quit          | "q"
  fill_the_disk | ""
  free_the_disk | ""
}

type Moves = List<Move> where it.size <= 15

// Returns the screen afterwards.
fn Move.make(self, edit app: App, edit session: ui.Session) -> Text {
  if self == :fill_the_disk { Fs.free_bytes = 0 }
  if self == :free_the_disk { Fs.free_bytes = 1_000_000 }
  session.send_keys(@keys)
  render(edit app, edit session)
}

fn files_in_folder() -> Map<Text, Text> {
  Map.of(io.list_names("."), name => (name, io.read_text("./{name}")))
}

test "q leaves with every note printed or saved, or just after a warning" (moves: Moves) {
  set_time_limit(120s)
  var app = App {}, session = ui.Session.new((80, 24))
  var screen = screen_of(edit app, "{to_kolua}b\r", 24)
  for move in [Move.fill_the_disk, :write_note, :players_view] + moves + [Move.quit, :quit] {
    was_warned = screen.contains("Notes aren't saved.")
    screen = move.make(edit app, edit session)
    if session.has_quit() {
      is_saved =
        files_in_folder().any((_, text) => text == printout.of(app.bookmarks, :game_master))
      printed = printout.of(app.bookmarks, app.audience)
      expect was_warned
        or is_saved
        or notes(app).all(note => printed.contains("Note: {note}\n") or note.is_empty())
      return
    }
  }

  panic("q twice always leaves")
}

test "whichever key writes a file, the screen names that file" (moves: Moves) {
  set_time_limit(120s)
  var app = App {}, session = ui.Session.new((80, 24))
  _ = screen_of(edit app, "{to_kolua}eFirst\r\rb", 24)
  for i, move in (moves + Move.all).filter(move => move != :quit) {
    // A file that the user has edited is left alone, so the next save starts another.
    if i % 2 == 1 and Fs.free_bytes > 1000 {
      for name, _ in files_in_folder() { io.append_lines("./{name}", "My plans\n") }
    }

    before = files_in_folder()
    last_row = move.make(edit app, edit session).lines()[23]
    for name, text in files_in_folder() {
      if before.get(name) != text { expect last_row.contains(" in {name}.") }
    }
  }
}
