// Runs the view in a Session, with no terminal. The tests in this folder share these helpers.
import io
import extra/term_ui as ui
import /src/app { App }
import /src/samples { fiandir, taiwili, the_noted_cast }
import /src/view

pub const up = "\x1b[A"
pub const down = "\x1b[B"
pub const left = "\x1b[D"
pub const right = "\x1b[C"
pub const home = "\x1b[H"
pub const end = "\x1b[F"
pub const page_up = "\x1b[5~"
pub const page_down = "\x1b[6~"
pub const escape = "\x1b"
pub const backspace = "\x7f"
pub const clear = "\x15"

// These keys lead to a person's page: the first two from the opening form, and the last from any
// page.
pub const to_kolua = "\r\r\r\r\r\r"
pub const to_taiwili = "\rg{taiwili}\r"
pub const to_fiandir = "g{fiandir}\r"

pub const has_a_note = "This bookmark has a note. Press that key again to remove both."

// Handles what has been sent to the session, and returns the text on its screen.
pub fn render(edit app: App, edit session: ui.Session) -> Text {
  session.render((edit provider) => with ui.View = edit provider { view.show(edit app) }).text()
}

pub fn screen_of(edit app: App, keys: Str, rows: Int, columns: Int = 80) -> Text {
  var session = ui.Session.new((columns, rows))
  session.send_keys(keys)
  render(edit app, edit session)
}

// Returns the text on the screen after these keys are typed.
pub fn screen_after(keys: Str, rows: Int = 24) -> Text {
  var app = App {}
  screen_of(edit app, keys, rows)
}

// Starts as `--open` does, in the list of a cast of Taiwili and Fiandir.
pub fn open_the_noted_cast() -> App {
  io.save("cast.md", the_noted_cast())
  App.open("cast.md")
}

// Returns what's inside the panels, as if it were all on one line.
pub fn panel_text(screen: Str) -> Text {
  screen.lines().filter_map(line => line.split_text("│").get(1)).join(" ").words().list().join(" ")
}

// For each of `beginnings`, some line of the panel begins with those words.
pub fn has_lines(screen: Str, panel: Int, beginnings: [Text]) -> Bool {
  lines = screen.lines()
    .filter_map(line => line.split_text("│").get(1 + 2 * panel))
    .map(cell => "{cell.words().list().join(" ")} ")
  beginnings.all(beginning => lines.any(line => line.starts_with("{beginning} ")))
}

pub fn notes(app: App) -> List<Text> { app.bookmarks.items.map(item => item.note?.text else "") }

// Generated tests draw their keys from these.
pub table Press      | keys: Str {
  open               | "\r"
  open_to_the_bottom | "\r\r\r\r\r"
  go_up              | "\x1b[D"
  go_back            | "\x7f"
  next_row           | "\x1b[B"
  last_row           | "\x1b[F"
  cancel             | "\x1b"
  people             | "p"
  trade              | "T"
  age                | "a"
  sex                | "s"
  hand               | "H"
  unfilter           | "x"
  random             | "r"
  number             | "g2.3.4"
  bookmark           | "b"
  bookmarks          | "m"
  remove             | "d"
  new                | "n"
  edit_note          | "e"
  players_view       | "v"
}

pub type Presses = List<Press> where it.size <= 25
