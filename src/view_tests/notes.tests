// The note box, where a note is shown, and the warning before one is removed.
import system { FakeDisk }
import extra/term_ui as ui
import extra/tui
import /src/app { App }
import /src/charter { Draft }
import /src/samples { long_note, someone }
import ./harness {
  clear, down, has_a_note, has_lines, notes, panel_text, render, screen_after, screen_of, to_kolua,
  up,
}

with Fs, Disk, FileInfo, FileControl = FakeDisk.new()

test "e opens the person's own note, from their page or the list, and Esc changes nothing" {
  var app = App {}
  _ = screen_of(edit app, "{to_kolua}eFirst\r\reSecond\rg1.1.1.1.1\r", 24)
  expect notes(app) == ["First", "Second"]

  (keys, typed, edited) = each(
    ("e", "First", "First!,Second"),
    ("me", "First", "First!,Second"),
    ("m{down}e"[..], "Second", "First,Second!"),
  )
  expect screen_of(edit app, "{keys}!", 24).contains("{typed}!")
  var canceled = copy app
  _ = screen_of(edit canceled, "\x1b", 24)
  expect canceled.note_box is none and canceled.screen == app.screen
  expect notes(canceled) == ["First", "Second"]

  _ = screen_of(edit app, "\r", 24)
  expect app.note_box is none and notes(app).join(",") == edited
}

test "an empty note removes only the note, and bookmarks nobody" {
  var app = App {}
  _ = screen_of(edit app, "{to_kolua}e  \r", 24)
  expect app.bookmarks.items.is_empty() and app.note_box is none
  expect screen_of(edit app, "eGone\re{clear}\r", 24).contains("Note removed.")
  expect notes(app) == [""]
}

test "a place can't have a note, and nor can an empty list" {
  expect screen_after("{"\r".repeat(each(1..=5))}e").contains("Only a person can have a note.")
  expect screen_after("\rme") == screen_after("\rm")
}

test "both screens hint at e on their last row, beside the other keys" {
  expect screen_after(to_kolua).lines()[23].trim()
    == "→ open ← up ⌫ back r random g go to b bookmark e note m marks n new q quit"
  expect screen_after("{to_kolua}bm").lines()[23].contains("e note")
  expect not screen_after("\r").contains("e note")
}

test "while a box or the form is open, no key but Enter changes a bookmark or a note" (
  keys: List<(tui.Key, tui.Mods)>,
  which: u8,
) {
  set_time_limit(120s)
  var app = App {}, session = ui.Session.new((80, 24))
  opening = ["e", "me", "g", "n"][which % 4]
  _ = screen_of(edit app, "{to_kolua}b\reSecond\rg1.1.1.1.1\r{opening}", 24)
  marked = copy app.bookmarks.items

  // The letters that change a bookmark elsewhere are tried in every run.
  for (key, mods) in keys + "bdmde".char_list().map(c => (tui.Key.char(c), tui.Mods.plain)) {
    if (key, mods) == (:enter, :plain) { continue }
    session.send_event(:key(key, mods))
    _ = render(edit app, edit session)
    expect app.bookmarks.items == marked
    if (key, mods) == (:escape, :plain) { return }
  }
}

// Gives someone the longest note, and expects both screens to show it, with their last row selected
// and in view. Returns whether each also has the whole sketch above the note.
fn show_a_long_note(take draft: Draft, draw: u32) -> List<Bool> {
  var app = App { draft }
  _ = screen_of(edit app, "\rg1.1.1.1.1\rbg2.1.1.1.1\rb", 24)
  edit tour = app.tour else panic("a census was taken")
  tour.visit_person(someone(tour.empire, draw))
  :portrait(portrait) = copy tour.page.body else panic("a person's page is open")

  page = screen_of(edit app, "e{long_note}\r\x1b[F", 24)
  last_link = portrait.dossier.links[portrait.dossier.links.size - 1]
  expect has_lines(page, 0, ["{last_link.title} {last_link.person.name()},"])

  app.selected_bookmark =
    app.bookmarks.items.find_where(item => item.note is not none) else panic("the note was kept")
  list = screen_of(edit app, "m", 24)
  expect has_lines(list, 0, [portrait.sketch.title])

  sketch = portrait.sketch.paragraphs(:game_master).join(" ")
  [panel_text(page), panel_text(list)].map(text => {
    expect text.contains(sketch.first_bytes(40)) and text.contains("Note: {long_note}")
    text.contains("{sketch} Note: ")
  })
}

test "at 80 by 24, a whole sketch, a long note and the selected row all show" (draw: u32) {
  set_time_limit(120s)
  expect show_a_long_note(Draft {}, draw) == [true, true]
}

test "a sketch that's too long gives way to the note and the selected row" {
  draft = Draft { trades: "keeper of ".repeat(each(60, 200)) + "keys" }
  expect show_a_long_note(draft, 7) == [false, false]
}

// Each gives the keys that lead from a person's page to a screen, and the key that removes there.
table Removal  | keys: Str | key: Str {
  on_page      | ""        | "b"
  in_household | "\x1b[D"  | "b"
  in_list      | "m"       | "d"
}

test "a bookmark with a note goes only at the second press, and each is warned of afresh" {
  removal = each(Removal.all)
  var app = App {}
  _ = screen_of(edit app, "{to_kolua}eFirst\r\reSecond\rg1.1.1.1.1\r{removal.keys}", 24)
  expect screen_of(edit app, removal.key, 24).contains(has_a_note)
  expect notes(app) == ["First", "Second"]
  expect not screen_of(edit app, removal.key, 24).contains(has_a_note) and notes(app) == ["Second"]
  _ = screen_of(edit app, removal.key, 24)
  expect notes(app).has("Second")
}

test "any other key calls off the removal of a note" {
  removal = each(Removal.all)
  other = each(up, "z", "\t", "\x02", "\x04", "mm", if removal.key == "b" { "d" } else { "b" })
  var app = App {}
  _ = screen_of(edit app, "{to_kolua}eFirst\r{removal.keys}{removal.key}{other}", 24)
  expect screen_of(edit app, removal.key, 24).contains(has_a_note) and notes(app) == ["First"]
}

test "a warning doesn't cover another bookmark that's then clicked" {
  var app = App {}
  click_second_row = "\x1b[<0;5;3M\x1b[<0;5;3m"
  screen = screen_of(edit app, "{to_kolua}eFirst\r\reSecond\rmd{click_second_row}d", 24)
  expect app.selected_bookmark == 1 and screen.contains(has_a_note) and notes(app).size == 2
}
