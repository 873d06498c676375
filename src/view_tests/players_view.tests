// What the players' view hides, and what it leaves as it is.
import system { FakeDisk }
import extra/term_ui as ui
import /src/app { App }
import /src/charter { Draft }
import /src/lore
import /src/samples { long_note }
import ./harness {
  clear, down, has_a_note, has_lines, notes, panel_text, Presses, render, screen_after, screen_of,
  to_fiandir, to_kolua, to_taiwili, up,
}

with Fs, Disk, FileInfo, FileControl = FakeDisk.new()

const label = "Players' view"

test "v hides the secret and nothing else, lasts as I move, and v again brings it back" {
  var app = App {}
  whole = panel_text(screen_of(edit app, to_taiwili, 60))
  shown = screen_of(edit app, "v", 24)
  expect shown.contains(label) and not shown.contains("wrestling")
  expect panel_text(shown).contains("She wants to beat the priest at chess. She has a sister")

  // This screen is tall enough for all of her kin.
  expect panel_text(screen_of(edit app, "", 60))
    == whole.replace(" Secretly, she is the masked winner of last year's wrestling.", "")

  expect panel_text(screen_of(edit app, to_fiandir, 24))
    .contains("He wants to open the chest that came with the house. In trouble,")
  back = screen_of(edit app, "v", 24)
  expect panel_text(back).contains("Secretly, he has a pardon, signed and blank.")
  expect not back.contains(label) and back == screen_after("{to_taiwili}{to_fiandir}")
}

test "the view lasts into another empire" {
  var app = App {}
  keys = "\rvn{clear}moon\t{clear}Elves, Giants\t{clear}farmer, witch, spy\r"
  expect screen_of(edit app, keys, 24).contains(label)
  davet = screen_of(edit app, "g1.1.1.1.1\r", 24)
  expect davet.contains("Davet Henodwell") and not davet.contains("Secretly")
  expect panel_text(davet).contains("She wants to lose a follower in a green cloak. She has ")
}

test "every place, a person's page and the list say that the view is on, even beside a notice" {
  keys = each("", "g1\r", "g1.1\r", "g1.1.5\r", "g1.1.5.1\r", "g1.1.5.1.1\r", "m", "g1.1.5.1.1\rbm")

  // Street 1.1.5 is named after the trade, so the second makes its name longer than the screen.
  var app = App { draft: Draft { trades: "keeper of ".repeat(each(0, 200)) + "keys" } }
  before = screen_of(edit app, "\r{keys}{up}", 24)
  expect screen_of(edit app, "v", 24).lines()[0].trim().ends_with(label)
  refused = screen_of(edit app, "e", 24)
  expect refused.contains(label) and refused.contains("Notes are hidden. Press v to show them.")
  expect app.note_box is none and screen_of(edit app, "v", 24) == before
}

test "in a box or the form, v is a letter" {
  var app = App {}
  expect screen_of(edit app, "{to_taiwili}every vain\r", 24).contains("Note: very vain")
  _ = screen_of(edit app, "gv", 24)
  expect app.typed_number == "v"
  _ = screen_of(edit app, "\x1b", 24)
  _ = screen_of(edit app, "n{clear}v", 24)
  expect app.draft.seed == "v" and app.audience == :game_master
}

test "the list of bookmarks hints at v" {
  expect screen_after("\rm").lines()[23].trim()
    == "Enter visit  e note  d remove  v for players  Esc back  q quit and print"
}

test "the view keeps the selected row, and a note is still warned of" {
  var app = App {}
  screen = screen_of(edit app, "{to_kolua}eFirst\r\reSecond\rm{down}vd", 24)
  expect screen.contains("★ Momeo")
    and screen.contains(has_a_note)
    and not screen.contains("Second")
  expect screen_of(edit app, "vd", 24).contains(has_a_note) and notes(app) == ["First", "Second"]
}

test "the selected row stays in sight when a long note comes back" {
  screen = screen_after("{to_taiwili}e{long_note}\rv{down.repeat(7)}v")
  expect screen.contains("Unforgiving") and has_lines(screen, 0, ["niece Wewani Pokanga,"])
}

// Returns each secret's longest run of words that's the same for either sex.
fn telltales() -> List<Text> {
  lore.secrets.filter_map(secret => {
    copy try secret.split_in(ascii_set("[]")).list().max_by(part => part.size)
  })
}

test "no keys show a secret or a note while the view is on, at any size" (
  presses: Presses,
  columns: u8,
  rows: u8,
) {
  set_time_limit(120s)
  var app = App {}, session = ui.Session.new((40 + Int(columns), 10 + rows % 54))
  _ = screen_of(edit app, "{to_kolua}eXyzzy\r\reXyzzy\rv", 24)
  for press in presses {
    session.send_keys(press.keys)
    screen = render(edit app, edit session)
    if app.audience != :players { continue }
    expect app.note_box is none and not screen.contains("Xyzzy") and not screen.contains("Secretly")
    expect not telltales().any(words => panel_text(screen).contains(words))
    expect screen.contains(label) == (app.screen != :form)
  }
}
