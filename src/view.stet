// What the screen shows, and what each key does.
import extra/term_ui as ui
import extra/tui
import ./app { App }
import ./bookmark_file { BookmarkFile }
import ./bookmarks { Bookmarks }
import ./bookmarks_view
import ./dice { Dice }
import ./portrait_view
import ./printout
import ./styles { heading, key_hint, muted }
import ./tour_view

// This runs several times for each key, so it changes the state only inside handlers.
pub fn show(edit app: App) {
  // Whichever key changes the bookmarks, their printout is saved before the screen is drawn.
  claim after Bookmarks.remove(_, _) returned _ { BookmarkFile.save called }
  claim after Bookmarks.add(_, _, _) returned _ { BookmarkFile.save called }
  claim after Bookmarks.set_note(_, _, _) returned _ { BookmarkFile.save called }
  claim before BookmarkFile.save(_, text) { last printout.of returned printed and text == printed }

  // What's saved is never the players' copy.
  claim before printout.of(_, audience) { audience == :game_master }

  // In the players' view, every sketch is drawn for players, and no note's box opens.
  claim before portrait_view.sketch_panel(audience: reader) { reader == old app.audience }
  claim if old app.audience == :players and old app.note_box is none { app.note_box is none }

  // Once there's an empire, no key quits without asking whether that would lose notes.
  claim before ui.quit() { old app.tour is none or last App.ask_to_leave returned true }

  ui.intercept_keys(_ => {
    app.notice.begin_key()
    false
  })

  match app.screen {
    :form => charter_form(edit app)
    :tour => tour_screen(edit app)
    :bookmarks => {
      bookmarks_view.show(edit app)
      notice_or_keys(app.notice.text, [
        ("Enter", "visit"),
        ("e", "note"),
        ("d", "remove"),
        ("v", "for players"),
        ("Esc", "back"),
        ("q", "quit and print"),
      ])
      if ui.is_pressed(:char('v')) { app.toggle_players_view() }
      if ui.is_pressed(:char('q')) and app.ask_to_leave() { ui.quit() }
    }
  }

  if app.note_box is not none { note_dialog(edit app) }
}

fn tour_screen(edit app: App) {
  edit tour = app.tour else panic("the tour's screen is shown only after a census is taken")
  tour_view.show(edit tour, app.bookmarks, app.audience)
  keys = [
    ("→", "open"),
    ("←", "up"),
    ("⌫", "back"),
    ("r", "random"),
    ("g", "go to"),
    ("b", "bookmark"),
    ("e", "note"),
    ("m", "marks"),
    ("n", "new"),
    ("q", "quit"),
  ]
  is_person = tour.here().level == :person
  notice_or_keys(app.notice.text, keys.filter(((key, _)) => is_person or key != "e"))

  if ui.is_pressed(:char('b')) { app.toggle_bookmark() }
  if ui.is_pressed(:char('e')) { app.edit_note() }
  if ui.is_pressed(:char('m')) { app.screen = :bookmarks }
  if ui.is_pressed(:char('n')) { app.screen = :form }
  if ui.is_pressed(:char('r')) { app.visit_any_match(Dice.new("{Random.below(1 << 48)}")) }
  if ui.is_pressed(:char('g')) { app.typed_number = "" }
  if ui.is_pressed(:char('v')) { app.toggle_players_view() }
  if ui.is_pressed(:char('q')) and app.ask_to_leave() { ui.quit() }
  if app.typed_number is not none { number_dialog(edit app) }
}

fn number_dialog(edit app: App) {
  ui.dialog("number", "Go to a census number", () => {
    ui.label("province.town.street.household.person", style: muted)
    if edit app.typed_number is some(typed)
        and ui.text_input("number", edit typed, placeholder: "3.14 or 3.14.2.7.1") {
      app.visit_typed_number()
    }

    if ui.is_pressed(:escape) { app.typed_number = none }
  })
}

fn note_dialog(edit app: App) {
  ui.dialog("note", "Note", width: :fixed(72), () => {
    if edit app.note_box is some(box) and ui.text_input("note", edit box.typed, max_rows: 7) {
      app.keep_note()
    }

    key_line([("Enter", "keep"), ("Esc", "cancel")])
    if ui.is_pressed(:escape) { app.note_box = none }
  })
}

fn notice_or_keys(notice: Str, keys: [(Str, Str)]) {
  if notice.is_empty() { key_line(keys) } else { ui.label(" {notice}", style: heading) }
}

// The hints close up if they don't fit on one row, as a person's don't at 80 columns.
fn key_line(keys: [(Str, Str)]) {
  ui.with_size(height: :fit, (columns, _) => {
    var runs = keys.flat_map(((key, help)) => key_hint(key, help, muted))
    if runs.sum(run => tui.display_width(run.text)) > columns {
      for edit run in runs { run.text = " {run.text.trim()}" }
    }

    ui.styled_text(runs)
  })
}

fn charter_form(edit app: App) {
  ui.column(padding: (2, 1), () => {
    ui.label("A CENSUS OF NOWHERE", style: heading)
    ui.text("Describe an empire, and the clerks will count everyone in it.", style: muted)
    ui.label("")
    ui.scroll("fields", takes_focus: false, () => {
      is_submitted = [
        field("Seed: any word or number", edit app.draft.seed),
        field("Peoples: commonest first", edit app.draft.peoples),
        field("Trades: singular, commonest first", edit app.draft.trades),
      ].has(true)
      if is_submitted { app.take_census() }
    })

    ui.text(app.notice.text, style: ui.theme().error)
  })

  key_line([
    ("Enter", "take the census"),
    ("Tab", "next field"),
    ("Ctrl-U", "clear"),
    ("Esc", if app.tour is none { "quit" } else { "back" }),
  ])

  if ui.is_pressed(:escape) {
    if app.tour is none { ui.quit() } else { app.screen = :tour }
  }
}

// Returns true when Enter is pressed in the field.
fn field(title: Str, edit value: Text) -> Bool {
  var is_submitted = false
  ui.panel(title, padding: (1, 0), () => {
    is_submitted = ui.text_input(title, edit value, max_rows: 4)
  })

  is_submitted
}
