// The screen for exploring an empire, and its keys.
import extra/term_ui as ui
import extra/tui { Run }
import ./app { App }
import ./bookmarks { Bookmarks }
import ./dice { Dice }
import ./directory_view
import ./listing { Entry }
import ./page { Directory }
import ./portrait_view
import ./profile_view
import ./screen_parts { handle_v_and_q, notice_or_keys, players_label }
import ./sketch { Audience }
import ./styles { chosen, heading, key_hint, muted }
import ./tour { Tour }
import ./traits { Filter, Question }
import ./wording { counted, wanted_text }

// The key steps forward through a question's answers, and its capital steps back.
table FilterKey | question: Question | forward: Char | back: Char | unset: Str {
  people        | :people            | 'p'           | 'P'        | "any people"
  trade         | :trade             | 't'           | 'T'        | "any trade"
  age           | :age               | 'a'           | 'A'        | "any age"
  sex           | :sex               | 's'           | 'S'        | "any sex"
  hand          | :hand              | 'h'           | 'H'        | "either hand"
}

pub fn show(edit app: App) {
  edit tour = app.tour else panic("the tour's screen is shown only after a census is taken")
  draw_page(edit tour, app.bookmarks, app.audience)
  notice_or_keys(app.notice.text, key_hints(tour))

  handle_page_keys(edit tour)
  handle_app_keys(edit app)
  if app.typed_number is not none { number_dialog(edit app) }
}

fn key_hints(tour: Tour) -> List<(Str, Str)> {
  keys = [
    ("→", "open"),
    ("←", "up"),
    ("⌫", "back"),
    ("r", "random"),
    ("g", "go to"),
    ("b", "bookmark"),
    ("e", "note"),
    ("m", "marks"),
    ("n", "new"),
    ("q", "quit"),
  ]
  is_person = tour.here().level == :person
  keys.filter(((key, _)) => is_person or key != "e")
}

// These move through the empire, or change the filter.
fn handle_page_keys(edit tour: Tour) {
  if tour.page.body is :directory(_) {
    for key in FilterKey.all {
      if ui.is_pressed(:char(key.forward)) { tour.cycle_filter(key.question, 1) }
      if ui.is_pressed(:char(key.back)) { tour.cycle_filter(key.question, -1) }
    }

    if is_filtered(tour) and ui.is_pressed(:char('x')) { tour.clear_filter() }
  }

  if ui.is_pressed(:backspace) { tour.go_back() }
  if ui.is_pressed(:enter) or ui.is_pressed(:right) { tour.open_selected() }
  if ui.is_pressed(:left) or ui.is_pressed(:escape) { tour.go_up() }
}

// These can change a bookmark, give a notice, or open a box or another screen.
fn handle_app_keys(edit app: App) {
  if ui.is_pressed(:char('b')) { app.toggle_bookmark() }
  if ui.is_pressed(:char('e')) { app.edit_note() }
  if ui.is_pressed(:char('m')) { app.screen = :bookmarks }
  if ui.is_pressed(:char('n')) { app.screen = :form }
  if ui.is_pressed(:char('r')) { app.visit_any_match(Dice.new("{Random.below(1 << 48)}")) }
  if ui.is_pressed(:char('g')) { app.typed_number = "" }
  handle_v_and_q(edit app)
}

fn number_dialog(edit app: App) {
  ui.dialog("number", "Go to a census number", () => {
    ui.label("province.town.street.household.person", style: muted)
    if edit app.typed_number is some(typed)
        and ui.text_input("number", edit typed, placeholder: "3.14 or 3.14.2.7.1") {
      app.visit_typed_number()
    }

    if ui.is_pressed(:escape) { app.typed_number = none }
  })
}

fn draw_page(edit tour: Tour, bookmarks: Bookmarks, audience: Audience) {
  ui.row(height: :fixed(1), () => {
    breadcrumbs(tour.page.names)
    if audience == :players { players_label() }
  })

  // Each page is a component of its own, so that it isn't scrolled as far as the last one was.
  var selected = tour.selected
  ui.component("{tour.here().level} {tour.here().beds.from}", () => {
    selected = match tour.page.body {
      :directory(directory) => place_page(tour, directory)
      :portrait(portrait) => {
        bed = portrait.dossier.person.bed
        is_bookmarked = bookmarks.find(tour.empire, bed) is not none
        note = bookmarks.note_of(tour.empire, bed)
        portrait_view.show(tour.empire, portrait, is_bookmarked, note, audience, tour.selected)
      }
    }
  })

  tour.select(selected)
  if tour.page.body is :directory(_) { filter_bar(tour) }
}

// Returns the row that's now selected. On a narrow screen, the profile is left out.
fn place_page(tour: Tour, directory: Directory) -> Size {
  ui.column(padding: (1, 0), () => ui.text(headline(tour, directory.listing.total)))
  var selected = tour.selected
  ui.with_size((columns, _) => ui.row(height: :fill, () => {
    selected = directory_view.show(directory, is_filtered(tour), tour.selected)
    if columns >= 72 and directory.profile is some(profile) {
      profile_view.show(tour.page.names[tour.page.names.size - 1], profile, columns * 2 / 5)
    }
  }))

  selected
}

fn is_filtered(tour: Tour) -> Bool { tour.filter != Filter.everyone() }

fn headline(tour: Tour, total: Entry) -> Text {
  found = counted(tour.empire, tour.filter, total.matches)
  if is_filtered(tour) {
    "{found} among {total.people.with_noun("resident")}"
  } else {
    "{found} in {total.place.households().with_noun("household")}"
  }
}

fn filter_bar(tour: Tour) {
  var runs = List<Run>()
  for key in FilterKey.all {
    runs += match wanted_text(tour.empire, tour.filter, key.question) {
      some(wanted) => key_hint("{key.forward}", wanted, chosen)
      none => key_hint("{key.forward}", key.unset, muted)
    }
  }

  if is_filtered(tour) { runs += key_hint("x", "clear", muted) }
  ui.styled_text(runs)
}

// If the whole trail doesn't fit, the largest places are left out.
fn breadcrumbs(names: [Text]) {
  ui.with_size(height: :fixed(1), (columns, _) => {
    last = names.size - 1
    first = last.partition_point(i => tui.display_width(names[i..].join(" › ")) + 5 > columns)
    above = names[first..last].map(name => "{name} › ").join("")
    lead = if first > 0 { " … › " } else { " " }
    ui.styled_text(
      [Run { text: lead + above }, Run { text: names[last], style: heading }],
      wraps: false,
    )
  })
}
