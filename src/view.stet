// What the screen shows, and what each key does.
import extra/term_ui as ui
import ./app { App }
import ./styles { heading, muted }
import ./tour_view

// This runs several times for each key, so it changes the state only inside handlers.
pub fn show(edit app: App) {
  if edit app.tour is some(tour) {
    tour_view.show(edit tour)
    ui.label(" Enter open  ← up  Backspace back  q quit", style: muted)
    if ui.is_pressed(:char('q')) { ui.quit() }
  } else {
    charter_form(edit app)
  }
}

fn charter_form(edit app: App) {
  ui.column(padding: (2, 1), () => {
    ui.label("A CENSUS OF NOWHERE", style: heading)
    ui.text("Describe an empire, and the clerks will count everyone in it.", style: muted)
    ui.label("")
    is_submitted = [
      field("Seed: any word or number", edit app.draft.seed),
      field("Peoples: commonest first", edit app.draft.peoples),
      field("Trades: singular, commonest first", edit app.draft.trades),
    ].has(true)
    if is_submitted { app.take_census() }

    ui.text(app.notice, style: ui.theme().error)
    ui.spacer()
    ui.label("Enter take the census  Tab next field  Ctrl-U clear  Esc leave", style: muted)
  })

  if ui.is_pressed(:escape) { ui.quit() }
}

// Returns true when Enter is pressed in the field.
fn field(title: Str, edit value: Text) -> Bool {
  var is_submitted = false
  ui.panel(title, padding: (1, 0), () => {
    is_submitted = ui.text_input(title, edit value, max_rows: 4)
  })

  is_submitted
}
