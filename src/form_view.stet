// The form that describes an empire, and its keys.
import extra/term_ui as ui
import ./app { App }
import ./screen_parts { key_line }
import ./styles { heading, muted }

pub fn show(edit app: App) {
  ui.column(padding: (2, 1), () => {
    ui.label("A CENSUS OF NOWHERE", style: heading)
    ui.text("Describe an empire, and the clerks will count everyone in it.", style: muted)
    ui.label("")
    ui.scroll("fields", takes_focus: false, () => {
      is_submitted = [
        field("Seed: any word or number", edit app.draft.seed),
        field("Peoples: commonest first", edit app.draft.peoples),
        field("Trades: singular, commonest first", edit app.draft.trades),
      ].has(true)
      if is_submitted { app.take_census() }
    })

    ui.text(app.notice.text, style: ui.theme().error)
  })

  key_line([
    ("Enter", "take the census"),
    ("Tab", "next field"),
    ("Ctrl-U", "clear"),
    ("Esc", if app.tour is none { "quit" } else { "back" }),
  ])

  if ui.is_pressed(:escape) {
    if app.tour is none { ui.quit() } else { app.screen = :tour }
  }
}

// Returns true when Enter is pressed in the field.
fn field(title: Str, edit value: Text) -> Bool {
  var is_submitted = false
  ui.panel(title, padding: (1, 0), () => {
    is_submitted = ui.text_input(title, edit value, max_rows: 4)
  })

  is_submitted
}
