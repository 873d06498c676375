// The list of bookmarks, with the selected one's sketch, and its keys.
import extra/term_ui as ui
import ./app { App }
import ./portrait_view { sketch_panel }
import ./screen_parts { handle_v_and_q, notice_or_keys, players_label }
import ./styles { muted }

pub fn show(edit app: App) {
  items = app.bookmarks.items
  var selected = app.selected_bookmark
  if app.audience == :players { players_label() }
  ui.with_size((columns, rows) => {
    ui.panel(items.size.with_noun("bookmark"), height: :fill, padding: (1, 0), () => {
      if items.is_empty() {
        ui.text("Press b on a person to bookmark them.", style: muted)
      }

      selected = ui.list("bookmarks", items.size, selected, i => ui.label(items[i].sketch.title))
    })

    if items.get(selected) is some(item) {
      sketch_panel(item.sketch, is_bookmarked: true, item.note, app.audience, columns, rows)
    }
  })

  app.selected_bookmark = selected
  notice_or_keys(app.notice.text, [
    ("Enter", "visit"),
    ("e", "note"),
    ("d", "remove"),
    ("v", "for players"),
    ("Esc", "back"),
    ("q", "quit and print"),
  ])

  handle_keys(edit app)
}

fn handle_keys(edit app: App) {
  if ui.is_pressed(:enter) { app.open_selected_bookmark() }
  if ui.is_pressed(:char('e')) { app.edit_note() }
  if ui.is_pressed(:char('d')) { app.remove_selected_bookmark() }
  if ui.is_pressed(:escape) or ui.is_pressed(:char('m')) or ui.is_pressed(:backspace) {
    app.screen = :tour
  }

  handle_v_and_q(edit app)
}
