// The note box, which opens over a person's page or the list of bookmarks, and its keys.
import extra/term_ui as ui
import ./app { App }
import ./screen_parts { key_line }

pub fn show(edit app: App) {
  ui.dialog("note", "Note", width: :fixed(72), () => {
    if edit app.note_box is some(box) and ui.text_input("note", edit box.typed, max_rows: 7) {
      app.keep_note()
    }

    key_line([("Enter", "keep"), ("Esc", "cancel")])
    if ui.is_pressed(:escape) { app.note_box = none }
  })
}
