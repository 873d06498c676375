// What several screens have in common.
import extra/term_ui as ui
import extra/tui
import ./app { App }
import ./styles { chosen, heading, key_hint, muted }

// These work on every screen but the form, where they're letters.
pub fn handle_v_and_q(edit app: App) {
  if ui.is_pressed(:char('v')) { app.toggle_players_view() }
  if ui.is_pressed(:char('q')) and app.ask_to_leave() { ui.quit() }
}

// In the players' view, every screen but the form has this on its top row.
pub fn players_label() { ui.label(" Players' view ", style: chosen, align: :right) }

pub fn notice_or_keys(notice: Str, keys: [(Str, Str)]) {
  if notice.is_empty() { key_line(keys) } else { ui.label(" {notice}", style: heading) }
}

// The hints close up if they don't fit on one row, as a person's don't at 80 columns.
pub fn key_line(keys: [(Str, Str)]) {
  ui.with_size(height: :fit, (columns, _) => {
    var runs = keys.flat_map(((key, help)) => key_hint(key, help, muted))
    if runs.sum(run => tui.display_width(run.text)) > columns {
      for edit run in runs { run.text = " {run.text.trim()}" }
    }

    ui.styled_text(runs)
  })
}
