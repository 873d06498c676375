// Chooses what the screen shows. Each screen and box has its keys in the file that draws it.
import extra/term_ui as ui
import ./app { App }
import ./bookmark_file { BookmarkFile }
import ./bookmarks { Bookmarks }
import ./bookmarks_view
import ./form_view
import ./note_view
import ./portrait_view
import ./printout
import ./tour_view

// This runs several times for each key, so it changes the state only inside handlers.
pub fn show(edit app: App) {
  // Whichever key changes the bookmarks, their printout is saved before the screen is drawn.
  claim after Bookmarks.remove(_, _) returned _ { BookmarkFile.save called }
  claim after Bookmarks.add(_, _, _) returned _ { BookmarkFile.save called }
  claim after Bookmarks.set_note(_, _, _) returned _ { BookmarkFile.save called }
  claim before BookmarkFile.save(_, text) { last printout.of returned printed and text == printed }

  // What's saved is never the players' copy.
  claim before printout.of(_, audience) { audience == :game_master }

  // In the players' view, every sketch is drawn for players, and no note's box opens.
  claim before portrait_view.sketch_panel(audience: reader) { reader == old app.audience }
  claim if old app.audience == :players and old app.note_box is none { app.note_box is none }

  // Once there's an empire, no key quits without asking whether that would lose notes.
  claim before ui.quit() { old app.tour is none or last App.ask_to_leave returned true }

  ui.intercept_keys(_ => {
    app.notice.begin_key()
    false
  })

  match app.screen {
    :form => form_view.show(edit app)
    :tour => tour_view.show(edit app)
    :bookmarks => bookmarks_view.show(edit app)
  }

  if app.note_box is not none { note_view.show(edit app) }
}
