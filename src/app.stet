// The state of the interface, and what the user can do to it. This knows nothing about the screen.
import ./bookmarks { Bookmarks }
import ./charter { Draft }
import ./empire { Empire }
import ./tour { Tour }

pub type Screen = form | tour | bookmarks

// `notice` is a message that's shown until the next key.
pub data App {
  screen: Screen = :form,
  draft: Draft = Draft {},
  tour: Tour? = none,
  bookmarks: Bookmarks = Bookmarks.new(),
  selected_bookmark: Size = 0,
  notice: Text = "",
}

// Opens the empire that the form describes, or says what's wrong with the form.
pub fn App.take_census(edit self) {
  charter = @draft.parse() catch problem {
    @notice = problem.message()
    return
  }

  (@tour, @screen) = (Tour.new(Empire.new(charter)), :tour)
}

pub fn App.toggle_bookmark(edit self) {
  tour = @tour else return
  bed = tour.person_in_view() else {
    @notice = "Only a person can be bookmarked. Open a household to find one."
    return
  }

  @notice = if @bookmarks.toggle(tour.empire, bed) {
    "Bookmarked. The sketch will be printed when you quit."
  } else {
    "Bookmark removed."
  }
}

pub fn App.open_selected_bookmark(edit self) {
  bookmark = @bookmarks.items.get(@selected_bookmark) else return
  if edit @tour is some(tour) { tour.visit_person(bookmark.bed) }
  @screen = :tour
}

pub fn App.remove_selected_bookmark(edit self) {
  if @selected_bookmark < @bookmarks.items.size { @bookmarks.remove(@selected_bookmark) }
}
