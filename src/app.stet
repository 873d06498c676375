// The state of the interface, and what the user can do to it. This knows nothing about the screen.
import ./charter { Draft }
import ./empire { Empire }
import ./tour { Tour }

pub data App { draft: Draft = Draft {}, tour: Tour? = none, notice: Text = "" }

// Opens the empire that the form describes, or says what's wrong with the form.
pub fn App.take_census(edit self) {
  charter = @draft.parse() catch problem {
    @notice = problem.message()
    return
  }

  @tour = Tour.new(Empire.new(charter))
}
