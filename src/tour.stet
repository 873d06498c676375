// One user's way through an empire. Only the page that's open exists: it's made anew at each
// step, from the empire and the trail alone, so nothing that was seen before can affect it.
import ./empire { Empire }
import ./page { Directory, trail_names }
import ./places { Place, Trail }
import ./traits { Answer, Filter, Question }

pub type Tour {
  pub readonly empire: Empire,
  pub readonly filter: Filter,
  pub readonly trail: Trail,
  pub readonly names: List<Text>,
  pub readonly directory: Directory,
  pub readonly selected: Size,
}

pub fn Tour.new(take empire: Empire) -> Tour {
  Tour.at(empire, Filter.everyone(), [Place.whole(empire)], 0)
}

fn Tour.at(take empire: Empire, filter: Filter, take trail: Trail, selected: Size) -> Tour {
  directory = Directory.of(empire, trail[trail.size - 1], filter)
  Tour { names: trail_names(empire, trail), directory, empire, filter, trail, selected }
}

pub fn Tour.here(self) -> Place { @trail[@trail.size - 1] }

pub fn Tour.select(edit self, row: Size) {
  require row < @directory.listing.rows.size

  @selected = row
}

pub fn Tour.open_selected(edit self) {
  place = @directory.listing.rows[@selected].place
  if place.level != :person { self = Tour.at(@empire, @filter, @trail + [place], 0) }
}

pub fn Tour.go_up(edit self) {
  if @trail.size == 1 { return }
  left = @here()
  self = Tour.at(@empire, @filter, copy @trail[..@trail.size - 1], 0)
  @select(@row_of(left))
}

fn Tour.row_of(self, place: Place) -> Size {
  @directory.listing.rows.find_where(row => row.place == place)
    else panic("a directory lists every place that has people")
}

// Steps through a question's answers, with "any" between the last and the first.
pub fn Tour.cycle_filter(edit self, question: Question, step: Int) {
  any_answer = @empire.last_answer(question) + 1
  next = ((@filter.answer(question) else any_answer) + step).floor_mod(any_answer + 1)
  answer: Answer? = if next == any_answer { none } else { next }
  @set_filter(@filter.with_answer(question, answer))
}

pub fn Tour.clear_filter(edit self) { @set_filter(Filter.everyone()) }

// The selection stays on its place, unless nobody there matches any more.
fn Tour.set_filter(edit self, filter: Filter) {
  place = @directory.listing.rows[@selected].place
  self = Tour.at(@empire, filter, @trail, 0)
  row = @row_of(place)
  if @directory.listing.rows[row].matches > 0 { @select(row) }
}
