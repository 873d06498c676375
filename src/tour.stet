// One user's way through an empire. Only the page that's open exists: it's made anew at each
// step, from the empire and the trail alone, so nothing that was seen before can affect it.
import ./census { Bed, door_to_door, find, occupant, rank }
import ./dice { Dice }
import ./dossier { has_link }
import ./empire { Empire }
import ./kin { inverse, Relation }
import ./page { Page }
import ./places { leads_down, Place, Trail, trail_to }
import ./traits { Answer, Filter, Question }

// A page that was left, and where the row that was selected on it leads.
data Stop { trail: Trail, selected: Bed }

pub type Tour {
  pub readonly empire: Empire,
  pub readonly filter: Filter,
  pub readonly trail: Trail,
  pub readonly page: Page,
  pub readonly selected: Size = 0,
  history: List<Stop> = [],
}
  // The page doesn't depend on what was opened before it, and its counts and relations are true.
  claim @page == Page.of(@empire, @trail, @filter)
  claim @page.is_true(@empire, @trail[@trail.size - 1], @filter)
  // The places above it are the true ones, however it was reached. So are those of earlier pages.
  claim leads_down(@empire, @trail)
  claim every stop in @history { leads_down(@empire, stop.trail) }
  // No key makes the filter count empty beds.
  claim @filter.is_of_people()

// A place or a person is the same whatever route or order led there. Two tours are at the same
// place if they're at the same level, and some bed is in both of their places.
pub proof fn is_the_same_by_any_route(a: Tour, b: Tour, bed: Bed) {
  require a.empire == b.empire, a.filter == b.filter
  require a.here().level == b.here().level, a.here().holds(bed), b.here().holds(bed)
  claim a.trail == b.trail and a.page == b.page

  places.descends_a_level_at_a_time(a.empire, a.trail)
  places.descends_a_level_at_a_time(b.empire, b.trail)
  places.one_way_down(a.empire, a.trail, b.trail, bed)
}

// If one person's page names another, the other's page names them back.
pub proof fn pages_name_each_other(a: Tour, b: Tour, relation: Relation) {
  require a.empire == b.empire
  claim if a.page.body is :portrait(own) and b.page.body is :portrait(other) {
    has_link(own.dossier.links, relation, other.dossier.person.bed)
      == has_link(other.dossier.links, inverse(relation), own.dossier.person.bed)
  }

  kin.relations_are_mutual(a.empire, relation, a.here().beds.from, b.here().beds.from)
}

pub fn Tour.new(take empire: Empire) -> Tour {
  (filter, trail): (Filter, Trail) = (Filter.everyone(), [Place.whole(empire)])
  Tour { page: Page.of(empire, trail, filter), empire, filter, trail }
}

pub fn Tour.here(self) -> Place { @trail[@trail.size - 1] }

pub fn Tour.select(edit self, row: Size) { @selected = row }

// Goes down to the selected place, or across to the selected relative or partner.
pub fn Tour.open_selected(edit self) {
  claim @empire == old @empire and @filter == old @filter
  claim match (old @page).body {
    :directory(directory) => @here() == directory.listing.rows[old @selected].place
    :portrait(portrait) => @is_at_person(portrait.dossier.links[old @selected].person.bed)
  }

  match @page.body {
    :directory(directory) => @visit(@trail + [directory.listing.rows[@selected].place])
    :portrait(_) => @visit_person(@selected_bed())
  }
}

pub spec fn Tour.is_at_person(self, bed: Int) -> Bool {
  @trail[@trail.size - 1].level == :person and @trail[@trail.size - 1].beds.from == bed
}

pub fn Tour.visit_person(edit self, bed: Bed) {
  claim @is_at_person(bed) and @empire == old @empire and @filter == old @filter

  @visit(trail_to(@empire, bed))
}

// Visits one of those whom the filter admits here, or anywhere if a person's page is open. `dice`
// choose which. Returns false if there's nobody to choose.
pub fn Tour.visit_any_match(edit self, dice: Dice) -> Bool {
  spec scope = if (old @here()).level == :person { Place.whole(old @empire) } else { old @here() }
  claim @empire == old @empire and @filter == old @filter
  claim result == (door_to_door(@empire, @filter, scope.beds.from, scope.beds.to) > 0)
  claim if result {
    @here().level == :person
      and scope.holds(@here().beds.from)
      and @filter.admits(occupant(@empire, @here().beds.from))
  }

  beds = (if @here().level == :person { @trail[0] } else { @here() }).beds
  (first, end) = (rank(@empire, @filter, beds.from), rank(@empire, @filter, beds.to))
  proof census.ranks_span_a_run(@empire, @filter, beds.from, beds.to)
  if first == end { return false }
  @visit_person(find(@empire, @filter, first + dice.below(end - first)))
  true
}

// Returns the person whose page is open, or the one who is selected in a household.
pub fn Tour.current_person(self) -> Bed? {
  match @here().level {
    :person => @here().beds.from
    :household => @selected_bed()
    :empire | :province | :town | :street => none
  }
}

pub fn Tour.go_up(edit self) {
  if @trail.size == 1 { return }
  left = @here()
  @visit(copy @trail[..@trail.size - 1])
  @select_bed(left.beds.from)
}

pub fn Tour.go_back(edit self) {
  stop = @history.pop() else return
  @turn_to(stop.trail, @filter)
  @select_bed(stop.selected)
}

pub fn Tour.visit(edit self, take trail: Trail) {
  proved require leads_down(@empire, trail)

  @history.push(Stop { trail: @trail, selected: @selected_bed() })
  @turn_to(trail, @filter)
}

fn Tour.turn_to(edit self, take trail: Trail, filter: Filter) {
  proved require leads_down(@empire, trail) and filter.is_of_people()
  claim @trail == old trail and @filter == filter and @empire == old @empire

  @page = Page.of(@empire, trail, filter)
  (@trail, @filter, @selected) = (trail, filter, 0)
}

fn Tour.selected_bed(self) -> Bed { @page.first_beds()[@selected] }

fn Tour.select_bed(edit self, bed: Bed) {
  @select(@page.first_beds().find(bed) else panic("a page has the same rows under any filter"))
}

// Steps through a question's answers, with "any" between the last and the first.
pub fn Tour.cycle_filter(edit self, question: Question, step: Int) {
  proved require question != :presence
  claim @trail == old @trail and @empire == old @empire
  claim @filter == (old @filter).with_answer(question, @filter.answer(question))

  any_answer = @empire.last_answer(question) + 1
  next = ((@filter.answer(question) else any_answer) + step).floor_mod(any_answer + 1)
  answer: Answer? = if next == any_answer { none } else { next }
  @set_filter(@filter.with_answer(question, answer))
}

pub fn Tour.clear_filter(edit self) { @set_filter(Filter.everyone()) }

// The selection stays on its place, unless nobody there matches any more.
fn Tour.set_filter(edit self, filter: Filter) {
  proved require filter.is_of_people()
  claim @trail == old @trail and @filter == filter and @empire == old @empire

  bed = @selected_bed()
  @turn_to(@trail, filter)
  @select_bed(bed)
  if @page.body is :directory(directory) and directory.listing.rows[@selected].matches == 0 {
    @select(0)
  }
}
