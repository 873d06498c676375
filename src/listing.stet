// One page of the census: a place's counts, and those of each place directly beneath it.
import ./census { Bed, bed_count, count, count_between, door_to_door, occupant }
import ./empire { Empire }
import ./places { is_cut_into, Place }
import ./traits { Filter }

// `people` is everyone there, and `matches` is those whom the filter admits.
pub data Entry { place: Place, people: Int, matches: Int }

pub data Listing { total: Entry, rows: List<Entry> }

pub spec fn population(empire: Empire, place: Place) -> Int {
  door_to_door(empire, Filter.everyone(), place.beds.from, place.beds.to)
}

pub spec fn Entry.is_true(self, empire: Empire, filter: Filter) -> Bool {
  @people == door_to_door(empire, Filter.everyone(), @place.beds.from, @place.beds.to)
    and @matches == door_to_door(empire, filter, @place.beds.from, @place.beds.to)
}

pub spec fn Listing.is_true(self, empire: Empire, place: Place, filter: Filter) -> Bool {
  @adds_up()
    and @total.place == place
    and @total.is_true(empire, filter)
    and (every row in @rows { row.is_true(empire, filter) })
    and @has_each_part_once(empire, place)
    and @has_each_person_once(empire, place)
}

// Every count equals the sum of the counts beneath it.
pub spec fn Listing.adds_up(self) -> Bool {
  @total.people == @rows.sum(row => row.people) and @total.matches == @rows.sum(row => row.matches)
}

// The rows are just the place's own parts that aren't empty, and none is listed twice.
pub spec fn Listing.has_each_part_once(self, empire: Empire, place: Place) -> Bool {
  (every row in @rows {
    row.place.is_part_of(place, empire) and (row.people > 0 or row.matches > 0)
  })
    and @rows.all_distinct(row => row.place.number)
    and every part: Place {
      if part.is_part_of(place, empire) and population(empire, part) > 0 {
        any row in @rows { row.place == part }
      }
    }
}

// Everyone who lives in the place is counted in exactly one row.
pub spec fn Listing.has_each_person_once(self, empire: Empire, place: Place) -> Bool {
  every bed: Bed {
    if place.holds(bed) and Filter.everyone().admits(occupant(empire, bed)) {
      @rows.count(row => row.place.holds(bed)) == 1
    }
  }
}

fn Entry.new(empire: Empire, place: Place, filter: Filter) -> Entry {
  require place.beds.to <= bed_count(empire)
  claim result.place == place and result.is_true(empire, filter)

  Entry {
    place,
    people: count(empire, Filter.everyone(), place.beds),
    matches: count(empire, filter, place.beds),
  }
}

// Empty beds are left out, and rows that have no matches come last.
pub fn Listing.new(empire: Empire, place: Place, filter: Filter) -> Listing {
  require place.level != :person, place.beds.to <= bed_count(empire)
  claim result.is_true(empire, place, filter)

  parts = place.parts(empire)
  borders = [Int(place.beds.from)] + parts.map(part => Int(part.beds.to))
  people = count_between(empire, Filter.everyone(), borders)
  matches = count_between(empire, filter, borders)
  var matching = List<Entry>(), others = List<Entry>()
  for i, part in parts {
    spec reached = if i == 0 { place.beds.from } else { parts[i - 1].beds.to }

    invariant place.beds.from <= reached
    invariant matching.sum(row => row.people) + others.sum(row => row.people)
      == door_to_door(empire, Filter.everyone(), place.beds.from, reached)
    invariant matching.sum(row => row.matches) + others.sum(row => row.matches)
      == door_to_door(empire, filter, place.beds.from, reached)
    invariant every row in matching { row.is_true(empire, filter) and parts.has(row.place) }
    invariant every row in others { row.is_true(empire, filter) and parts.has(row.place) }
    invariant every row in matching + others {
      row.place.number <= i and (row.people > 0 or row.matches > 0)
    }

    invariant (matching + others).all_distinct(row => row.place.number)
    invariant every done in parts[..i] {
      if population(empire, done) > 0 {
        any row in matching + others { row.place == done }
      }
    }

    invariant every bed: Bed {
      if Filter.everyone().admits(occupant(empire, bed)) {
        matching.count(row => row.place.holds(bed)) + others.count(row => row.place.holds(bed))
          == if place.beds.from <= bed < reached { 1 } else { 0 }
      }
    }

    proof census.misses_nobody(empire, Filter.everyone(), part.beds.from, part.beds.to)
    row = Entry { place: part, people: people[i], matches: matches[i] }
    if row.matches != 0 { matching.push(row) } else if row.people != 0 { others.push(row) }
  }

  Listing { total: Entry.new(empire, place, filter), rows: matching + others }
}
