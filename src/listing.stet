// One page of the census: a place's counts, and those of each place directly beneath it.
import ./census { Bed, bed_count, count, count_between, door_to_door, occupant }
import ./empire { Empire }
import ./places { is_cut_into, Place }
import ./traits { Filter }

// `people` is everyone there, and `matches` is those whom the filter admits.
pub data Entry { place: Place, people: Int, matches: Int }

pub data Listing { total: Entry, rows: List<Entry> }

pub spec fn population(empire: Empire, place: Place) -> Int {
  door_to_door(empire, Filter.everyone(), place.beds.from, place.beds.to)
}

pub spec fn Entry.is_true(self, empire: Empire, filter: Filter) -> Bool {
  @people == door_to_door(empire, Filter.everyone(), @place.beds.from, @place.beds.to)
    and @matches == door_to_door(empire, filter, @place.beds.from, @place.beds.to)
}

fn Entry.new(empire: Empire, place: Place, filter: Filter) -> Entry {
  require place.beds.to <= bed_count(empire)
  claim result.place == place and result.is_true(empire, filter)

  Entry {
    place,
    people: count(empire, Filter.everyone(), place.beds),
    matches: count(empire, filter, place.beds),
  }
}

// Empty beds are left out, and rows that have no matches come last.
pub fn Listing.new(empire: Empire, place: Place, filter: Filter) -> Listing {
  require place.level != :person, place.beds.to <= bed_count(empire)

  // Every count equals the sum of the counts beneath it.
  claim result.total.people == result.rows.sum(row => row.people)
  claim result.total.matches == result.rows.sum(row => row.matches)

  // Every count is what going from door to door would find.
  claim result.total.place == place and result.total.is_true(empire, filter)
  claim every row in result.rows { row.is_true(empire, filter) }

  // Every row is one of the place's own parts, and isn't empty.
  claim every row in result.rows { place.parts(empire).has(row.place) }
  claim every row in result.rows { row.people > 0 or row.matches > 0 }

  // Every part that has people is listed, and none is listed twice.
  claim every part in place.parts(empire) {
    if population(empire, part) > 0 {
      any row in result.rows { row.place == part }
    }
  }

  claim result.rows.all_distinct(row => row.place.number)

  // Everyone who lives in the place is counted in exactly one row.
  claim every bed: Bed {
    if place.holds(bed) and Filter.everyone().admits(occupant(empire, bed)) {
      result.rows.count(row => row.place.holds(bed)) == 1
    }
  }

  parts = place.parts(empire)
  borders = [Int(place.beds.from)] + parts.map(part => Int(part.beds.to))
  people = count_between(empire, Filter.everyone(), borders)
  matches = count_between(empire, filter, borders)
  var matching = List<Entry>(), others = List<Entry>()
  for i, part in parts {
    spec reached = if i == 0 { place.beds.from } else { parts[i - 1].beds.to }

    invariant place.beds.from <= reached
    invariant matching.sum(row => row.people) + others.sum(row => row.people)
      == door_to_door(empire, Filter.everyone(), place.beds.from, reached)
    invariant matching.sum(row => row.matches) + others.sum(row => row.matches)
      == door_to_door(empire, filter, place.beds.from, reached)
    invariant every row in matching { row.is_true(empire, filter) and parts.has(row.place) }
    invariant every row in others { row.is_true(empire, filter) and parts.has(row.place) }
    invariant every row in matching + others {
      row.place.number <= i and (row.people > 0 or row.matches > 0)
    }

    invariant (matching + others).all_distinct(row => row.place.number)
    invariant every done in parts[..i] {
      if population(empire, done) > 0 {
        any row in matching + others { row.place == done }
      }
    }

    invariant every bed: Bed {
      if Filter.everyone().admits(occupant(empire, bed)) {
        matching.count(row => row.place.holds(bed)) + others.count(row => row.place.holds(bed))
          == if place.beds.from <= bed < reached { 1 } else { 0 }
      }
    }

    proof census.misses_nobody(empire, Filter.everyone(), part.beds.from, part.beds.to)
    row = Entry { place: part, people: people[i], matches: matches[i] }
    if row.matches != 0 { matching.push(row) } else if row.people != 0 { others.push(row) }
  }

  Listing { total: Entry.new(empire, place, filter), rows: matching + others }
}
