// What there is to read about one place.
import ./empire { Empire }
import ./listing { Listing }
import ./person { Person }
import ./place_names { empire_name, part_name, part_names }
import ./places { Place, Trail }
import ./traits { Filter }

// `labels` has one for each of the listing's rows.
pub data Directory { listing: Listing, labels: List<Text> }

pub fn Directory.of(empire: Empire, place: Place, filter: Filter) -> Directory {
  listing = Listing.new(empire, place, filter)
  names = part_names(empire, place.parts(empire))
  labels = listing.rows.map(row => label(empire, row.place, names[row.place.number - 1]))
  Directory { listing, labels }
}

fn label(empire: Empire, place: Place, name: Str) -> Text {
  match place.level {
    :empire | :province | :town | :street => name
    :household => {
      head = Person.in_bed(empire, place.beds.from)
      "{head.family_name}, {head.occupation(empire)}"
    }
    :person => {
      person = Person.in_bed(empire, place.beds.from)
      "{person.name()}, {person.years}"
    }
  }
}

// Returns the name of each place on the trail.
pub fn trail_names(empire: Empire, trail: Trail) -> List<Text> {
  List.filled_by(trail.size, i => {
    match trail[i].level {
      :empire => empire_name(empire)
      :province | :town | :street | :household => part_name(empire, trail[i - 1], trail[i])
      :person => Person.in_bed(empire, trail[i].beds.from).name()
    }
  })
}
