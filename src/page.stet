// What there is to read about one place.
import ./census { Bed }
import ./dossier { Dossier }
import ./empire { Empire }
import ./listing { Listing }
import ./person { Person }
import ./place_names { empire_name, part_name, part_names }
import ./places { Place, Trail }
import ./profile { Profile }
import ./sketch { Sketch }
import ./traits { Filter }

// `names` has one for each place on the trail to the page.
pub data Page { names: List<Text>, body: Body }

pub type Body = directory(Directory) | portrait(Portrait)

pub data Portrait { dossier: Dossier, sketch: Sketch }

// `labels` has one for each of the listing's rows.
pub data Directory { listing: Listing, labels: List<Text>, profile: Profile? }

// Its table and side panel, or its person and their relations, are the true ones for this place.
pub spec fn Page.is_true(self, empire: Empire, place: Place, filter: Filter) -> Bool {
  match @body {
    :directory(directory) => place.level != :person and directory.is_true(empire, place, filter)
    :portrait(portrait) =>
      place.level == :person and portrait.dossier.is_true(empire, place.beds.from)
  }
}

pub spec fn Directory.is_true(self, empire: Empire, place: Place, filter: Filter) -> Bool {
  @listing.is_true(empire, place, filter)
    and @labels.size == @listing.rows.size
    and match @profile {
      some(profile) => profile.is_true(empire, place, filter)
      none => place.level == :household
    }
}

pub fn Page.of(empire: Empire, trail: Trail, filter: Filter) -> Page uses nothing {
  claim result.is_true(empire, trail[trail.size - 1], filter)

  place = trail[trail.size - 1]
  body: Body = if place.level == :person {
    dossier = Dossier.of(empire, place.beds.from)
    :portrait(Portrait { sketch: Sketch.of(empire, dossier), dossier })
  } else {
    :directory(Directory.of(empire, place, filter))
  }

  Page { names: trail_names(empire, trail), body }
}

// Returns the first bed of the place or the person on each row.
pub fn Page.first_beds(self) -> List<Bed> {
  match @body {
    :directory(directory) => directory.listing.rows.map(row => row.place.beds.from)
    :portrait(portrait) => portrait.dossier.links.map(link => link.person.bed)
  }
}

fn Directory.of(empire: Empire, place: Place, filter: Filter) -> Directory {
  claim result.is_true(empire, place, filter)

  listing = Listing.new(empire, place, filter)
  names = part_names(empire, place.parts(empire))
  labels = listing.rows.map(row => label(empire, row.place, names[row.place.number - 1]))
  Directory { listing, labels, profile: Profile.of(empire, place, filter) }
}

fn label(empire: Empire, place: Place, name: Str) -> Text {
  match place.level {
    :empire | :province | :town | :street => name
    :household => {
      head = Person.in_bed(empire, place.beds.from)
      "{head.family_name}, {head.occupation(empire)}"
    }
    :person => {
      person = Person.in_bed(empire, place.beds.from)
      "{person.name()}, {person.years}, {person.kind(empire)} ({person.role})"
    }
  }
}

fn trail_names(empire: Empire, trail: Trail) -> List<Text> {
  List.filled_by(trail.size, i => {
    match trail[i].level {
      :empire => empire_name(empire)
      :province | :town | :street | :household => part_name(empire, trail[i - 1], trail[i])
      :person => Person.in_bed(empire, trail[i].beds.from).name()
    }
  })
}
