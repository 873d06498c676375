// Where someone lives, in words and as a census number.
import ./census { Bed, count }
import ./empire { Empire }
import ./place_names { part_name }
import ./places { leads_down, Level, Place, Trail, trail_to }
import ./traits { Filter }

pub data Address { trail: Trail }

pub fn Address.of(empire: Empire, bed: Bed) -> Address { Address { trail: trail_to(empire, bed) } }

pub fn Address.name(self, empire: Empire, level: Level) -> Text {
  require level != :empire

  part_name(empire, @trail[Int(level) - 1], @trail[Int(level)])
}

// Such as "No. 2 Willow Gate, Rawehako, Pemamiri".
pub fn Address.in_full(self, empire: Empire) -> Text {
  "{@name(empire, :household)} {@name(empire, :street)}, "
    + "{@name(empire, :town)}, {@name(empire, :province)}"
}

// Such as "3.14.27" for the 27th street of the 14th town in the third province.
pub fn Address.number(self) -> Text { @trail[1..].map(place => "{place.number}").join(".") }

// Returns the bed of the person whose address this is. A place's address doesn't go down that far.
pub fn Address.person_bed(self) -> Bed { @trail[Int(Level.person)].beds.from }

// Returns none unless this is the census number of a person, or of a place that has people.
pub fn Address.from_number(empire: Empire, number: Str) -> Address? {
  claim if result is some(address) { leads_down(empire, address.trail) }

  var place = Place.whole(empire)
  var trail: Trail = [place]
  for part in number.trim().split('.') {
    invariant leads_down(empire, trail) and trail[trail.size - 1] == place

    if place.level == :person { return none }
    wanted = try part.to_int()
    place = try place.parts(empire).first_where(each_part => each_part.number == wanted)
    trail.push(place)
  }

  if count(empire, Filter.everyone(), place.beds) == 0 { return none }
  Address { trail }
}
