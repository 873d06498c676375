import ./census { traits_of }
import ./places { trail_to }
import ./samples { full_empire, left_handed_bell_founders, someone }

test "a rare kind can be followed down to a person" {
  empire = full_empire()
  filter = left_handed_bell_founders(empire)
  var entry = Entry.new(empire, Place.whole(empire), filter)
  while entry.place.level != :person {
    listing = Listing.new(empire, entry.place, filter)
    expect listing.total == entry and listing.rows.sum(row => row.matches) == entry.matches
    expect listing.rows.all(row => row.people > 0)
    expect listing.rows.map(row => row.matches == 0).is_sorted()
    entry = listing.rows[0]
  }

  expect entry.people == 1 and entry.matches == 1
}

test "a household lists each of its members once, with the matches first" (draw: u32) {
  empire = full_empire()
  household = trail_to(empire, someone(empire, draw))[4]
  women = Filter.everyone().with_answer(:sex, 0)
  members = List
    .filled_by(6, seat => household.beds.from + seat)
    .filter(bed => Filter.everyone().admits(traits_of(empire, bed)))
  expect Listing.new(empire, household, women).rows.map(row => Int(row.place.beds.from))
    == members.sorted_by(bed => not women.admits(traits_of(empire, bed)))
}
