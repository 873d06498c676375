import ./samples { full_empire, left_handed_bell_founders }

test "a rare kind can be followed down to a person" {
  empire = full_empire()
  filter = left_handed_bell_founders(empire)
  var entry = Entry.new(empire, Place.whole(empire), filter)
  while entry.place.level != :person {
    listing = Listing.new(empire, entry.place, filter)
    expect listing.total == entry and listing.rows.sum(row => row.matches) == entry.matches
    expect listing.rows.all(row => row.people > 0)
    expect listing.rows.map(row => row.matches == 0).is_sorted()
    entry = listing.rows[0]
  }

  expect entry.people == 1 and entry.matches == 1
}
