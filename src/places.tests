import ./samples { full_empire }

test "an empire opens into provinces, towns, streets, households and beds" {
  empire = full_empire()
  trail = trail_to(empire, each(0, 5_000_002, bed_count(empire) - 1))
  expect trail.map(place => place.level) == Level.all[..]
  expect trail[4].households() == 1 and trail[5].beds.to == trail[5].beds.from + 1
  expect 5.all_below(i => trail[i].parts(empire)[trail[i + 1].number - 1] == trail[i + 1])
}

test "no place is empty, and none has too many parts to browse" (seed: u16, percent: u8) {
  empire = full_empire("{seed}")
  trail = trail_to(empire, (bed_count(empire) - 1) * percent / 255)
  for place in trail[..4] {
    parts = place.parts(empire)
    expect 3 <= parts.size <= 400 and parts.all(part => part.households() > 0)
  }
}

test borders_of {
  10, [1, 3, 1] => [0, 2, 8, 10]
  3, [1, 1, 1]  => [0, 1, 2, 3]
  0, [5]        => [0, 0]
}
