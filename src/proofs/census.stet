part of census

spec fn first_seats_headcount(
  empire: Empire,
  filter: Filter,
  from: Int,
  to: Int,
  seats: Int,
) -> Int {
  if seats <= 0 { return 0 }
  seat = seats - 1
  first_seats_headcount(empire, filter, from, to, seat) + Cohort.of_seat(empire, seat).headcount(
    empire,
    filter,
    (from - seat).ceil_div(beds_per_household),
    (to - seat).ceil_div(beds_per_household),
  )
}

// One more bed adds to its own seat's count, and to no other.
proof fn one_more_bed(empire: Empire, filter: Filter, from: Int, bed: Int, seats: Int) {
  require 0 <= from <= bed, 0 <= seats <= beds_per_household
  decreases seats
  claim first_seats_headcount(empire, filter, from, from, seats) == 0
  claim first_seats_headcount(empire, filter, from, bed + 1, seats)
    == first_seats_headcount(empire, filter, from, bed, seats)
      + if bed % beds_per_household < seats and filter.admits(occupant(empire, bed)) {
        1
      } else {
        0
      }

  if seats > 0 { one_more_bed(empire, filter, from, bed, seats - 1) }
}

proof fn seats_add_up(empire: Empire, filter: Filter, from: Int, to: Int) {
  require 0 <= from <= to
  decreases to - from
  claim first_seats_headcount(empire, filter, from, to, beds_per_household)
    == door_to_door(empire, filter, from, to)

  one_more_bed(empire, filter, from, max(from, to - 1), beds_per_household)
  if from < to { seats_add_up(empire, filter, from, to - 1) }
}
