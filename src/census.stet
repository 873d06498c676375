// Who sleeps in each of the empire's beds, and how many of a kind there are in any run of them.
// Beds are numbered household by household, so every place is one run.
part proofs/census

import ./cohorts { Cohort }
import ./empire { Empire }
import ./layouts { beds_per_household }
import ./sieve { are_in_order, Count }
import ./traits { Answer, Filter, Question, Traits }

pub type Bed = Int where 0 <= it <= beds_per_household << 24

// The beds from `from` up to, but not including, `to`.
pub data Beds { from: Bed, to: Bed } where from <= to

pub fn bed_count(empire: Empire) -> Bed { empire.households * beds_per_household }

pub spec fn occupant(empire: Empire, bed: Int) -> Traits {
  Cohort.of_seat(empire, bed.floor_mod(beds_per_household)).dealt(empire, bed / beds_per_household)
}

// What a count means: go from bed to bed, and count those whom the filter admits.
pub spec fn door_to_door(empire: Empire, filter: Filter, from: Int, to: Int) -> Int {
  range_list(from, to).count(bed => filter.admits(occupant(empire, bed)))
}

// The same, of only those who give this answer.
pub spec fn giving(
  empire: Empire,
  filter: Filter,
  question: Question,
  answer: Int,
  from: Int,
  to: Int,
) -> Int {
  range_list(from, to).count(
    bed => filter.admits(occupant(empire, bed)) and occupant(empire, bed).answer(question) == answer
  )
}

// How the peoples and trades are spelled doesn't change who sleeps in any bed.
pub proof fn spelling_moves_nobody(a: Empire, b: Empire, bed: Bed) {
  require a.is_shaped_like(b)
  claim occupant(a, bed) == occupant(b, bed)

  Cohort.of_seat(a, bed % beds_per_household)
    .is_dealt_whatever_the_spelling(a, b, bed / beds_per_household)
}

// A household is of one people, and all of its members agree on how it's made up.
pub proof fn a_household_agrees(empire: Empire, a: Bed, b: Bed) {
  require a / beds_per_household == b / beds_per_household
  claim occupant(empire, a).answer(:people) == occupant(empire, b).answer(:people)
  claim occupant(empire, a).answer(:layout) == occupant(empire, b).answer(:layout)

  Cohort.of_seat(empire, a % beds_per_household)
    .deals_seats_alike(empire, b % beds_per_household, a / beds_per_household)
}

pub fn traits_of(empire: Empire, bed: Bed) -> Traits {
  require bed < bed_count(empire)
  claim result == occupant(empire, bed)

  Cohort.of_seat(empire, bed % beds_per_household).traits_at(empire, bed / beds_per_household)
}

pub fn count(empire: Empire, filter: Filter, beds: Beds) -> Int {
  require beds.to <= bed_count(empire)
  claim result == door_to_door(empire, filter, beds.from, beds.to)

  proof seats_add_up(empire, filter, beds.from, beds.to)
  var total = 0
  for seat in 0..beds_per_household {
    invariant total == first_seats_headcount(empire, filter, beds.from, beds.to, seat)

    (from, to) = (households_before(beds.from, seat), households_before(beds.to, seat))
    total += Cohort.of_seat(empire, seat).count(empire, filter, from, to)
  }

  total
}

// Returns the count between each border and the next.
pub fn count_between(empire: Empire, filter: Filter, borders: [Int]) -> List<Int> {
  proved require borders.size > 0 and are_in_order(borders, 0, bed_count(empire))
  claim result.size == borders.size - 1
  claim every i, total in result {
    total == door_to_door(empire, filter, borders[i], borders[i + 1])
  }

  var totals = List.filled(borders.size - 1, 0)
  for seat in 0..beds_per_household {
    invariant every i, total in totals {
      total == first_seats_headcount(empire, filter, borders[i], borders[i + 1], seat)
    }

    at_seat = borders.map(border => Int(households_before(border, seat)))
    Cohort.of_seat(empire, seat).add_counts(empire, filter, at_seat, edit totals)
  }

  prove every i, total in totals {
    total == door_to_door(empire, filter, borders[i], borders[i + 1])
  } by {
    seats_add_up(empire, filter, borders[i], borders[i + 1])
  }

  totals
}

// Returns how many households have their bed at this seat before `bed`.
fn households_before(bed: Bed, seat: Int) -> Count {
  require 0 <= seat < beds_per_household

  (bed - seat).ceil_div(beds_per_household)
}

// Returns how many of those whom the filter admits come before this bed.
pub fn rank(empire: Empire, filter: Filter, bed: Bed) -> Int {
  require bed <= bed_count(empire)

  count(empire, filter, Beds { from: 0, to: bed })
}

// Follows the counts down to the person who has this rank among those whom the filter admits.
pub fn find(empire: Empire, filter: Filter, wanted_rank: Int) -> Bed {
  require wanted_rank >= 0
  proved require wanted_rank < door_to_door(empire, filter, 0, bed_count(empire))
  claim result < bed_count(empire) and filter.admits(occupant(empire, result))
  claim door_to_door(empire, filter, 0, result) == wanted_rank

  var from: Bed = 0, to = bed_count(empire), passed = 0
  while to - from > 1 {
    invariant from < to <= bed_count(empire)
    invariant passed == door_to_door(empire, filter, 0, from)
    invariant passed <= wanted_rank < door_to_door(empire, filter, 0, to)

    middle = (from + to) / 2
    up_to_middle = passed + count(empire, filter, Beds { from, to: middle })
    if wanted_rank < up_to_middle { to = middle } else { (from, passed) = (middle, up_to_middle) }
  }

  from
}
