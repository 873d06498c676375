part of census

spec fn first_seats_headcount(
  empire: Empire,
  filter: Filter,
  from: Int,
  to: Int,
  seats: Int,
) -> Int {
  if seats <= 0 { return 0 }
  seat = seats - 1
  first_seats_headcount(empire, filter, from, to, seat) + Cohort.of_seat(empire, seat).headcount(
    empire,
    filter,
    (from - seat).ceil_div(beds_per_household),
    (to - seat).ceil_div(beds_per_household),
  )
}

// One more bed adds to its own seat's count, and to no other.
proof fn one_more_bed(empire: Empire, filter: Filter, from: Int, bed: Int, seats: Int) {
  require 0 <= from <= bed, 0 <= seats <= beds_per_household
  decreases seats
  claim first_seats_headcount(empire, filter, from, from, seats) == 0
  claim first_seats_headcount(empire, filter, from, bed + 1, seats)
    == first_seats_headcount(empire, filter, from, bed, seats)
      + if bed % beds_per_household < seats and filter.admits(occupant(empire, bed)) {
        1
      } else {
        0
      }

  if seats > 0 { one_more_bed(empire, filter, from, bed, seats - 1) }
}

proof fn seats_add_up(empire: Empire, filter: Filter, from: Int, to: Int) {
  require 0 <= from <= to
  decreases to - from
  claim first_seats_headcount(empire, filter, from, to, beds_per_household)
    == door_to_door(empire, filter, from, to)

  one_more_bed(empire, filter, from, max(from, to - 1), beds_per_household)
  if from < to { seats_add_up(empire, filter, from, to - 1) }
}

// A count of zero means that nobody there fits the filter.
pub proof fn misses_nobody(empire: Empire, filter: Filter, from: Int, to: Int) {
  claim every bed in from..to {
    if filter.admits(occupant(empire, bed)) { door_to_door(empire, filter, from, to) > 0 }
  }
}

// Those whom the filter admits in a run of beds have the ranks between those of its two ends.
pub proof fn ranks_span_a_run(empire: Empire, filter: Filter, from: Int, to: Int) {
  spec (first, end) = (door_to_door(empire, filter, 0, from), door_to_door(empire, filter, 0, to))

  require 0 <= from <= to

  claim door_to_door(empire, filter, from, to) == end - first
  claim every bed: Bed {
    if filter.admits(occupant(empire, bed))
        and first <= door_to_door(empire, filter, 0, bed) < end {
      from <= bed < to
    }
  }
}

pub proof fn narrowing_counts_one_answer(
  empire: Empire,
  filter: Filter,
  question: Question,
  from: Int,
  to: Int,
) {
  claim every answer: Answer {
    giving(empire, filter, question, answer, from, to)
      == if filter.answer(question) is some(wanted) and wanted != answer {
        0
      } else {
        door_to_door(empire, filter.with_answer(question, answer), from, to)
      }
  }
}

// Everyone gives exactly one of a question's answers.
pub proof fn answers_add_up(
  empire: Empire,
  filter: Filter,
  question: Question,
  from: Int,
  to: Int,
) {
  decreases to - from

  spec answers = range_list(0, empire.last_answer(question) + 1)
  claim door_to_door(empire, filter, from, to)
    == answers.sum(answer => giving(empire, filter, question, answer, from, to))

  if from < to {
    answers_add_up(empire, filter, question, from, to - 1)
    gives_a_listed_answer(empire, question, to - 1)
    sum_differs_at(
      answers,
      occupant(empire, to - 1).answer(question),
      answer => giving(empire, filter, question, answer, from, to),
      answer => giving(empire, filter, question, answer, from, to - 1),
    )
  }
}

proof fn gives_a_listed_answer(empire: Empire, question: Question, bed: Int) {
  claim occupant(empire, bed).answer(question) <= empire.last_answer(question)

  Cohort.of_seat(empire, bed.floor_mod(beds_per_household))
    .deals_within_its_answers(empire, bed / beds_per_household)
}
