import ./samples { small_empire }

test "a seat's count is of the beds that the filter admits" (seed: u8) {
  empire = small_empire(seed, 60)
  cohort = Cohort.of_seat(empire, seed % 6)
  beds = List.filled_by(60, position => cohort.traits_at(empire, position))
  for question in Question.all {
    filter = Filter.everyone().with_answer(question, 1)
    expect cohort.count(empire, filter, 7, 51) == beds[7..51].count(bed => filter.admits(bed))
  }
}

test "every people and trade turns up" {
  empire = small_empire(1, 200)
  heads = List.filled_by(200, position => Cohort.of_seat(empire, 0).traits_at(empire, position))
  expect Set.of(heads.map(head => (head.answer(:people), head.answer(:trade)))).size == 2 * 3
}
