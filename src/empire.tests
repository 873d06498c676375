import ./charter { Draft }

const sample = Empire.new(Draft {}.parse())

fn kept_of_a_million(question: Question, middle: Answer, layout: Answer = 0, seat: Int = 0) -> Int {
  settled = Traits { answers: [0, layout, 0, 0, 0, 0, 0] }
  choice = Choice { seat, settled, question, first: 0, middle, last: sample.last_answer(question) }
  sample.sieve(choice, 1_000_000).kept
}

test "one in ten is left-handed" { expect kept_of_a_million(:hand, 0) == 900_000 }

test "the first trade is common and the last is rare" {
  expect kept_of_a_million(:trade, 0) / 10_000 == 22
  expect (1_000_000 - kept_of_a_million(:trade, 10)) / 100 == 15
}

test "a layout decides which beds are occupied" {
  expect kept_of_a_million(:presence, 0, layout: 2, seat: 1) == 1_000_000
  expect kept_of_a_million(:presence, 0, layout: 2, seat: 2) == 0
}
