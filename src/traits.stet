// What the census asks about each bed in the empire, and filters on the answers.

// The odds of an answer can only depend on the answers to earlier questions.
pub type Question = people | layout | presence | age | trade | sex | hand

pub const question_count = 7

// An answer is a position in a list, such as the charter's trades or `Age.all`.
pub type Answer = Int where 0 <= it < 32

pub type Presence = occupied | vacant
pub type Sex = female | male
pub type Hand = right | left

pub table Age | youngest: i32 | oldest: i32 {
  apprentice  | 12            | 19
  young       | 20            | 37
  middle_aged | 38            | 57
  elderly     | 58            | 79
}

pub data Traits { answers: [Answer; question_count] = [0; question_count] }

pub fn Traits.answer(self, question: Question) -> Answer { @answers[Int(question)] }
pub fn Traits.age(self) -> Age { Age.all[@answer(:age)] }
pub fn Traits.sex(self) -> Sex { Sex.all[@answer(:sex)] }
pub fn Traits.hand(self) -> Hand { Hand.all[@answer(:hand)] }

pub fn Traits.lives_with_parents(self) -> Bool { @answer(:age) == Int(Age.apprentice) }

pub fn Traits.with_answer(self, question: Question, answer: Answer) -> Traits {
  var changed = self
  changed.answers[Int(question)] = answer
  changed
}

// The answer that's wanted to each question, or none if any will do.
pub data Filter { wanted: [Answer?; question_count] }

pub fn Filter.everyone() -> Filter {
  Filter { wanted: [none; question_count] }.with_answer(:presence, Int(Presence.occupied))
}

pub fn Filter.answer(self, question: Question) -> Answer? { @wanted[Int(question)] }

pub fn Filter.with_answer(self, question: Question, answer: Answer?) -> Filter {
  var changed = self
  changed.wanted[Int(question)] = answer
  changed
}

pub fn Filter.admits(self, traits: Traits) -> Bool {
  every i in 0..question_count { @wanted[i] is none or @wanted[i] == traits.answers[i] }
}

pub spec fn Filter.is_of_people(self) -> Bool { @answer(:presence) == Int(Presence.occupied) }

test "a filter admits those who give every answer that it wants" {
  left_handed = Filter.everyone().with_answer(:hand, Int(Hand.left))
  expect left_handed.admits(Traits { answers: [3, 1, 0, 2, 9, 1, 1] })
  expect not left_handed.admits(Traits { answers: [3, 1, 0, 2, 9, 1, 0] })
}

test "an empty bed is nobody" {
  expect not Filter.everyone().admits(Traits { answers: [3, 1, 1, 2, 9, 1, 1] })
}
