// Random choices that are looked up rather than drawn. Dice have no state that a roll could
// advance, so no choice depends on which others were made before it.
import fnv
import splitmix

pub type Dice { bits: u64 }

pub fn Dice.new(seed: Str) -> Dice { Dice { bits: 0 }.about(seed) }

// Returns unrelated dice for one of many like things, such as the third town of a province.
pub fn Dice.at(self, index: Int) -> Dice { @mixed_with(u64.wrap(index)) }

// Returns unrelated dice for one subject, such as a person's "looks".
pub fn Dice.about(self, subject: Str) -> Dice { @mixed_with(fnv.hash_64(subject)) }

fn Dice.mixed_with(self, other: u64) -> Dice {
  Dice { bits: splitmix.mix(@bits +% (other +% 1) *% splitmix.increment) }
}

pub fn Dice.below(self, limit: Int) -> Int {
  require limit >= 1
  claim 0 <= result < limit

  Int(@bits >> 1) % limit
}

// Both ends are included.
pub fn Dice.between(self, low: i32, high: i32) -> Int {
  require low <= high
  claim low <= result <= high

  low + @below(Int(high) - low + 1)
}

pub fn Dice.pick(self, choices: [Text]) -> Text {
  require choices.size > 0

  choices[@below(choices.size)]
}

// Every printed sketch depends on these numbers, so they must never change.
test "a seed always rolls the same" {
  expect Dice.new("nowhere").about("looks").at(3).below(1_000_000) == 482_506
}

test "neighboring dice are spread evenly" {
  var counts = [0; 6]
  for index in 0..6000 { counts[Dice.new("even").at(index).below(6)] += 1 }
  expect counts.all(count => 900 < count < 1100)
}
