// Shuffles the numbers below a size one at a time, in either direction, with no list to hold them.
// This is Hoang, Morris and Rogaway's swap-or-not shuffle: each round pairs the numbers off and
// swaps half of the pairs, so a round undoes itself.
import ./dice { Dice }

// A number stays where it was about once in 2^rounds times.
const rounds = 12

pub data Shuffle { dice: Dice, size: Size }

// Where the rounds `0..count` take a number.
pub spec fn Shuffle.after(self, count: Int, number: Int) -> Int {
  claim if 0 <= number < @size { 0 <= result < @size }

  if not (0 < count <= rounds and 0 <= number < @size) { return number }
  @swap(count - 1, @after(count - 1, number))
}

pub fn Shuffle.forward(self, number: Size) -> Size {
  require number < @size
  claim result == @after(rounds, number)

  var moved = number
  for round in 0..rounds { moved = @swap(round, moved) }

  moved
}

// Returns the one number that `forward` takes to `shuffled`.
pub fn Shuffle.backward(self, shuffled: Size) -> Size {
  require shuffled < @size
  claim result < @size
  claim every number in 0..@size { (@after(rounds, number) == shuffled) == (number == result) }

  var moved = shuffled
  for round in reverse 0..rounds {
    invariant every number in 0..@size {
      (@after(rounds, number) == shuffled) == (@after(round, number) == moved)
    }

    moved = @swap(round, moved)
  }

  moved
}

fn Shuffle.swap(self, round: Int, number: Size) -> Size {
  require number < @size
  claim result < @size

  dice = @dice.at(round)
  sum = dice.below(@size)
  other = if number <= sum { sum - number } else { sum + @size - number }
  if dice.at(max(number, other)).below(2) == 0 { other } else { number }
}

test "a shuffle can be undone" (seed: u8, size: u8) {
  shuffle = Shuffle { dice: Dice.new("{seed}"), size }
  expect Int(size).all_below(number => shuffle.backward(shuffle.forward(number)) == number)
}

test "neighbors end up far apart" {
  shuffle = Shuffle { dice: Dice.new("far"), size: 1_000_000 }
  tenths = List.filled_by(100, number => shuffle.forward(number) / 100_000)
  expect Set.of(tenths).size == 10
}
