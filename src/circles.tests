test "in a line of twelve or more, everyone has a circle that its other members agree on" {
  line = Line { dice: Dice.new("line"), size: each(12..50) }
  for rank in 0..line.size {
    members = line.circle_with(rank)
    expect members.has(rank) and 2 <= members.size <= 8
    expect members[members.size - 1] - members[0] > line.size / 12 * 5
    expect members.all(member => line.circle_with(member) == members)
  }
}

test "in a long line, a circle's members are far apart" (rank: u16) {
  line = Line { dice: Dice.new("line"), size: 65_543 }
  members = line.circle_with(rank)
  expect 2 <= members.size <= 5
  expect (members.size - 1).all_below(i => members[i + 1] - members[i] > line.size / 6 - 2)
}

test "someone who is alone in a line is alone in a circle" {
  expect Line { dice: Dice.new("line"), size: 1 }.circle_with(0) == [0]
}

test "a stretch of the line encloses just the circles that lie in it" (size: u8, a: u8, b: u8) {
  line = Line { dice: Dice.new("line"), size: size % 60 + 1 }
  (from, to) = (a % (line.size + 1) / 3, line.size - b % (line.size + 1) / 3)
  expect line.enclosed(from, to) == List
    .filled_by(line.size, rank => Size(rank))
    .filter(rank => line.circle_with(rank).all(member => from <= member < to))
}
