fn sieve_of(size: Count, kept: Count, clumping: Clumping, luck: Int = 0) -> Sieve {
  Sieve { size, kept, clumping, terrain: Dice.new("hills"), luck: Dice.new("luck").at(luck) }
}

// Returns the percentage of the kept items that's in each sixteenth of the line.
fn spread(sieve: Sieve) -> List<Int> {
  step = sieve.size / 16
  List.filled_by(16, i => {
    100 * (sieve.kept_before(step * (i + 1)) - sieve.kept_before(step * i)) / sieve.kept
  })
}

test "a short line keeps exactly as many items as it should" {
  size = each(0..12)
  clumping = each(0, 100)
  for kept in 0..=size {
    sieve = sieve_of(size, kept, clumping)
    steps = List.filled_by(size, i => sieve.kept_before(i + 1) - sieve.kept_before(i))
    expect steps.count(step => step == 1) == kept
    expect steps.count(step => step == 0) == size - kept
  }
}

test "without clumping, the kept items are spread evenly" {
  expect spread(sieve_of(1 << 24, 1 << 20, 0)).all(percent => percent == 6)
}

test "sieves on the same terrain clump in the same places" {
  large = spread(sieve_of(1 << 24, 1 << 20, 80))
  small = spread(sieve_of(1 << 16, 1 << 12, 80, luck: 1))
  expect large.any(percent => percent > 12)
  expect 16.all_below(i => (large[i] - small[i]).abs() <= 1)
}

test "a lone item may be anywhere" {
  var seen = Set<Int>()
  for luck in 0..200 {
    sieve = sieve_of(7, 1, 0, luck)
    seen.add(7.partition_point(i => sieve.kept_before(i + 1) == 0))
  }

  expect seen.size == 7
}
