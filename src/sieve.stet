// A sieve keeps an exact number of the items in a long line, and can say how many it keeps before
// any position without looking at them. It shares that number between the two halves of the line,
// then between the halves of the half that holds the position, and so on down.
import ./dice { Dice }

// Enough for every household of an empire.
pub type Count = Int where 0 <= it <= 1 << 24

// How far one half of a line may get from its fair share, where 100 lets it take everything.
pub type Clumping = Int where 0 <= it <= 100

// Sieves with the same `terrain` clump in the same parts of their lines, whatever their sizes.
// `luck` only decides which way a share is rounded.
pub data Sieve { size: Count, kept: Count, clumping: Clumping, terrain: Dice, luck: Dice }
  where kept <= size

// What `kept_before` returns, as a recursion that proofs can follow.
pub spec fn Sieve.rank(self, position: Int) -> Int {
  decreases @size

  if position <= 0 or @kept == 0 { return 0 }
  if position >= @size { return @kept }
  if @kept == @size { return position }
  (left, right) = @halves()
  if position < left.size {
    left.rank(position)
  } else {
    left.kept + right.rank(position - left.size)
  }
}

pub proof fn Sieve.keeps_each_item_at_most_once(self, from: Int, to: Int) {
  require 0 <= from <= to <= @size
  decreases @size
  claim 0 <= @rank(to) - @rank(from) <= to - from
  claim @rank(0) == 0 and @rank(@size) == @kept

  if 0 < @kept < @size {
    (left, right) = @halves()
    left.keeps_each_item_at_most_once(min(from, left.size), min(to, left.size))
    right.keeps_each_item_at_most_once(max(from - left.size, 0), max(to - left.size, 0))
  }
}

pub fn Sieve.kept_before(self, position: Count) -> Count {
  require position <= @size
  claim result == @rank(position)

  var part = self, offset: Int = position, passed = 0
  while 0 < offset < part.size and 0 < part.kept < part.size {
    // The answer is what's kept before this part, plus what's kept in it before the offset.
    invariant @rank(position) == passed + part.rank(offset)

    (left, right) = part.halves()
    if offset < left.size {
      part = left
    } else {
      passed += left.kept
      offset -= left.size
      part = right
    }
  }

  passed + min(offset, part.kept)
}

// The positions are in order, and none is outside `first..=last`.
pub spec fn are_in_order(positions: [Int], first: Int, last: Int) -> Bool {
  (every position in positions { first <= position <= last })
    and every i in 0..positions.size, j in i..positions.size { positions[i] <= positions[j] }
}

// Does `kept_before` for many positions, and halves each part of the line only once.
pub fn Sieve.kept_before_each(self, positions: [Int]) -> List<Int> {
  proved require are_in_order(positions, 0, @size)
  claim result.size == positions.size
  claim every i, position in positions { result[i] == @rank(position) }

  var ranks = List.filled(positions.size, 0)
  @fill_ranks(positions, 0, 0, edit ranks)
  ranks
}

// This sieve is the part of a longer one that begins at `start`, after `passed` kept items.
fn Sieve.fill_ranks(self, positions: [Int], start: Int, passed: Int, edit ranks: [Int]) {
  proved require ranks.size == positions.size and are_in_order(positions, start, start + @size)
  decreases @size
  claim every i, position in positions { ranks[i] == passed + @rank(position - start) }

  if positions.size <= 1 or @kept == 0 or @kept == @size {
    for i, position in positions { ranks[i] = passed + @kept_before(position - start) }
    return
  }

  (left, right) = @halves()
  middle = start + left.size
  split = positions.partition_point(position => position < middle)
  left.fill_ranks(positions[..split], start, passed, edit ranks[..split])
  right.fill_ranks(positions[split..], middle, passed + left.kept, edit ranks[split..])
}

fn Sieve.halves(self) -> (Sieve, Sieve) {
  require @size >= 2
  claim result.0.size == @size / 2 and result.0.size + result.1.size == @size
  claim result.0.kept + result.1.kept == @kept

  left_size = @size / 2
  right_size = @size - left_size

  // These are in two-hundredths of an item, so that a rare item has a fair chance of either half.
  fair_share = 200 * @kept * left_size / @size
  tilt = min(@kept, @size - @kept) * (@terrain.below(201) - 100) * @clumping / 100
  share = (fair_share + tilt + @luck.below(200)) / 200

  // Neither half can keep more items than it has.
  left_kept = share.clamp(max(@kept - right_size, 0), min(@kept, left_size))
  (@half(0, left_size, left_kept), @half(1, right_size, @kept - left_kept))
}

fn Sieve.half(self, side: Int, size: Count, kept: Count) -> Sieve {
  require kept <= size

  Sieve { size, kept, clumping: @clumping, terrain: @terrain.at(side), luck: @luck.at(side) }
}
