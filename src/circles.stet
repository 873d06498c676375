// Divides a line of people into circles of two to five, such as sets of siblings, so that any one
// of them can work out the others.
//
// The line is folded into twelve rows, and each row is shuffled. A circle takes every third, fourth
// or sixth row of one column. Its members are therefore about a sixth of the line apart or more,
// which is what puts them in different towns.
part proofs/circles

import ./dice { Dice }
import ./shuffle { Shuffle }

const full_rows = 12

// People are known here by their ranks in the line, which run from 0 up to `size`.
pub data Line { dice: Dice, size: Size }

pub data Circle { column: Size, first_row: Size }

pub fn Line.circle_of(self, rank: Size) -> Circle {
  require rank < @size
  claim result.column < @columns() and result.first_row < @stride(result.column)

  row = rank / @columns()
  column = @shuffle(row).forward(rank % @columns())
  Circle { column, first_row: row % @stride(column) }
}

// Returns the ranks of everyone who is in a circle with this one, who is among them too.
pub fn Line.circle_with(self, rank: Size) -> List<Size> {
  require rank < @size
  claim every member in result { member < @size }
  claim every other in 0..@size { result.has(other) == (@circle_of(other) == @circle_of(rank)) }

  circle = @circle_of(rank)
  columns = @columns()
  var members = List<Size>()

  // Those who don't fill a column make a further, shorter row.
  for row in 0..@size / columns + 1 {
    invariant every other in 0..@size {
      members.has(other) == (other / columns < row and @circle_of(other) == circle)
    }

    member = row * columns + @shuffle(row).backward(circle.column)
    if row % @stride(circle.column) == circle.first_row and member < @size { members.push(member) }
  }

  members
}

// Everyone in a circle with this one has a rank from `from` up to `to`.
pub spec fn Line.encloses(self, from: Int, to: Int, rank: Size) -> Bool {
  opaque

  claim if result { from <= rank < to }

  rank < @size and every other in 0..@size {
    if @circle_of(other) == @circle_of(rank) { from <= other < to }
  }
}

pub fn Line.is_enclosed(self, from: Int, to: Int, rank: Size) -> Bool {
  require rank < @size
  claim result == @encloses(from, to, rank)

  members = @circle_with(rank)
  stray = members.first_where(member => not (from <= member < to)) else return true
  prove members.has(stray) and @circle_of(stray) == @circle_of(rank)
  false
}

// No circle fits in this many ranks, which is about five twelfths of the line.
pub fn Line.too_few_for_a_circle(self) -> Int { @size / full_rows * 5 }

// Returns the ranks whose whole circle is from `from` up to `to`.
pub fn Line.enclosed(self, from: Size, to: Size) -> List<Size> {
  require from <= to <= @size
  claim every rank: Size { result.has(rank) == @encloses(from, to, rank) }

  proof @circles_are_wide(from, to)
  if to - from <= @too_few_for_a_circle() { return [] }
  var found = List<Size>()
  for rank in from..to {
    invariant every other: Size {
      found.has(other) == (other < rank and @encloses(from, to, other))
    }

    if @is_enclosed(from, to, rank) { found.push(rank) }
  }

  found
}

// Returns the dice for whatever a circle's members have in common.
pub fn Line.dice_of(self, circle: Circle) -> Dice {
  @dice.about("circle").at(circle.column).at(circle.first_row)
}

fn Line.columns(self) -> Size { max(@size / full_rows, 1) }

fn Line.shuffle(self, row: Size) -> Shuffle { Shuffle { dice: @dice.at(row), size: @columns() } }

// Returns how many rows apart the members of this column's circles are.
fn Line.stride(self, column: Size) -> Int { [3, 4, 4, 6][@dice.at(-1).at(column).below(4)] }
