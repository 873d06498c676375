// Divides a line of people into circles of two to five, such as sets of siblings, so that any one
// of them can work out the others.
//
// The line is folded into twelve rows, and each row is shuffled. A circle takes every third, fourth
// or sixth row of one column. Its members are therefore about a sixth of the line apart or more,
// which is what puts them in different towns.
import ./dice { Dice }
import ./shuffle { Shuffle }

const full_rows = 12

// People are known here by their ranks in the line, which run from 0 up to `size`.
pub data Line { dice: Dice, size: Size }

pub data Circle { column: Size, first_row: Size }

pub fn Line.circle_of(self, rank: Size) -> Circle {
  require rank < @size
  claim result.column < @columns() and result.first_row < @stride(result.column)

  row = rank / @columns()
  column = @shuffle(row).forward(rank % @columns())
  Circle { column, first_row: row % @stride(column) }
}

// Returns the ranks of everyone who is in a circle with this one, who is among them too.
pub fn Line.circle_with(self, rank: Size) -> List<Size> {
  require rank < @size
  claim every member in result { member < @size }
  claim every other in 0..@size { result.has(other) == (@circle_of(other) == @circle_of(rank)) }

  circle = @circle_of(rank)
  columns = @columns()
  var members = List<Size>()

  // Those who don't fill a column make a further, shorter row.
  for row in 0..@size / columns + 1 {
    invariant every other in 0..@size {
      members.has(other) == (other / columns < row and @circle_of(other) == circle)
    }

    member = row * columns + @shuffle(row).backward(circle.column)
    if row % @stride(circle.column) == circle.first_row and member < @size { members.push(member) }
  }

  members
}

// Returns the dice for whatever a circle's members have in common.
pub fn Line.dice_of(self, circle: Circle) -> Dice {
  @dice.about("circle").at(circle.column).at(circle.first_row)
}

fn Line.columns(self) -> Size { max(@size / full_rows, 1) }

fn Line.shuffle(self, row: Size) -> Shuffle { Shuffle { dice: @dice.at(row), size: @columns() } }

// Returns how many rows apart the members of this column's circles are.
fn Line.stride(self, column: Size) -> Int { [3, 4, 4, 6][@dice.at(-1).at(column).below(4)] }
