part of circles

pub proof fn Line.circles_are_wide(self, from: Size, to: Size) {
  claim every rank: Size {
    if @encloses(from, to, rank) { to - from > @too_few_for_a_circle() }
  } by {
    @is_wide(from, to, rank)
  }
}

// A circle has a member in its first row, and another at least six rows further down.
proof fn Line.is_wide(self, from: Size, to: Size, rank: Size) {
  require @encloses(from, to, rank)
  claim to - from > @too_few_for_a_circle()

  if @size >= full_rows {
    spec circle = @circle_of(rank)
    spec last_row = circle.first_row + full_rows - @stride(circle.column)
    @has_a_member_in_row(from, to, rank, circle.first_row)
    @has_a_member_in_row(from, to, rank, last_row)
  }
}

proof fn Line.has_a_member_in_row(self, from: Size, to: Size, rank: Size, row: Size) {
  require @encloses(from, to, rank), row < full_rows <= @size
  require row % @stride(@circle_of(rank).column) == @circle_of(rank).first_row
  claim from < row * @columns() + @columns() and row * @columns() < to

  spec offset = @shuffle(row).backward(@circle_of(rank).column)
  spec member = row * @columns() + offset
  prove member < @size and member / @columns() == row and member % @columns() == offset
  prove @circle_of(member) == @circle_of(rank)
}

// Someone in a circle with this one whose rank is outside `from..to`.
pub spec fn Line.stray(self, from: Int, to: Int, rank: Size) -> Int? {
  opaque

  require rank < @size
  claim match result {
    some(other) =>
      0 <= other < @size and @circle_of(other) == @circle_of(rank) and not (from <= other < to)
    none => @encloses(from, to, rank)
  }

  range_list(0, @size)
    .first_where(other => @circle_of(other) == @circle_of(rank) and not (from <= other < to))
}
