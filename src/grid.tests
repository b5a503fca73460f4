test "a square's name leads back to it" {
  square = each(0..square_count)
  expect square_named(name_of(square)) == square
}

test "names outside the grid are refused" {
  expect square_named(each("", "a", "a0", "a8", "m1", "a11", "1a", "é")) is none
}

table opposite(side: Side) -> Side {
  :up    => :down
  :right => :left
  :down  => :up
  :left  => :right
}

table offset(side: Side) -> (Int, Int) {
  :up    => (0, -1)
  :right => (1, 0)
  :down  => (0, 1)
  :left  => (-1, 0)
}

test "neighbors are one step apart, and agree on the edge between them" {
  square = each(0..square_count)
  side = each(Side.all)
  (across, down) = offset(side)
  expect border(square, side)?.neighbor
    == square_at(column_of(square) + across, row_of(square) + down)
  if border(square, side) is some(shared) {
    expect border(shared.neighbor, opposite(side)) == Border { edge: shared.edge, neighbor: square }
  }
}

test "each pair of neighbors has an edge of its own" {
  var edges = Set<Edge>()
  for square in 0..square_count {
    for side in Side.all {
      if border(square, side) is some(shared) { edges.add(shared.edge) }
    }
  }

  expect edges.size == columns * (rows - 1) + rows * (columns - 1)
}
