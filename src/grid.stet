// The squares that a leaf is laid out on, and the edges between them.

pub const columns = 12
pub const rows = 7
pub const square_count = columns * rows
pub const edge_count = 2 * square_count

// Squares are numbered down each column in turn, starting at the stem's end of the leaf.
pub type Square = Int where 0 <= it < square_count

// Each square has two numbers for edges: one for its right side, and one for its lower side.
pub type Edge = Int where 0 <= it < edge_count

pub type Side = up | right | down | left

// The stem lies along the middle row, and reaches in from the left.
pub const middle_row = 3
pub const stem_length = 5

pub fn column_of(square: Square) -> Int { square / rows }
pub fn row_of(square: Square) -> Int { square % rows }

pub fn square_at(column: Int, row: Int) -> Square? {
  if 0 <= column < columns and 0 <= row < rows { column * rows + row } else { none }
}

pub fn is_stem(square: Square) -> Bool {
  row_of(square) == middle_row and column_of(square) < stem_length
}

// What lies on one side of a square.
pub data Border { edge: Edge, neighbor: Square }

// Returns none at the rim of the grid.
pub fn border(square: Square, side: Side) -> Border? {
  claim result?.neighbor == match side {
    :up => square_at(column_of(square), row_of(square) - 1)
    :right => square_at(column_of(square) + 1, row_of(square))
    :down => square_at(column_of(square), row_of(square) + 1)
    :left => square_at(column_of(square) - 1, row_of(square))
  }

  match side {
    :up if row_of(square) > 0 => Border { edge: 2 * square - 1, neighbor: square - 1 }
    :down if row_of(square) < rows - 1 => Border { edge: 2 * square + 1, neighbor: square + 1 }
    :left if square >= rows => Border { edge: 2 * (square - rows), neighbor: square - rows }
    :right if square < square_count - rows => Border { edge: 2 * square, neighbor: square + rows }
    else => none
  }
}

// Two squares agree on the edge between them, and no other pair has that edge.
pub proof fn each_edge_joins_one_pair(one: Square, side: Side, other: Square, other_side: Side) {
  claim if border(one, side) is some(first) and border(other, other_side) is some(second) {
    (first.edge == second.edge)
      == ((one, first.neighbor) == (other, second.neighbor)
        or (one, first.neighbor) == (second.neighbor, other))
  }
}

// Returns a name such as "d2", for the fourth column and the second row.
pub fn name_of(square: Square) -> Text { "{column_letter(column_of(square))}{row_of(square) + 1}" }

pub fn column_letter(column: Int) -> Char { Char(u8('a' + column)) }

pub fn square_named(name: Str) -> Square? {
  [letter, digit] = name.bytes else return none
  square_at(Int(letter) - 'a', Int(digit) - '1')
}
