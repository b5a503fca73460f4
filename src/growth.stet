// Grows a leaf from a seed: its outline, its midrib and its side veins.
import random
import ./grid {
  Side, Square, border, column_of, columns, edge_count, is_stem, middle_row, row_of, square_at,
  square_count,
}
import ./leaf { Edges, Leaf, Thickness }

const blade_thickness: Thickness = 1
const vein_thickness: Thickness = 2
const midrib_thickness: Thickness = 3

// From this column to the tip, the midrib is no thicker than a side vein.
const midrib_taper = 8

// How many rows a leaf spreads to one side of the midrib, in each column.
type Outline = [Int; columns]

const outlines: List<Outline> = [
  [0, 2, 3, 3, 3, 3, 3, 2, 2, 1, 1, 0],  // birch
  [0, 1, 2, 2, 3, 3, 3, 3, 2, 2, 1, 0],  // beech
  [0, 1, 2, 3, 3, 2, 2, 3, 3, 2, 1, 0],  // oak
  [0, 3, 3, 3, 3, 3, 2, 2, 2, 1, 1, 0],  // lime
  [0, 1, 1, 2, 2, 3, 3, 3, 3, 3, 2, 1],  // alder
]

pub fn grow(seed: Int) -> Leaf {
  claim terminates
  claim never panics

  var rng = random.new(seed)
  outline = outlines[rng.below(outlines.size)]
  var edges = blade(roughened(outline, edit rng), roughened(outline, edit rng))
  add_midrib(edit edges)
  add_side_veins(edit edges, :up, edit rng)
  add_side_veins(edit edges, :down, edit rng)
  Leaf(edges)
}

// Gives a few columns the width of a neighbor, so that no two half leaves are alike.
fn roughened(outline: Outline, edit rng: random.Rng) -> Outline {
  var rough = outline
  for column in 2..columns - 2 {
    if rng.chance(0.4) {
      rough[column] = outline[column + if rng.chance(0.5) { -1 } else { 1 }]
    }
  }

  rough
}

// Joins every two neighbors that are inside the outline.
fn blade(upper: Outline, lower: Outline) -> Edges {
  var edges: Edges = [0; edge_count]
  for square in 0..square_count {
    if not is_inside(square, upper, lower) { continue }
    for side in [Side.right, :down] {
      if border(square, side) is some(shared) and is_inside(shared.neighbor, upper, lower) {
        edges[shared.edge] = blade_thickness
      }
    }
  }

  edges
}

fn is_inside(square: Square, upper: Outline, lower: Outline) -> Bool {
  -upper[column_of(square)] <= row_of(square) - middle_row <= lower[column_of(square)]
}

fn on_midrib(column: Int) -> Square { square_at(column, middle_row) else panic("off the grid") }

fn add_midrib(edit edges: Edges) {
  for column in 0..columns - 1 {
    thickness = if column < midrib_taper { midrib_thickness } else { vein_thickness }
    _ = thicken(edit edges, on_midrib(column), :right, thickness)
  }
}

// Each vein leaves the midrib, and slants toward the tip until it meets the margin.
fn add_side_veins(edit edges: Edges, outward: Side, edit rng: random.Rng) {
  var column = rng.between(1, 2)
  while column < columns - 2 {
    course = if rng.chance(0.5) {
      [outward, :right, outward, outward]
    } else {
      [outward, outward, :right, outward]
    }

    var square = on_midrib(column)
    for side in course {
      square = thicken(edit edges, square, side, vein_thickness) else break
    }

    column += rng.between(3, 4)
  }
}

// Returns the square that the vein runs on to, or none if the leaf ends here.
fn thicken(edit edges: Edges, square: Square, side: Side, thickness: Thickness) -> Square? {
  shared = try border(square, side)
  if edges[shared.edge] == 0 { return none }
  edges[shared.edge] = thickness
  shared.neighbor
}
