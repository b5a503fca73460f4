// A leaf as cells that are held together by edges. It knows nothing of ants.
part proofs/leaf

import ./grid { Edge, Side, Square, border, edge_count, is_stem, square_count }

// The number of bites that it takes to cut an edge. It's 0 where nothing joins two squares.
pub type Thickness = u8 where it <= 3
pub type Edges = [Thickness; edge_count]

// Returns the square on that side, if an uncut edge leads to it.
pub fn step(edges: Edges, square: Square, side: Side) -> Square? {
  shared = try border(square, side)
  if edges[shared.edge] > 0 { shared.neighbor } else { none }
}

// Some walk of at most this many steps along uncut edges leads from the stem to the square.
pub spec fn is_within(edges: Edges, square: Square, steps: Int) -> Bool {
  decreases steps

  if is_stem(square) { return true }
  if steps <= 0 { return false }
  any side: Side {
    step(edges, square, side) is some(next) and is_within(edges, next, steps - 1)
  }
}

pub spec data Walk { steps: Int }

pub spec fn is_connected(edges: Edges, square: Square) -> Bool {
  any walk: Walk { is_within(edges, square, walk.steps) }
}

pub type Leaf { pub readonly edges: Edges, held: [Bool; square_count] }
  // The stem holds a square exactly as long as something connects them.
  claim every square in 0..square_count { @held[square] == is_connected(@edges, square) }

// The leaf is made of whatever these edges connect to the stem.
pub fn Leaf.new(edges: Edges) -> Leaf { Leaf { edges, held: connected_squares(edges) } }

// The square is part of the stem, or a cell that still hangs from it.
pub fn Leaf.holds(self, square: Square) -> Bool { @held[square] }

// Thins an edge by one bite, and returns the cells that this sets free, in the grid's order.
pub fn Leaf.bite(edit self, edge: Edge) -> List<Square> {
  require @edges[edge] > 0
  claim every other in 0..edge_count {
    @edges[other] == (old @edges)[other] - if other == edge { 1 } else { 0 }
  }

  claim every square: Square {
    result.has(square) == (is_connected(old @edges, square) and not is_connected(@edges, square))
  }

  claim every square: Square {
    @holds(square) == ((old self).holds(square) and not result.has(square))
  }

  claim every at in 1..result.size { result[at - 1] < result[at] }

  spec before = @edges
  @edges[edge] -= 1
  still_held = connected_squares(@edges)
  proof cutting_connects_nothing(before, @edges)
  var freed = List<Square>()
  for square in 0..square_count {
    if @held[square] and not still_held[square] { freed.push(square) }
  }

  @held = still_held
  freed
}

// Floods the leaf from the stem.
fn connected_squares(edges: Edges) -> [Bool; square_count] {
  claim every square in 0..square_count { result[square] == is_connected(edges, square) }

  var found = [false; square_count], pending = List<Square>()
  for square in 0..square_count {
    invariant every each in 0..square_count { found[each] == (each < square and is_stem(each)) }

    if is_stem(square) {
      found[square] = true
      pending.push(square)
    }
  }

  while pending.pop() is some(square) {
    decreases pending.size + found.count(is_found => not is_found)
    invariant is_sound(edges, found)
    invariant every each in pending { found[each] }
    invariant every each: Square {
      if found[each] and not pending.has(each) { is_explored(edges, found, each) }
    }

    for at, side in Side.all {
      invariant every each: Square {
        if found[each] and not pending.has(each) and each != square {
          is_explored(edges, found, each)
        }
      }

      invariant every done in Side.all[..at] {
        if step(edges, square, done) is some(next) { found[next] }
      }

      if step(edges, square, side) is some(next) and not found[next] {
        proof step_stays_connected(edges, square, side)
        found[next] = true
        pending.push(next)
      }
    }
  }

  proof flood_is_complete(edges, found)
  found
}
