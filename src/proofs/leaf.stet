// Why the flood finds just the squares that are connected to the stem.
part of leaf

// The whole stem has been found, and nothing that isn't connected to it.
spec fn is_sound(edges: Edges, found: [Bool; square_count]) -> Bool {
  every square: Square {
    (if is_stem(square) { found[square] }) and (if found[square] { is_connected(edges, square) })
  }
}

spec fn is_explored(edges: Edges, found: [Bool; square_count], square: Square) -> Bool {
  every side: Side {
    if step(edges, square, side) is some(next) { found[next] }
  }
}

proof fn walk_connects(edges: Edges, square: Square, walk: Walk) {
  require is_within(edges, square, walk.steps)
  claim is_connected(edges, square)
}

spec fn opposite_of(side: Side) -> Side {
  match side {
    :up => :down
    :down => :up
    :left => :right
    :right => :left
  }
}

proof fn step_goes_both_ways(edges: Edges, square: Square, side: Side) {
  claim if step(edges, square, side) is some(next) {
    step(edges, next, opposite_of(side)) == square
  }
}

pub proof fn step_stays_connected(edges: Edges, square: Square, side: Side) {
  require is_connected(edges, square)
  claim if step(edges, square, side) is some(next) { is_connected(edges, next) }

  if step(edges, square, side) is some(next) {
    step_goes_both_ways(edges, square, side)
    prove every walk: Walk {
      if is_within(edges, square, walk.steps) { is_connected(edges, next) }
    } by {
      if walk.steps < 0 { prove is_within(edges, square, 0) }
      walk_connects(edges, next, Walk { steps: max(walk.steps, 0) + 1 })
    }
  }
}

proof fn flood_covers_walk(edges: Edges, found: [Bool; square_count], square: Square, steps: Int) {
  require is_sound(edges, found)
  require every each: Square {
    if found[each] { is_explored(edges, found, each) }
  }

  claim if is_within(edges, square, steps) { found[square] }
  decreases steps

  if steps > 0 {
    prove every side: Side {
      if step(edges, square, side) is some(next) and is_within(edges, next, steps - 1) {
        found[square]
      }
    } by {
      if step(edges, square, side) is some(next) {
        flood_covers_walk(edges, found, next, steps - 1)
      }
    }
  }
}

proof fn flood_is_complete(edges: Edges, found: [Bool; square_count]) {
  require is_sound(edges, found)
  require every each: Square {
    if found[each] { is_explored(edges, found, each) }
  }

  claim every square: Square {
    if is_connected(edges, square) { found[square] }
  }

  prove every square: Square {
    every walk: Walk {
      if is_within(edges, square, walk.steps) { found[square] }
    }
  } by {
    flood_covers_walk(edges, found, square, walk.steps)
  }
}

proof fn cutting_adds_no_walk(before: Edges, after: Edges, square: Square, steps: Int) {
  require every edge in 0..edge_count { after[edge] <= before[edge] }
  claim if is_within(after, square, steps) { is_within(before, square, steps) }
  decreases steps

  if steps > 0 {
    prove every side: Side {
      if step(after, square, side) is some(next) and is_within(after, next, steps - 1) {
        is_within(before, square, steps)
      }
    } by {
      if step(after, square, side) is some(next) {
        cutting_adds_no_walk(before, after, next, steps - 1)
      }
    }
  }
}

proof fn cutting_connects_nothing(before: Edges, after: Edges) {
  require every edge in 0..edge_count { after[edge] <= before[edge] }
  claim every square: Square {
    if is_connected(after, square) { is_connected(before, square) }
  }

  prove every square: Square {
    every walk: Walk {
      if is_within(after, square, walk.steps) { is_connected(before, square) }
    }
  } by {
    cutting_adds_no_walk(before, after, square, walk.steps)
  }
}
