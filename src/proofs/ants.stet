// Why an ant's walk finds just the squares that she can reach, and they're all on the leaf.
part of ants

spec fn is_explored(
  edges: Edges,
  places: Places,
  ant: Ant,
  reached: [Square],
  from: Square,
) -> Bool {
  every side: Side {
    if step(edges, from, side) is some(next) { reached.has(next) or is_barred(places, ant, next) }
  }
}

pub proof fn walk_stays_on_leaf(leaf: Leaf, places: Places, ant: Ant, square: Square, steps: Int) {
  require if places[Int(ant)] is :on(start) { leaf.holds(start) }
  claim if can_reach(leaf.edges, places, ant, square, steps) { leaf.holds(square) }
  decreases steps

  if steps > 0 {
    walk_stays_on_leaf(leaf, places, ant, square, steps - 1)
    prove every from: Square {
      every side: Side {
        if can_reach(leaf.edges, places, ant, from, steps - 1)
            and step(leaf.edges, from, side) == square {
          leaf.holds(square)
        }
      }
    } by {
      walk_stays_on_leaf(leaf, places, ant, from, steps - 1)
      step_stays_connected(leaf.edges, from, side)
    }
  }
}
