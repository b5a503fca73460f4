import ./growth
import ./helpers { edge_at, leaf_cut_at, four_cells, square }

test "a half-cut piece is found, with the edge that still holds it" {
  cells = ["b1", "b2", "c1", "c2"].map(square)
  door = Door { edge: edge_at("c1", :right), cell: square("c1") }
  expect find(leaf_cut_at(four_cells), 4).has(Plan { cells, outline: [door] })
}

test "biting through a plan's outline frees it, in the bites that it says" (seed: u32) {
  grown = growth.grow(seed)
  plans = find(grown, 8)
  expect plans.any(plan => plan.cells.size == 4) and plans.all(plan => plan.cells.size <= 8)
  for plan in plans {
    var bitten = copy grown, bites = 0
    for door in plan.outline {
      while bitten.edges[door.edge] > 0 {
        _ = bitten.bite(door.edge)
        bites += 1
      }
    }

    expect plan.bites_left(grown) == bites
    expect plan.cells.all(cell => not bitten.holds(cell)) and plan.bites_left(bitten) is none
  }
}
