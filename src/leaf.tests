import random
import ./helpers { edge_at, square }

fn whole_grid(thickness: Thickness) -> Leaf { Leaf([thickness; edge_count]) }

test "a corner comes free with the last bite of its outline" {
  var leaf = whole_grid(1)
  expect leaf.bite(edge_at("a1", :right)) == []
  expect leaf.bite(edge_at("a2", :right)) == []
  expect leaf.bite(edge_at("a2", :down)) == [square("a1"), square("a2")]
  expect not leaf.holds(square("a1")) and leaf.holds(square("a3"))
}

test "a vein holds until it's bitten through" {
  var leaf = whole_grid(3)
  for side in [Side.up, :up, :up, :left, :left] { expect leaf.bite(edge_at("l7", side)) == [] }
  expect leaf.bite(edge_at("l7", :left)) == [square("l7")]
}

test "a hole in the middle comes free too" {
  var leaf = whole_grid(1)
  for side in [Side.up, :right, :down] { expect leaf.bite(edge_at("h4", side)) == [] }
  expect leaf.bite(edge_at("h4", :left)) == [square("h4")]
}

// A slow model, which works from coordinates and spreads from the stem until nothing changes.
fn hangs_from_stem(edges: Edges) -> Set<Int> {
  var held = Set.of([3, 10, 17, 24, 31]), known = 0
  while held.size > known {
    known = held.size
    for column in 0..12 {
      for row in 0..7 {
        here = column * 7 + row
        for (exists, there, edge) in [
          (column < 11, here + 7, 2 * here),
          (row < 6, here + 1, 2 * here + 1),
        ] {
          if exists and edges[edge] > 0 and (held.has(here) or held.has(there)) {
            held.extend([here, there])
          }
        }
      }
    }
  }

  held
}

test "biting every edge in any order frees what a slow model frees" (seed: u32) {
  var rng = random.new(seed), order = List.filled_by(edge_count, edge => edge)
  rng.shuffle(edit order)
  var leaf = whole_grid(1), before = hangs_from_stem(leaf.edges)
  for edge in order {
    freed = leaf.bite(edge)
    after = hangs_from_stem(leaf.edges)
    expect freed.map(cell => Int(cell)) == before.difference(after).keys().sorted()
    before = after
  }

  expect before.size == 5
}
