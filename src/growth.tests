import ./grid { is_stem }

test "a seed always grows the same leaf" (seed: Int) { expect grow(seed).edges == grow(seed).edges }

test "different seeds grow different leaves" {
  expect Set.of(List.filled_by(100, seed => copy grow(seed).edges[..])).size == 100
}

test "every leaf is one piece of a fair size, with veins" (seed: Int) {
  grown = grow(seed)
  var cells = 0
  for square in 0..square_count {
    if grown.holds(square) and not is_stem(square) { cells += 1 }
    for side in Side.all {
      if leaf.step(grown.edges, square, side) is some(next) { expect grown.holds(next) }
    }
  }

  expect 35 <= cells <= 70
  expect grown.edges.count(thickness => thickness == vein_thickness) >= 9
  expect grown.edges.count(thickness => thickness == midrib_thickness) == midrib_taper
}
