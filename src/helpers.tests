// Lets tests name squares and edges as a player would.
import ./grid { Edge, Side, Square, border, edge_count, square_named }
import ./leaf { Edges, Leaf }

pub fn square(name: Str) -> Square { square_named(name) else panic("no such square") }

pub fn edge_at(name: Str, side: Side) -> Edge {
  border(square(name), side)?.edge else panic("no such edge")
}

// A leaf that fills the grid and has no veins, with cuts such as "a1 right, a1 down".
pub fn leaf_cut_at(cuts: Str) -> Leaf {
  var edges: Edges = [1; edge_count]
  for cut in cuts.split(',') {
    if cut.is_blank() { continue }
    [name, side] = cut.words().list() else panic("expected a square and a side")
    edges[edge_at(name, Side.from_name(side) else panic("no such side"))] = 0
  }

  Leaf(edges)
}
