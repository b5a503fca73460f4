// Lets tests name squares and edges as a player would.
import random
import ./ants { Ant }
import ./game { Action, Game, Move, Turn }
import ./grid { Edge, Side, Square, border, edge_count, square_named }
import ./growth
import ./leaf { Edges, Leaf }

pub fn square(name: Str) -> Square { square_named(name) else panic("no such square") }

pub fn edge_at(name: Str, side: Side) -> Edge {
  border(square(name), side)?.edge else panic("no such edge")
}

// A leaf that fills the grid and has no veins, with cuts such as "a1 right, a1 down".
pub fn leaf_cut_at(cuts: Str) -> Leaf {
  var edges: Edges = [1; edge_count]
  for cut in cuts.split(',') {
    if cut.is_blank() { continue }
    [name, side] = cut.words().list() else panic("expected a square and a side")
    edges[edge_at(name, Side.from_name(side) else panic("no such side"))] = 0
  }

  Leaf(edges)
}

// Reads a move such as "pip d2 up", "p d2" or "rest".
pub fn move(text: Str) -> Move {
  words = text.words().list()
  if words == ["rest"] { return :rest }
  ant = Ant.all.first_where(named => named.name.starts_with(words[0])) else panic("no such ant")
  bite: Side? = if words.size > 2 {
    Side.from_name(words[2]) else panic("no such side")
  } else {
    none
  }

  :act(Action { ant, to: square(words[1]), bite })
}

// Plays moves such as "pip e1, rest" on a leaf from `leaf_cut_at`. Pip starts on e4, Yara on d4,
// Zed on c4 and Quill on b4.
pub fn played(cuts: Str, moves: Str) -> Game {
  var game = Game(leaf_cut_at(cuts))
  for text in moves.split(',') {
    if not text.is_blank() { _ = game.play(move(text)) }
  }

  game
}

// Most random moves are bites, so pieces of every kind come free.
pub fn random_move(game: Game, edit rng: random.Rng) -> Move {
  rng.choice(game.moves()) else panic("the game is over")
}

// A grown leaf, on which pieces come free far more often if it's ragged.
pub fn random_leaf(seed: u32, is_ragged: Bool) -> Leaf {
  var rng = random.new(seed), edges = growth.grow(seed).edges
  for edit thickness in edges {
    if is_ragged and thickness == 1 and rng.chance(0.45) { thickness = 0 }
  }

  Leaf(edges)
}

// A grown leaf after that many random moves, or fewer if they end the game.
pub fn random_position(seed: u32, turns: Turn) -> Game {
  var rng = random.new(seed), game = Game(growth.grow(seed))
  while game.turn < turns and not game.is_over() { _ = game.play(random_move(game, edit rng)) }
  game
}

// Every position of one game of random moves.
pub fn random_positions(seed: u32, is_ragged: Bool) -> List<Game> {
  var rng = random.new(seed), game = Game(random_leaf(seed, is_ragged))
  var positions: List<Game> = [game]
  while not game.is_over() {
    _ = game.play(random_move(game, edit rng))
    positions.push(game)
  }

  positions
}

// These cuts leave the four cells from b1 to c2 hanging by the right side of c1.
pub const four_cells = "b1 left, b2 left, b2 down, c2 down, c2 right"

// And these leave a1 on that piece too, which is a cell too many for one ant.
pub const five_cells = "a1 down, b2 left, b2 down, c2 down, c2 right"

// These leave the nine cells from a1 to c3 hanging there, which is a cell too many for two ants.
pub const nine_cells = "a3 down, b3 down, c3 down, c3 right, c2 right"

// These run along both sides of the stem, and leave the whole leaf hanging by the right side of e4.
pub const around_stem =
  "a4 up, a4 down, b4 up, b4 down, c4 up, c4 down, d4 up, d4 down, e4 up, e4 down"
