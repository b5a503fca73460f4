import random
import ./growth
import ./helpers {
  around_stem, five_cells, four_cells, move, played, random_move, random_position, square,
}

fn Game.tally(self) -> (Int, Int, Int) { (@score(:red), @score(:black), @dropped_count()) }

test "an ant carries four cells home, and is back after missing two turns" {
  var game = played(four_cells, "pip d2, rest, pip c1 right")
  expect game.tally() == (4, 0, 0)
  for _ in 0..5 {
    expect game.place(:pip) == :homeward(8)
    _ = game.play(:rest)
  }

  expect game.mover() == :red and game.place(:pip) == :on(square("e4"))
}

test "five cells drop with her, and she misses six turns" {
  var game = played(five_cells, "pip d2, rest, pip c1 right")
  expect game.tally() == (0, 0, 5)
  for _ in 0..13 {
    expect game.place(:pip) == :fallen(16)
    _ = game.play(:rest)
  }

  expect game.place(:pip) == :on(square("e4"))
}

test "a piece with no rider drops, and the biter stays" {
  game = played(four_cells, "pip d2, rest, pip d1 left")
  expect game.tally() == (0, 0, 4) and game.place(:pip) == :on(square("d1"))
}

test "a piece goes to its rider, whoever bites it free" {
  game = played(four_cells, "pip d2, rest, pip c1, yara d1 left")
  expect game.tally() == (4, 0, 0) and game.place(:pip) == :homeward(8)
}

test "rivals lift together, and the biter gets the odd cell" {
  expect played(five_cells, "pip d2, rest, pip b1, yara d1, rest, yara c1 right").tally()
    == (2, 3, 0)
  expect played(five_cells, "pip e1, yara d1, rest, yara b1, pip c1 right").tally() == (3, 2, 0)
}

// The grid's last `size` squares hang by one edge, with these riders on them. Returns the game once
// the biter has cut that edge, from whichever side she's on.
fn after_freeing(size: Int, riders: [Ant], biter: Ant) -> Game {
  first = square_count - size
  var edges: leaf.Edges = [1; grid.edge_count]
  for cell in first..square_count {
    for side in Side.all {
      if border(cell, side) is some(shared)
          and shared.neighbor < first
          and (cell, side) != (first, :left) {
        edges[shared.edge] = 0
      }
    }
  }

  start = Game(Leaf(edges))
  var places = start.places
  for at, rider in riders.filter(ant => ant != biter) {
    places[Int(rider)] = :on(square_count - 1 - at)
  }

  (to, bite) = if riders.has(biter) { (first, Side.left) } else { (first - grid.rows, Side.right) }
  places[Int(biter)] = :on(to)
  turn = if biter.team == :red { 0 } else { 1 }
  Game { ..start, places, turn }.after(:act(Action { ant: biter, to, bite }))
}

test "every size of piece is shared or dropped by the rules, whoever rides and whoever bites" {
  biter = each(Ant.all)
  aboard = each(0..16)
  riders = Ant.all
    .filter(ant => (aboard >> Int(ant)) % 2 == 1)
    .sorted_by(ant => (ant != biter, ant.team != biter.team))
  for size in max(riders.size, 1)..=17 {
    game = after_freeing(size, riders, biter)
    loads = riders.map(ant => game.sail(ant, game.turn - 1).size)
    if size > 4 * riders.size {
      expect game.tally() == (0, 0, size) and riders.all(ant => game.place(ant) is :fallen(_))
      continue
    }

    odd_cells = size % riders.size
    lucky = if riders.size == 4 and odd_cells == 2 {
      [0, 2]
    } else {
      List.filled_by(odd_cells, at => at)
    }

    expect loads == List.filled_by(riders.size, at => size / riders.size + Int(lucky.has(at)))
    expect game.dropped_count() == 0 and riders.all(ant => game.place(ant) is :homeward(_))
  }
}

test "two ants carry eight cells, but not nine" {
  moves = "pip g3, rest, pip h1, rest, quill e4, rest, quill g3, rest, quill g1 left"
  outline = "g2 left, h2 down, i2 down, j2 down, j2 right"
  expect played("{outline}, j1 right", "{moves}, rest, quill g2 down").tally() == (8, 0, 0)
  expect played("{outline}, k1 down, k1 right", "{moves}, rest, quill g2 down").tally() == (0, 0, 9)
}

test "each wrong move is refused for its own reason" {
  game = played("e3 up, e3 left, e3 right, e3 down", "")
  expect game.refusal(move("zed c3")) == :not_your_ant
  expect game.refusal(move("pip e3")) == :no_leaf
  expect game.refusal(move("pip d4")) == :occupied
  expect game.refusal(move("pip i4")) == :out_of_reach
  expect game.refusal(move("pip e4 up")) == :nothing_to_bite
  expect game.refusal(move("pip e7 down")) == :nothing_to_bite
  expect game.refusal(move("pip e4 left")) == :stem_too_tough
  expect played(four_cells, "pip d2, rest, pip c1 right, rest").refusal(move("pip e4")) == :away
}

test "the game ends at dusk" {
  expect not played("", "rest,".repeat(2 * rounds - 1)).is_over()
  expect played("", "rest,".repeat(2 * rounds)).refusal(:rest) == :game_over
}

test "the game ends when the stem is bare" {
  game = played(around_stem, "pip e4 right")
  expect game.is_over() and game.tally() == (0, 0, 79)
}

test "the listed moves are just those that aren't refused" (seed: u32, turns: Turn) {
  game = random_position(seed, turns)
  listed = game.moves()
  expect listed.has(:rest) == (game.refusal(:rest) is none)
  for ant in Ant.all {
    for to in 0..square_count {
      bites: List<Side?> = [none, :up, :right, :down, :left]
      for bite in bites {
        candidate = Move.act(Action { ant, to, bite })
        expect listed.has(candidate) == (game.refusal(candidate) is none)
      }
    }
  }
}

test "random games account for every cell, and share each piece evenly" (seed: u32) {
  var rng = random.new(seed), game = Game(growth.grow(seed))
  cells = game.attached_count()
  while not game.is_over() {
    turn = game.turn
    freed = game.play(random_move(game, edit rng))
    (red, black, dropped) = game.tally()
    expect game.attached_count() + red + black + dropped == cells
    if freed is some(piece) and piece.is_carried() {
      loads = piece.riders.map(ant => game.sail(ant, turn).size)
      even = piece.cells.size / piece.riders.size
      expect loads.sum() == piece.cells.size
      expect loads.all(load => 1 <= load <= 4 and even <= load <= even + 1)
    }
  }
}
