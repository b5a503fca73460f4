import ./ants { Team }
import ./game { Turn, drops_own_ant, strength }
import ./growth
import ./helpers {
  around_stem, four_cells, move, nine_cells, played, random_position, random_positions,
}
import ./outlook
import ./plans

fn reply(game: Game, level: Level) -> Game { game.after(choose(game, level)) }

test "it steals a piece that Red has left one bite from free" {
  game = played(four_cells, "rest, yara d2, pip g4")
  expect reply(game, each(Level.all)).score(:black) == 4
}

test "it boards a piece that Red is about to carry off, and takes a share" {
  game = played("{four_cells}, a2 down", "pip e1, yara d2, pip b1")
  expect reply(game, each(Level.normal, :hard)).score(:black) == 2
}

test "it bites an overloaded team down" {
  game = played(nine_cells, "pip d2, yara e4, pip b1, yara e2, quill d3, rest, quill c1")
  next = reply(game, each(Level.normal, :hard))
  expect next.place(:pip) is :fallen(_) and next.place(:quill) is :fallen(_)
}

test "it won't drop its own ant, even to win on the spot" {
  game = played(
    "{around_stem}, f3 up, f3 left, f3 right",
    "pip h4, yara e4, rest, yara f3 down, rest, zed e4, rest, zed g4, rest, zed f4, rest",
  )

  winning = game.after(move("zed f4 left"))
  expect winning.is_over() and winning.score(:black) > winning.score(:red)
  expect winning.place(:zed) is :fallen(_)
  expect reply(game, each(Level.all)).place(:zed) is not :fallen(_)
}

test "in any position, no piece drops with its own ant aboard" (
  seed: u32,
  turns: Turn,
  level: Level,
) {
  set_time_limit(120s)  // The hard level is slow in a test build.
  var game = random_position(seed, turns)
  if game.is_over() { return }
  mover = game.mover()
  freed = game.play(choose(game, level))
  expect not (freed is some(piece)
    and not piece.is_carried()
    and piece.riders.any(ant => ant.team == mover))
}

test "the easy level gathers a good part of a leaf against a rival who rests" {
  var game = Game(growth.grow(each(0..3)))
  while not game.is_over() {
    _ = game.play(if game.mover() == :red { :rest } else { choose(game, :easy) })
  }

  expect game.score(:black) >= 18
}

// Red stands still for this many rounds. Returns how many of them Black played without biting.
fn idle_turns(start: Game, level: Level, rounds: Int) -> Int {
  var game = start, idle = 0
  while game.turn < start.turn + 2 * rounds {
    chosen = if game.mover() == :red { Move.rest } else { choose(game, level) }
    has_bitten = chosen is :act(action) and action.bite is not none
    if game.mover() == :black and game.has_ant_on_leaf(:black) and not has_bitten { idle += 1 }
    _ = game.play(chosen)
  }

  idle
}

test "it doesn't wait outside a piece whose only doorway a rival holds" {
  game = played(four_cells, "pip d2, yara e2, pip d1")
  expect idle_turns(game, :easy, 10) <= 2
}

test "it doesn't wait for one of its ants to step onto the other's square" {
  expect idle_turns(Game(growth.grow(99)), :easy, 28) <= 4
}

test "it doesn't wait all day for a rival to move away" {
  set_time_limit(120s)  // The computer is slow in a test build.
  expect idle_turns(Game(growth.grow(464)), :normal, 12) <= 2
}

// Standoffs are commonest on a ragged leaf.
test "it never passes up progress just to wait" (seed: u32) {
  set_time_limit(120s)  // The computer is slow in a test build.
  for game in random_positions(seed, true) {
    if game.is_over() { continue }
    chosen = choose(game, :normal)
    if chosen is :act(action) and action.bite is not none { continue }
    if prospects(game, [chosen]) > prospects(game, [:rest]) { continue }
    safe = game.moves().filter(move => {
      next = game.after(move)
      not drops_own_ant(game, next) and not can_be_lost(next, game.mover())
    })

    expect prospects(game, safe + [:rest]) == prospects(game, [:rest])
  }
}

test "it would rather wait than let the rival end the game and win" {
  around = ["a4", "b4", "c4", "d4", "e4"].map(name => "{name} down").join(",")
  three_cells = "a4 up, b4 up, d4 up, e4 right, c3 left, c3 up, d3 up, e3 up, e3 right"
  game = played("{around}, {three_cells}", "quill d3, zed c3 right, pip c4, yara a4, rest")
  expect can_be_lost(game.after(move("zed c3 down")), :black)
  expect not can_be_lost(reply(game, :normal), :black)
}

// The team has lost, or could lose by the next move.
fn can_be_lost(game: Game, team: Team) -> Bool {
  positions = [game] + game.moves().map(move => game.after(move))
  positions.any(next => next.is_over() and next.score(team) < next.score(team.rival()))
}

// How well the mover seems to stand after the best of these moves, without looking ahead.
fn prospects(game: Game, moves: [Move]) -> F64 {
  pieces = plans.find(game.leaf, 2 * strength)
  worths = moves.map(
    move => outlook.worth(game.after(move), game.mover(), pieces, search.Skill.normal.wariness)
  )
  worths.max_by(worth => worth) else panic("no moves")
}
