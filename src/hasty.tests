import ./computer { choose }
import ./helpers { five_cells, four_cells, move, played, random_positions }

test "hasty frees the most cells, even for a rival or for nobody" {
  moves = each("rest, yara e3, rest, yara f2, rest", "pip d2, yara e3, pip b1, yara f2, rest")
  game = played("{four_cells}, f1 left, f1 right", moves)
  expect game.after(move("yara f1 down")).score(:black) == 1
  expect choose(game, :hasty) == move("yara d1 left")
}

test "hasty bites from outside a piece that would drop her, and leaves one that a teammate is on" {
  outside = played(five_cells, "rest, yara d2, rest")
  expect choose(outside, :hasty) == move("yara d1 left")

  aboard = played(five_cells, "rest, yara d2, rest, yara b1, rest, zed d3, rest, zed e1, rest")
  expect aboard.after(move("zed d1 left")).place(:yara) is :fallen(_)
  expect choose(aboard, :hasty) == choose(aboard, :easy)
}

// The hasty level's rule, tried on every ant, square and side in its order of preference.
fn hasty_model(game: Game) -> Move {
  team = game.mover()
  var best: Move? = none, most = (0, 0)
  for ant in if team == :red { ["pip", "quill"] } else { ["yara", "zed"] } {
    for column in "abcdefghijkl".chars {
      for row in 1..=7 {
        for side in ["up", "right", "down", "left"] {
          tried = move("{ant} {column}{row} {side}")
          var next = copy game
          piece = (next.play(tried) catch _ { none }) else continue
          if not piece.is_carried() and piece.riders.any(rider => rider.team == team) { continue }
          gain = (piece.cells.size, next.score(team) - game.score(team))
          if gain > most { (best, most) = (some(tried), gain) }
        }
      }
    }
  }

  best else choose(game, :easy)
}

test "hasty plays by its rule in any position" (seed: u32, is_ragged: Bool) {
  set_time_limit(120s)  // The computer is slow in a test build.
  for game in random_positions(seed, is_ragged) {
    if not game.is_over() { expect choose(game, :hasty) == hasty_model(game) }
  }
}
