import random
import ./growth
import ./helpers { five_cells, four_cells, move, nine_cells, played, random_leaf, random_move }

// What's told of the last of these moves.
fn told(game: Game, moves: Str) -> List<Text> {
  var story = Story(game), lines = List<Text>()
  for text in moves.split(',') { lines = story.play(move(text)) }
  lines
}

test "walks, waits and rests" {
  expect told(played("", ""), "pip e2") == ["Pip walks to e2."]
  expect told(played("", ""), "pip e4") == ["Pip waits at e4."]
  expect told(played("", ""), "rest, rest") == ["Black rests."]
}

test "the midrib takes three bites" {
  game = Game(growth.grow(1))
  expect told(game, "pip f4 left")
    == ["Pip walks to f4 and gnaws the vein at f4-e4 (2 bites to go)."]
  expect told(game, "pip f4 left, yara e4 right, pip f4 left") == ["Pip, at f4, cuts f4-e4."]
}

test "each way that a piece can go" {
  expect told(played(four_cells, "pip d2, rest"), "pip c1 right")[1..]
    == ["  Pip hoists a sail of 4 cells, and sets off home."]
  expect told(played(four_cells, "pip d2, rest"), "pip d1 left")[1..]
    == ["  Nobody is on the piece, and it flutters to the ground: 4 cells lost."]
  expect told(played(five_cells, "pip d2, rest"), "pip c1 right")[1..]
    == ["  Too heavy! A piece of 5 cells drops to the ground, with Pip on it."]
}

test "every rider is named" {
  three_aboard = played(five_cells, "pip d2, rest, pip b1, yara d1, quill d3, yara c2")
  expect told(three_aboard, "quill c1 right")[1]
    == "  A piece of 5 cells is torn into sails: 2 for Quill, 2 for Pip and 1 for Yara."

  expect told(played(nine_cells, "pip d2, rest, pip b1, rest, quill d3, rest"), "quill c1 right")[1]
    == "  Too heavy! A piece of 9 cells drops to the ground, with Quill and Pip on it."
}

test "boarding a piece that the rival cut is a steal" {
  game = played(five_cells, "pip e1, yara d1, rest, yara b1")
  expect told(game, "pip c1 right")[1..] == [
    "  A piece of 5 cells is torn into sails: 3 for Pip and 2 for Yara.",
    "  A steal for Black! Red did most of the cutting.",
  ]
}

test "finishing the rival's outline is a steal, unless it took as many bites" {
  game = played("b1 left, b2 left, b2 down", "")
  expect told(game, "pip d2 left, rest, pip c3 up, yara d1, rest, yara c1 right").last()
    == "  A steal for Black! Red did most of the cutting."
  expect told(game, "pip d2 left, yara c3 up, pip e2, yara d1, rest, yara c1 right").size == 2
}

// In each of these, b1 and b2 are cut away first, and then Yara carries off c1 and c2 from beside
// them.
test "the rival's cuts for an older piece don't make a steal" {
  older = "pip d2, rest, pip c1 left, rest, pip c2 left, rest, pip e1"
  expect told(played(four_cells, ""), "{older}, yara d1, rest, yara c1 right")[1..]
    == ["  Yara hoists a sail of 2 cells, and sets off home."]
}

test "the thief's own cuts for an older piece don't excuse a steal" {
  older = "pip d2 left, yara c2 left, pip c3 up, yara c1 left"
  expect told(played("b1 left, b2 left, b2 down", ""), "{older}, rest, yara c1 right")[1..] == [
    "  Yara hoists a sail of 2 cells, and sets off home.",
    "  A steal for Black! Red did most of the cutting.",
  ]
}

test "in random games, a steal is called and recorded just when the rival did more to part the piece" (
  seed: u32,
) {
  var rng = random.new(seed), story = Story(Game(random_leaf(seed, true)))
  var bites = List<(Team, grid.Square, grid.Square)>(), steals = List<(Team, Turn)>()
  while not story.game.is_over() {
    before = story.game
    chosen = random_move(before, edit rng)
    lines = story.play(chosen)
    if chosen is :act(action) and action.bitten() is some(shared) {
      bites.push((before.mover(), action.to, shared.neighbor))
      bites.push((before.mover(), shared.neighbor, action.to))
    }

    parting = bites.filter(((_, inside, outside)) => {
      before.leaf.holds(inside)
        and not story.game.leaf.holds(inside)
        and story.game.leaf.holds(outside)
    })

    for team in Team.all {
      is_steal = story.game.score(team) > before.score(team)
        and 2 * parting.count(bite => bite.0 == team) < parting.size
      expect lines.any(line => line.contains("A steal for {team.title}!")) == is_steal
      if is_steal { steals.push((team, before.turn)) }
    }
  }

  expect story.steals == steals
}

test "an ant's return is announced" {
  game = played(four_cells, "pip d2, rest, pip c1 right, rest, rest, rest, rest")
  expect told(game, "rest") == ["Black rests.", "Pip is back on the stem, at e4."]
}

test "a return at dusk isn't announced" {
  game =
    played(four_cells, "rest,".repeat(52) + "pip d2, rest, pip c1 right, rest, rest, rest, rest")
  expect game.place(:pip) == :homeward(60) and told(game, "rest") == ["Black rests."]
}
