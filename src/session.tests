import ./ants
import ./game { rounds, strength, turns_to_carry_home, turns_to_climb_back }
import ./helpers { four_cells, played }

fn sitting_at(game: Game) -> Session { Session { story: Story(game), level: :easy } }

test "only a move that's allowed changes the game" {
  var sitting = Session(1, :easy)
  before = sitting.story.game
  line = each("", "help", "try p e3 up", "p l4", "z c3", "p e4 left", "p", "dance")
  expect not sitting.answer(line).is_empty()
  expect sitting.story.game == before and sitting.awaits_player()
}

test "a preview warns of a fall" {
  var sitting = sitting_at(played(helpers.five_cells, "pip d2, rest"))
  expect sitting.answer("try p c1 r") == [
    "If you do that:",
    "  Pip walks to c1 and cuts c1-d1.",
    "    Too heavy! A piece of 5 cells drops to the ground, with Pip on it.",
  ]
}

test "a hint can be typed back" {
  var sitting = sitting_at(played("{four_cells}, a2 down", "pip d2, rest"))
  expect sitting.answer("hint")[0] == "You could play `p c1 right`:"
  _ = sitting.answer("p c1 right")
  expect sitting.story.game.score(:red) == 4
}

test "the player isn't asked while both ants are away" {
  var sitting = sitting_at(
    played(four_cells, "pip d2, rest, pip b1, rest, quill d3, rest, quill c1 right, rest")
  )
  expect sitting.story.game.mover() == :red and not sitting.awaits_player()
  expect sitting.play_computer() == []
}

test "the verdict names the team that carried more" {
  dusk = ", rest".repeat(2 * rounds - 4)
  expect verdict(played(four_cells, "pip d2, rest, pip c1 right, rest{dusk}"))
    == "Dusk falls, and Red wins by 4 cells."
  expect verdict(played(four_cells, "rest, yara d2, rest, yara c1 right{dusk}"))
    == "Dusk falls, and Black wins by 4 cells."
  around = ["a4", "b4", "c4", "d4", "e4"].map(name => "{name} up, {name} down").join(",")
  expect verdict(played(around, "pip e4 right")) == "The stem is bare, and it's a draw."
}

test "the help gives the rules' own numbers" {
  expect help.contains(
    each(
      "round {rounds}",
      "{ants.steps_per_turn} steps",
      "lift {strength} cells",
      "{turns_to_carry_home} turns carrying",
      "{turns_to_climb_back} turns climbing",
    )
  )
}
