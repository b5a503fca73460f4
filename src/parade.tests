import random
import ./growth
import ./helpers { five_cells, move, played, random_move }

test "a shared piece goes home as two sails" {
  var story = Story(played(five_cells, "pip e1, yara d1, rest, yara b1"))
  _ = story.play(move("pip c1 right"))
  expect draw(story).join("\n") == """
    Where the leaf went (~ dropped, ░ still attached):

      (P)(P)[Y]░░░░░░░░░░░░░░░░░░░░░░░░░░░
      ░░░(P)[Y]░░░░░░░░░░░░░░░░░░░░░░░░░░░
      ░░░░░░░░░░░░░░░░░░░░░░░░░░░░░░░░░░░░
      ███████████████░░░░░░░░░░░░░░░░░░░░░
      ░░░░░░░░░░░░░░░░░░░░░░░░░░░░░░░░░░░░
      ░░░░░░░░░░░░░░░░░░░░░░░░░░░░░░░░░░░░
      ░░░░░░░░░░░░░░░░░░░░░░░░░░░░░░░░░░░░

    Red marches home with 3 cells:

      ▓▓▓▓
        ▓▓
        |
        @(P)O
         /|\\
        Pip 3

    Black marches home with 2 cells:

      ▓▓
      ▓▓
      |
      @[Y]O
       /|\\
      stole 2
    """
}

test "a team with no sail walks home with nothing" {
  expect draw(Story(played("", ""))).last() == "Black walks home with nothing."
}

test "the parade shows each carried cell once, and fits a terminal" (seed: u32) {
  var rng = random.new(seed), story = Story(Game(growth.grow(seed)))
  while not story.game.is_over() { _ = story.play(random_move(story.game, edit rng)) }
  lines = draw(story)
  expect lines.sum(line => line.count("▓"))
    == 2 * (story.game.score(:red) + story.game.score(:black))
  expect lines.all(line => line.char_count() < 80)
}
