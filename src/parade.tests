import random
import ./helpers { five_cells, move, played, random_leaf, random_move }

test "a shared piece goes home as two sails" {
  var story = Story(played(five_cells, "pip e1, yara d1, rest, yara b1"))
  _ = story.play(move("pip c1 right"))
  expect draw(story).join("\n") == """
    Where the leaf went (~ dropped, ░ still attached):

      (P)(P)[Y]░░░░░░░░░░░░░░░░░░░░░░░░░░░
      ░░░(P)[Y]░░░░░░░░░░░░░░░░░░░░░░░░░░░
      ░░░░░░░░░░░░░░░░░░░░░░░░░░░░░░░░░░░░
      ███████████████░░░░░░░░░░░░░░░░░░░░░
      ░░░░░░░░░░░░░░░░░░░░░░░░░░░░░░░░░░░░
      ░░░░░░░░░░░░░░░░░░░░░░░░░░░░░░░░░░░░
      ░░░░░░░░░░░░░░░░░░░░░░░░░░░░░░░░░░░░

    Red marches home with 3 cells:

      ▓▓▓▓
        ▓▓
        |
        @(P)O
         /|\\
        Pip 3

    Black marches home with 2 cells:

      ▓▓
      ▓▓
      |
      @[Y]O
       /|\\
      stole 2
    """
}

test "dropped cells are marked on the map" {
  expect draw(Story(played(five_cells, "pip d2, rest, pip c1 right")))[2..5] == [
    "   ~  ~  ~ ░░░░░░░░░░░░░░░░░░░░░░░░░░░",
    "  ░░░ ~  ~ ░░░░░░░░░░░░░░░░░░░░░░░░░░░",
    "  ░░░░░░░░░░░░░░░░░░░░░░░░░░░░░░░░░░░░",
  ]
}

test "a team with no sail walks home with nothing" {
  expect draw(Story(played("", ""))).last() == "Black walks home with nothing."
}

fn random_story(seed: u32, is_ragged: Bool) -> Story {
  var rng = random.new(seed), story = Story(Game(random_leaf(seed, is_ragged)))
  while not story.game.is_over() { _ = story.play(random_move(story.game, edit rng)) }
  story
}

test "the parade shows each carried cell once, and fits a terminal" (seed: u32) {
  story = random_story(seed, false)
  lines = draw(story)
  expect lines.sum(line => line.count("▓"))
    == 2 * (story.game.score(:red) + story.game.score(:black))
  expect lines.all(line => line.char_count() < 80)
}

test "the closing map gives the fate of every cell" (seed: u32, is_ragged: Bool) {
  story = random_story(seed, is_ragged)
  lines = draw(story)
  for square, fate in story.game.fates {
    glyphs = lines[2 + square % 7].pad_end(38).char_list()[2 + 3 * (square / 7)..][..3]
    expect glyphs.map(glyph => "{glyph}").join("") == match fate {
      some(:attached) => "░░░"
      some(:dropped) => " ~ "
      some(:carried(ant, _)) => ["(P)", "(Q)", "[Y]", "[Z]"][Int(ant)]
      none => if is_stem(square) { "███" } else { "   " }
    }
  }
}

test "each trip home is in the parade, by team and then in the order that they set off" (
  seed: u32,
) {
  story = random_story(seed, true)
  var tokens = List<Text>(), captions = List<Text>()
  for team in Team.all {
    for turn in 0..60 {
      for ant in Ant.all.filter(ant => ant.team == team) {
        cells = story.game.fates.count(fate => fate == :carried(ant, turn))
        if cells == 0 { continue }
        tokens.push("@{picture.token(ant)}O")
        captions.push("{if story.steals.has((team, turn)) { "stole" } else { ant.title }} {cells}")
      }
    }
  }

  // A caption is two lines below its ant.
  lines = draw(story)
  var seen_tokens = List<Text>(), seen_captions = List<Text>()
  for at, line in lines {
    if not line.contains("@") { continue }
    for word in line.words() { seen_tokens.push(word) }
    for pair in lines[at + 2].words().list().chunks(2) { seen_captions.push(pair.join(" ")) }
  }

  expect seen_tokens == tokens and seen_captions == captions
}
