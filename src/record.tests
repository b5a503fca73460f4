import random
import ./helpers { random_move }

test "a record has both sides' turns as hints spell them, and none that was taken back" {
  var sitting = Session(1, :easy)
  _ = sitting.answer("Pip e3 u") + sitting.play_computer()
  _ = sitting.answer("rest") + sitting.play_computer() + sitting.answer("undo")
  _ = sitting.answer("p r")
  expect write(sitting) == "Cut Your Own Sail\nleaf 1\nlevel easy\np e3 up\ny c2 down\np e3 right\n"
}

test "a random game reads back as itself, after any moves and undos" (seed: Int, level: Level) {
  var rng = random.new(seed), sitting = Session(seed, level)
  for _ in 0..rng.below(120) {
    if sitting.is_over() { break }
    if sitting.awaits_player() and rng.chance(0.2) {
      _ = sitting.answer("undo")
    } else {
      _ = sitting.play(random_move(sitting.story.game, edit rng))
    }
  }

  expect read(write(sitting)) == sitting
}

test "the farthest seeds read back" {
  sitting = Session(each(Int.min_value(), Int.max_value()), :hard)
  expect read(write(sitting)) == sitting
}

const heading = "Cut Your Own Sail\nleaf 1\nlevel easy\n"

test "an edited record may have blank lines, Windows line ends and any spelling of a move" {
  edited =
    "\u{feff}\r\nCut Your Own Sail \r\n\r\n leaf\t1\r\nlevel easy\n \nPip E3 u\nYARA c2 d\r\np r"
  expect write(read(edited)) == "{heading}p e3 up\ny c2 down\np e3 right\n"
}

test "a move may be indented, and name its ant in full" {
  expect write(read("{heading}pip e3 up\n yara c2 down\n quill b5 up\n zed b3 up\n rest"))
    == "{heading}p e3 up\ny c2 down\nq b5 up\nz b3 up\nrest\n"
}

test "the first bad line is named, counting blank ones" {
  (text, message): (Text, Text) = each(
    ("", "line 1: Expected `Cut Your Own Sail`."),
    ("\neggs\nmilk\n", "line 2: Expected `Cut Your Own Sail`."),
    ("{title}\nlevel easy\nleaf 1\n", "line 2: Expected the leaf's number, as in `leaf 1`."),
    ("{title}\nleaf 9223372036854775808\n", "line 2: Expected the leaf's number, as in `leaf 1`."),
    (
      "{title}\nleaf 1\n",
      "line 3: Expected `level hasty`, `level easy`, `level normal` or `level hard`.",
    ),
    (
      "{title}\nleaf 1\n\nlevel x",
      "line 4: Expected `level hasty`, `level easy`, `level normal` or `level hard`.",
    ),
    ("{heading}\nq k4\ndance\n", "line 5: {story.explain(:out_of_reach)}"),
    ("{heading}y c2 down\n", "line 4: It's the other side's turn."),
    ("{heading}rest\np up\n", "line 5: It's the other side's turn."),
    (heading + "rest\n".repeat(61), "line 64: The game is over."),
  )
  expect refusal_of(text) == message
}

fn refusal_of(text: Str) -> Text? {
  _ = read(text) catch bad { return bad.message() }
  none
}

test "a command that isn't a move has no place in a record" {
  line =
    each("undo", "look", "hint", "help", "quit", "try p e3 up", "save a", "p", "p m1", "leaf 2")
  expect read("{heading}{line}\n") fails BadLine { number: 4, flaw: :not_a_move }
}
