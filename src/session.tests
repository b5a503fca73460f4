import random
import ./ants
import ./game { rounds, strength, turns_to_carry_home, turns_to_climb_back }
import ./grid
import ./helpers { around_stem, four_cells, played, random_leaf, random_move }
import ./leaf { Leaf }

fn sitting_at(game: Game) -> Session { Session { seed: 0, story: Story(game), level: :easy } }

test "only a move that's allowed changes the game" {
  var sitting = Session(1, :easy)
  before = sitting.story.game
  line = each("", "help", "try p e3 up", "p l4", "z c3", "p e4 left", "p", "dance")
  expect not sitting.answer(line).is_empty()
  expect sitting.story.game == before and sitting.awaits_player()
}

test "a preview warns of a fall" {
  var sitting = sitting_at(played(helpers.five_cells, "pip d2, rest"))
  expect sitting.answer("try p c1 r") == [
    "If you do that:",
    "  Pip walks to c1 and cuts c1-d1.",
    "    Too heavy! A piece of 5 cells drops to the ground, with Pip on it.",
  ]
}

test "a hint can be typed back" {
  var sitting = sitting_at(played("{four_cells}, a2 down", "pip d2, rest"))
  expect sitting.answer("hint")[0] == "You could play `p c1 right`:"
  _ = sitting.answer("p c1 right")
  expect sitting.story.game.score(:red) == 4
}

// On this leaf, each level opens with a different move, from either side. But hasty has nothing to
// cut free yet, and opens as easy does.
const telling_seed = 0

test "the levels can be told apart on the leaf that's used for it" {
  opening = Game(growth.grow(telling_seed))
  game = each(opening, opening.after(:rest))
  expect Set.of(Level.all.map(level => command.spell(computer.choose(game, level)))).size == 3
}

test "a hint is the hard level's move, whatever the level, and isn't played" {
  var sitting = Session(telling_seed, each(Level.all))
  opening = sitting.story.game
  best = computer.choose(opening, :hard)
  expect sitting.answer("hint")[0] == "You could play `{command.spell(best)}`:"
  expect sitting.story.game == opening
}

test "each side that the computer plays has its own level" {
  (red, black) =
    each((Level.easy, Level.hard), (Level.hard, Level.normal), (Level.normal, Level.easy))
  var watched = Session(telling_seed, black, red), playing = Session(telling_seed, black)
  opening = watched.story.game
  _ = watched.play_computer()
  expect watched.story.game == opening.after(computer.choose(opening, red))

  _ = playing.answer("rest")
  playing.stand_in = each(none, some(red))
  before = playing.story.game
  _ = playing.play_computer()
  expect playing.story.game == before.after(computer.choose(before, black))
}

test "a refused move is explained, whether it's played or only tried" {
  var sitting = sitting_at(played(four_cells, "pip d2, rest, pip c1 right, rest"))
  (line, explanation) = each(
    ("z c3", "She isn't one of yours. Your ants are P and Q."),
    ("p e4", "She isn't back on the leaf yet."),
    ("q b2", "There's no leaf there to stand on."),
    ("q c4", "Another ant is standing there."),
    ("q f4", "She can't get there in three steps, without crossing a cut or a rival."),
    ("q b3 up", "There's nothing to bite on that side."),
    ("q left", "The stem itself is too tough to bite."),
  )
  expect sitting.answer(each("", "try ") + line) == [explanation]
}

// What a preview has to say of a move that was told in these lines, and led to this session.
fn true_preview(told: [Text], after: Session) -> List<Text> {
  var lines = told.map(line => "  {line}")
  if after.is_over() and after.closing().last() is some(outcome) {
    lines.push("  That ends the game. {outcome}")
  }

  lines
}

test "all game long, the player is shown the leaf as it is, and `try` tells the truth" (seed: u32) {
  set_time_limit(120s)  // The computer is slow in a test build.
  var rng = random.new(seed), sitting = sitting_at(Game(random_leaf(seed, true)))
  var shown = sitting.board()
  while not sitting.is_over() {
    game = sitting.story.game
    expect sitting.awaits_player()
      == (game.turn % 2 == 0 and (game.place(:pip) is :on(_) or game.place(:quill) is :on(_)))
    if not sitting.awaits_player() {
      shown = sitting.play_computer()
      continue
    }

    drawing = picture.draw(game)
    expect shown.last_items(drawing.size) == drawing and sitting.answer("look")[1..] == drawing
    chosen = random_move(game, edit rng)
    foretold = sitting.answer("try {command.spell(chosen)}")
    shown = sitting.answer(command.spell(chosen))
    expect foretold[1..] == true_preview(shown, sitting)
    expect sitting.story.game == game.after(chosen)
  }
}

// So little of a leaf that one move can often strip the stem.
fn scrap_of_leaf(seed: u32) -> Leaf {
  var rng = random.new(seed), edges = random_leaf(seed, false).edges
  for square in 0..grid.square_count {
    for side in [grid.Side.right, :down] {
      shared = grid.border(square, side) else continue
      if not (grid.is_stem(square) and grid.is_stem(shared.neighbor)) and rng.chance(0.75) {
        edges[shared.edge] = 0
      }
    }
  }

  Leaf(edges)
}

test "`try` and `hint` foretell the end of a game just when playing the move brings it" (
  seed: u32,
) {
  set_time_limit(120s)  // The computer is slow in a test build.
  var rng = random.new(seed), sitting = sitting_at(Game(scrap_of_leaf(seed)))
  while not sitting.is_over() {
    game = sitting.story.game
    if sitting.awaits_player() {
      for chosen in game.moves() {
        var trial = sitting_at(game)
        foretold = trial.answer("try {command.spell(chosen)}")
        told = trial.answer(command.spell(chosen))
        expect foretold[1..] == true_preview(told, trial)
      }

      var advised = copy sitting
      hint = advised.answer("hint")
      told = advised.answer(hint[0].split('`').get(1) else panic("no move"))
      expect hint[1..] == true_preview(told, advised)
    }

    _ = sitting.play(random_move(game, edit rng))
  }
}

test "the player isn't asked while both ants are away" {
  var sitting = sitting_at(
    played(four_cells, "pip d2, rest, pip b1, rest, quill d3, rest, quill c1 right, rest")
  )
  expect sitting.story.game.mover() == :red and not sitting.awaits_player()
  expect sitting.play_computer() == []
}

test "undo takes back a rest, and then there's nothing left to take back" {
  var sitting = Session(1, :easy)
  opening = sitting.board()
  _ = sitting.answer("rest") + sitting.play_computer()
  expect sitting.answer("undo") == ["You take back `rest`."] + opening
  expect sitting.answer("undo") == ["There's nothing to take back."]
  expect sitting == Session(1, :easy)
}

test "undo goes back through just the turns at which the player was asked" (seed: u32) {
  var rng = random.new(seed), sitting = sitting_at(Game(random_leaf(seed, true)))
  var asked = List<(Session, Move)>()
  while not sitting.is_over() {
    chosen = random_move(sitting.story.game, edit rng)
    if sitting.awaits_player() { asked.push((sitting, chosen)) }
    _ = sitting.play(chosen)
  }

  while asked.pop() is some((earlier, chosen)) {
    expect sitting.answer("undo") == ["You take back `{command.spell(chosen)}`."] + earlier.board()
    expect sitting == earlier
  }
}

test "the verdict names the team that carried more" {
  dusk = ", rest".repeat(2 * rounds - 4)
  expect verdict(played(four_cells, "pip d2, rest, pip c1 right, rest{dusk}"))
    == "Dusk falls, and Red wins by 4 cells."
  expect verdict(played(four_cells, "rest, yara d2, rest, yara c1 right{dusk}"))
    == "Dusk falls, and Black wins by 4 cells."
  expect verdict(played(around_stem, "pip e4 right")) == "The stem is bare, and it's a draw."
}

test "a stem that's stripped on the very last turn is bare, and the closing lines say so" {
  game = played(around_stem, "pip f4" + ", rest".repeat(58) + ", yara e4 right")
  expect sitting_at(game).closing().last_items(2)
    == ["Red 0, Black 0.  79 dropped, 0 still attached.", "The stem is bare, and it's a draw."]
}

test "a sail that's lifted on the very last turn counts" {
  game = played(four_cells, "rest,".repeat(57) + "yara d2, rest, yara c1 right")
  expect verdict(game) == "Dusk falls, and Black wins by 4 cells."
}

test "the help gives the rules' own numbers" {
  expect help.contains(
    each(
      "round {rounds}",
      "{ants.steps_per_turn} steps",
      "lift {strength} cells",
      "{turns_to_carry_home} turns carrying",
      "{turns_to_climb_back} turns climbing",
    )
  )
}
