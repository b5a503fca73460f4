// How the computer's levels are chosen, and what they play in whole runs.
import server/scenarios { read_file, run_command, write_file }
import ../computer { Level }
import ../main { with_game }
import ../session { Session }
import ./setup { after, board, closing, first_turns, greeting, printing, prompt, record_of }

const ragged_game = """
  p e7 left, y d7 up, p e7 up, z d3 down, q b3 down, z c3 left
  rest, y e2 right, p f2 right, y f3 up, q d6 up, y e3 right
  q d6 right, y e3 down, p c5 right, z c3 down, p d5 right, z c3 down
  p d5 up, rest, q c5 up, rest, q c5 left, y g3 right
  p g5 down, z f4 up, p g6 right, z f6 right, q f3 down, y g3 up
  q f3 right, y g3 left, p g5 left, z g4 up, p h6 right
  """

const hasty_game = """
  q b2 down, y c6 up, p c3 up, y b6 up, p d2 left, z d6 up
  p c1 right, y d5 down, rest, y e5 down, rest, y f6 left
  p e2 down, y e7 right, p f2 right, rest, p f2 down, rest
  q d3 up, y f5 down, q d2 down, y g5 down, rest, y g6 right
  rest, z g4, p g5 right, z i4 right, p j5 left, y h4 down
  q g4, y i5 up, q h5 left, z j3 left, p j4 left, rest
  rest, y g3 down, q g5 left, z g4 right, p f4 down, y g3 left
  p f5 left, y g3 left, rest, z g4 right, rest, z h4 left
  p e4 right, rest, p e4 right, rest, p e4 right, y f3 left
  p e4 up, z e3 left, p e4 down, rest, p e5 left, rest
  """

// On leaf 0, each level has an opening of its own, apart from hasty, which has easy's.
test "--level sets Black's level" with scenarios {
  with_game(() => {
    level = each(Level.all)
    var expected = Session(0, level)
    opening = expected.answer("rest") + expected.play_computer()
    expect run_command("--seed 0 --level {level.name}", input: "rest\n").stdout
      .contains(opening.join("\n"))
  })
}

test "--watch sets Red's level" with scenarios {
  with_game(() => {
    var expected = Session(0, :easy, :normal)
    opening = expected.play_computer() + expected.play_computer() + expected.play_computer()
    expect run_command("--seed 0 --level easy --watch normal").stdout.contains(opening.join("\n"))
  })
}

test "the hard level gives a hint, and answers two moves" with scenarios {
  set_time_limit(120s)  // The hard level is slow in a test build.
  with_game(() => {
    moves = "p f4 left, z c6 up, rest, y b5 down"
    expected = """
      {greeting(0, :hard)}
      {board(after(0, ""))}
      {prompt}
      You could play `p d6 up`:
        Pip walks to d6 and gnaws the vein at d6-d5 (1 bite to go).
      {prompt}
      Pip walks to f4 and gnaws the vein at f4-e4 (2 bites to go).
      Zed walks to c6 and cuts c6-c5.
      {board(after(0, first_turns(moves, 2)))}
      {prompt}
      Red rests.
      Yara walks to b5 and cuts b5-b6.
      {board(after(0, moves))}
      {prompt}
      {closing(after(0, moves))}
      """
    expect run_command("--seed 0 --level hard", input: "hint\np f4 left\nrest\n")
      == printing(expected)
  })
}

test "hasty comes first where the levels are listed" with scenarios {
  with_game(() => {
    expect run_command("--help").stdout.count("one of hasty, easy, normal, hard") == 2
    expect run_command("--level best").stderr.contains("one of hasty, easy, normal, hard")
  })
}

test "a hasty game is kept and resumed, and has the same answers after an undo" with scenarios {
  with_game(() => {
    first = after(1, "q b1 down, z c1 left", :hasty)
    gift = """
      Quill walks to b1 and cuts b1-b2.
      Zed walks to c1 and cuts c1-b1.
        Quill hoists a sail of 1 cell, and sets off home.
      {board(first)}
      """
    started = """
      {greeting(1, :hasty)}
      {board(after(1, "", :hasty))}
      {prompt}
      {gift}
      {prompt}
      {closing(first)}
      """
    expect run_command("--seed 1 --level hasty --save first.sail", input: "q b1 down\n")
      == printing(started)
    expect read_file("first.sail") == record_of(1, "q b1 down, z c1 left", :hasty)

    second = after(1, "q b1 down, z c1 left, p e1 down, y d6 left", :hasty)
    resumed = """
      {greeting(1, :hasty)}
      {board(first)}
      {prompt}
      Pip walks to e1 and cuts e1-e2.
      Yara walks to d6 and cuts d6-c6.
      {board(second)}
      {prompt}
      {closing(second)}
      """
    expect run_command("--resume first.sail", input: "p e1 down\n") == printing(resumed)

    again = run_command("--resume first.sail", input: "undo\nundo\nq b1 down\np e1 down\n")
    expect again.stdout.contains(gift) and again.stdout.ends_with("{closing(second)}\n")
  })
}

test "hasty answers a resumed game with the cut that its rule picks" with scenarios {
  with_game(() => {
    (seed, moves, answer, told): (Int, Str, Str, Str) = each(
      (
        52,
        ragged_game,
        "z i5 down",
        """
          Zed walks to i5 and cuts i5-i6.
            Nobody is on the piece, and it flutters to the ground: 2 cells lost.
          Quill is back on the stem, at e4.
          """,
      ),
      (
        2,
        "q b6 up",
        "y c6 left",
        """
          Yara walks to c6 and cuts c6-b6.
            Quill hoists a sail of 1 cell, and sets off home.
          """,
      ),
      (
        46,
        "q b1 down, z c1 left, p e7 left, y d6 up, p f7 left",
        "y e7 up",
        """
          Yara walks to e7 and cuts e7-e6.
            Yara hoists a sail of 1 cell, and sets off home.
            A steal for Black! Red did most of the cutting.
          Quill is back on the stem, at e4.
          """,
      ),
      (
        16,
        "q b5 up, y c5 left, p d6 up, y e6 left, rest, z e5 down, q e2 left",
        "y e6 right",
        """
          Yara, at e6, cuts e6-f6.
            Yara hoists a sail of 1 cell, and sets off home.
          Pip is back on the stem, at e4.
          """,
      ),
    )
    write_file("game.sail", record_of(seed, moves, :hasty))
    answered = after(seed, "{moves}, {answer}", :hasty)
    expected = """
      {greeting(seed, :hasty)}
      {board(after(seed, moves, :hasty))}
      {told}
      {board(answered)}
      {prompt}
      {closing(answered)}
      """
    expect run_command("--resume game.sail") == printing(expected)
  })
}

test "hasty can play both sides" with scenarios {
  with_game(() => {
    run = run_command("--seed 1 --level hasty --watch hasty")
    expect run == printing(after(1, hasty_game, :hasty).replay().join("\n"))
    expect run.stdout.starts_with("Cut Your Own Sail: leaf 1, against the hasty computer.\n")
    expect run.stdout.ends_with("Dusk falls, and Black wins by 8 cells.\n")
  })
}
