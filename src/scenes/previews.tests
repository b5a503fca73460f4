// What `try` and `hint` say of a move.
import server/scenarios { read_file, run_command, start_command, write_file }
import ../main { with_game }
import ../record
import ./setup { after, board, closing, greeting, printing, prompt, record_of, reply }

const about_to_fall = """
  p d3 left, z c3 down, p c2 right, z c4 down, q d5 left, z e5 left
  q e6 up, y d6 right, q e6 right, z e5 up, q e7 up, y d5 down
  q d6 down, z e5 right, q d6 left, y d5 up, q c4 down, rest
  """

const about_to_lose = """
  p e2 down, y d2 right, p e1 left, y d3 down, p f2 right, z c3 down
  p f2 down, y b3 down, q b5 up, y d3 right, q c4 up, rest
  p d5 up, rest, p c5 up, y d6 up, q c6 right, z e6 up
  q c7 right, z f5 down, p c6 down, z g6 left, p d5 down, z f7 right
  p c5 up, rest, q d5 right, rest, rest, y g5 down
  rest, y g6 up, p f3 down, y h6 up, p h3 down, z f3 down
  p j3 left, z i3 down, p j5 left, y e3 down, q f4, y g3 down
  q i4 right, rest, q j4 left, rest, rest, z f4 left
  rest, y f5 left, p e5 up, z f4 left
  """

const about_to_win = """
  p e5 up, y e6 up, p d3 right, z d5 down, p e2 right, z f6 left
  p e2 down, z i6 up, p d3 down, z j6 up, p c3 down, y f5 down
  p c3 down, y g5 down, q b3 down, y g5 down, rest, y h6 up
  rest, rest, p f2 down, rest, p i2 down, y g3 down
  p j2 down, y i3 down, p h2 down, y i3 left, p h2 down, y j5 left
  q e3, z f4, q g2 down, z i4 right, rest, z j4 left
  rest, rest, p g3 left, rest, q f4 right, z f5 up
  p g5 left, y d5 right, q f4 right, y e3 down, q g4 left, y f3 down
  rest, z c5 up, rest, z c5 up, p d5 up, z b5 up
  q f4 left, rest, q f4 left, rest
  """

const about_to_draw = """
  p e7 up, y d2 right, p f7 up, y d1 right, p e7 left, y d2 down
  q b5 up, y c3 right, q b5 up, z b3 down, q c5 up, y c3 down
  p d6 up, z b3 down, p d5 left, rest, p d6 right, rest
  rest, z e3 up, rest, y f3 up, p g3 right, y e2 down
  p i4 right, z g2 left, p j3 left, z h3 down, q g4, z i3 down
  p j5 left, z h3 down, q i4 right, z h2 left, q j6 left, y h4 down
  rest, y i5 up, rest, y h5 left, p d5 up, y h6 left
  q e5 up, z f4 up, p f5 up, z f3 left, q g5 up, y g4 up
  p f5 up, y f4 left, rest, y f4 left, rest, y f4 left
  p d4 up, z e4 up
  """

test "`try` foretells a fall, after which the ant can't be moved" with scenarios {
  with_game(() => {
    write_file("heavy.sail", record_of(81, about_to_fall))
    fallen = after(81, "{about_to_fall}, q c5 left, z f6 up")
    expected = """
      {greeting(81)}
      {board(after(81, about_to_fall))}
      {prompt}
      If you do that:
        Quill walks to c5 and cuts c5-b5.
          Too heavy! A piece of 5 cells drops to the ground, with Quill on it.
        Zed is back on the stem, at e4.
      {prompt}
      Quill walks to c5 and cuts c5-b5.
        Too heavy! A piece of 5 cells drops to the ground, with Quill on it.
      Zed is back on the stem, at e4.
      Zed walks to f6 and gnaws the vein at f6-f5 (1 bite to go).
      {board(fallen)}
      {prompt}
      She isn't back on the leaf yet.
      {prompt}
      {closing(fallen)}
      """
    expect run_command("--resume heavy.sail", input: "try q c5 left\nq c5 left\nq a4\n")
      == printing(expected)
  })
}

test "`try` says that a move loses the game, which is told as usual when it's played"
    with scenarios {
  with_game(() => {
    write_file("a", record_of(2, about_to_lose, :normal))
    process = start_command("--resume a")
    expect reply(process, "try rest") == "If you do that:\n  Red rests."
    expect reply(process, "try q e4 right") == """
      If you do that:
        Quill walks to e4 and cuts e4-f4.
          A piece of 8 cells is torn into sails: 4 for Yara and 4 for Zed.
        That ends the game. The stem is bare, and Black wins by 16 cells.
      """
    process.type_text("q e4 right\n")
    expect process.wait_for_exit(1s) == 0
    expect process.stdout().ends_with("""
      {prompt}
      Quill walks to e4 and cuts e4-f4.
        A piece of 8 cells is torn into sails: 4 for Yara and 4 for Zed.
      {closing(record.read(read_file("a") else panic("it's gone")))}

      """)
    expect process.stdout().ends_with("\nThe stem is bare, and Black wins by 16 cells.\n")
  })
}

test "`hint` says that its move wins the game" with scenarios {
  with_game(() => {
    write_file("a", record_of(58, about_to_win))
    process = start_command("--resume a")
    expect reply(process, "hint") == """
      You could play `q f4 left`:
        Quill, at f4, cuts f4-e4.
          Quill hoists a sail of 1 cell, and sets off home.
        That ends the game. The stem is bare, and Red wins by 1 cell.
      """

    // Dusk would fall after Black's reply, whatever that is.
    expect reply(process, "try rest")
      == "If you do that:\n  Red rests.\n  Zed is back on the stem, at c4."
    process.signal(:kill)
  })
}

test "`try` says that a move draws the game" with scenarios {
  with_game(() => {
    write_file("a", record_of(18, about_to_draw))
    process = start_command("--resume a")
    expect reply(process, "try p e3 down") == """
      If you do that:
        Pip walks to e3 and cuts e3-e4.
          Pip hoists a sail of 2 cells, and sets off home.
        That ends the game. The stem is bare, and it's a draw.
      """
    process.signal(:kill)
  })
}
