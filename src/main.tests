// These tests run the real main on a simulated machine. They cover its options and its prompt, and
// scenes/ has a file for each other subject.
import server/scenarios { becomes_true, run_command, start_command }
import ./scenes/setup { after, board, closing, greeting, one_round, printing, prompt }

const help: Str = embed "help.txt"

pub fn with_game(scene: fn()) { scenarios.run(main, autostart: false, scene) }

test "each line is answered before the next is typed" with scenarios {
  with_game(() => {
    process = start_command("--seed 1 --level easy")
    expect becomes_true(1s, () => process.stdout().contains("Your move"))
    process.type_text("p e3 up\n")
    expect becomes_true(1s, () => process.stdout().contains("Round 2 of 30"))
    expect process.stdout().contains("Pip walks to e3 and cuts e3-e2.")
    process.type_text("quit\n")
    expect process.wait_for_exit(1s) == 0
  })
}

test "the first game in README.md carries a sail home" with scenarios {
  with_game(() => {
    run = run_command("--seed 1 --level hasty", input: "p e1 down\np f1 down\np e1 left\n")
    expect run.stdout.contains("""
      Pip walks to e1 and cuts e1-d1.
        Pip hoists a sail of 2 cells, and sets off home.
      Zed walks to d6 and gnaws the vein at d6-d5 (1 bite to go).

      Round 4 of 30.  Red 2, Black 0.  0 dropped, 52 still attached.
      """)
  })
}

test "a player who only rests loses, the same way each time" with scenarios {
  with_game(() => {
    first = run_command("--seed 5 --level easy", input: "rest\n".repeat(30))
    expect first.exit_code == 0 and first.stdout.contains("Black wins by")
    expect run_command("--seed 5 --level easy", input: "rest\r\n".repeat(30)) == first
  })
}

test "help, mistakes and refused moves each get their answer, and cost no turn" with scenarios {
  with_game(() => {
    input = "help\ndance\np\np m1\nz c3\np d4\np i4\np e1 up\np e4 left\n\np e4\n"
    expected = """
      {greeting(1, :normal)}
      {board(after(1, ""))}
      {prompt}
      {help.trim_end()}
      {prompt}
      Begin with an ant, as in `p f3 up`, or type `help`.
      {prompt}
      Say where she walks or bites, as in `p f3 up`. To leave, type `quit`.
      {prompt}
      Give a square from a1 to l7, then a side: up, down, left or right.
      {prompt}
      She isn't one of yours. Your ants are P and Q.
      {prompt}
      Another ant is standing there.
      {prompt}
      She can't get there in three steps, without crossing a cut or a rival.
      {prompt}
      There's nothing to bite on that side.
      {prompt}
      The stem itself is too tough to bite.
      {prompt}
      {board(after(1, ""))}
      {prompt}
      Pip waits at e4.
      Yara walks to c2 and cuts c2-c3.
      {board(after(1, "p e4, y c2 down"))}
      {prompt}
      {closing(after(1, "p e4, y c2 down"))}
      """
    expect run_command("--seed 1", input: input) == printing(expected)
  })
}

test "bytes that aren't text are a mistake, and the end of the input leaves the game"
    with scenarios {
  with_game(() => {
    run = run_command("", input: [0xff, 0x1b, 0, '\n'])
    expect run.exit_code == 0 and run.stdout.contains("Begin with an ant")
    expect run.stdout.ends_with("The game was left unfinished.\n")
  })
}

test "with no options, the level is normal, and the seed that's shown repeats the game"
    with scenarios {
  with_game(() => {
    first = run_command("", input: "rest\nrest\n")
    heading = first.stdout.lines()[0]
    seed = heading.strip_prefix("Cut Your Own Sail: leaf ")?.cut(',').0 else panic("no seed")
    expect run_command("--seed {seed} --level normal", input: "rest\nrest\n") == first
  })
}

test "a wrong option is refused" with scenarios {
  with_game(() => {
    run = run_command(each("--level best", "--seed leaf", "--seed 9223372036854775808", "extra"))
    expect run.exit_code == 2 and run.stdout == ""
  })
}

test "only a terminal that wants color gets it" with scenarios {
  with_game(() => {
    expect not run_command("", input: "quit\n").stdout.contains("\x1b")
    expect run_command("", input: "quit\n", has_terminal: true).stdout.contains("\x1b[")
    expect not run_command("NO_COLOR=1", input: "quit\n", has_terminal: true).stdout
      .contains("\x1b")
  })
}

test "undo ignores lines that played nothing, and the computer answers the same again"
    with scenarios {
  with_game(() => {
    input = "undo\np e3 u\np l1\ntry rest\nundo\nundo\np e3 up\nquit\n"
    expected = """
      {greeting(1)}
      {board(after(1, ""))}
      {prompt}
      There's nothing to take back.
      {prompt}
      Pip walks to e3 and cuts e3-e2.
      Yara walks to c2 and cuts c2-c3.
      {board(after(1, one_round))}
      {prompt}
      There's no leaf there to stand on.
      {prompt}
      If you do that:
        Red rests.
      {prompt}
      You take back `p e3 up`.
      {board(after(1, ""))}
      {prompt}
      There's nothing to take back.
      {prompt}
      Pip walks to e3 and cuts e3-e2.
      Yara walks to c2 and cuts c2-c3.
      {board(after(1, one_round))}
      {prompt}
      {closing(after(1, one_round))}
      """
    expect run_command("--seed 1 --level easy", input: input) == printing(expected)
  })
}

test "the help names each way to keep a game" with scenarios {
  with_game(() => {
    shown = each(run_command("--help"), run_command("", input: "help\n")).stdout
    for way in ["undo", "save FILE", "--save FILE", "--resume FILE", "--replay FILE"] {
      expect shown.contains(way)
    }
  })
}
