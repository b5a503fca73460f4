// These tests run the real main on a simulated machine.
import server/scenarios { CommandResult, becomes_true, run_command, start_command }
import ./helpers

fn with_game(scene: fn()) { scenarios.run(main, autostart: false, scene) }

test "each line is answered before the next is typed" with scenarios {
  with_game(() => {
    process = start_command("--seed 1 --level easy")
    expect becomes_true(1s, () => process.stdout().contains("Your move"))
    process.type_text("p e3 up\n")
    expect becomes_true(1s, () => process.stdout().contains("Round 2 of 30"))
    expect process.stdout().contains("Pip walks to e3 and cuts e3-e2.")
    process.type_text("quit\n")
    expect process.wait_for_exit(1s) == 0
  })
}

test "a player who only rests loses, the same way each time" with scenarios {
  with_game(() => {
    first = run_command("--seed 5 --level easy", input: "rest\n".repeat(30))
    expect first.exit_code == 0 and first.stdout.contains("Black wins by")
    expect run_command("--seed 5 --level easy", input: "rest\r\n".repeat(30)) == first
  })
}

test "bytes that aren't text are a mistake, and the end of the input leaves the game"
    with scenarios {
  with_game(() => {
    run = run_command("", input: [0xff, 0x1b, 0, '\n'])
    expect run.exit_code == 0 and run.stdout.contains("Begin with an ant")
    expect run.stdout.ends_with("The game was left unfinished.\n")
  })
}

// On leaf 0, each level has an opening of its own.
test "--level sets Black's level" with scenarios {
  with_game(() => {
    level = each(Level.all)
    var expected = Session(0, level)
    opening = expected.answer("rest") + expected.play_computer()
    expect run_command("--seed 0 --level {level.name}", input: "rest\n").stdout
      .contains(opening.join("\n"))
  })
}

test "--watch sets Red's level" with scenarios {
  with_game(() => {
    var expected = Session(0, :easy, :normal)
    opening = expected.play_computer() + expected.play_computer() + expected.play_computer()
    expect run_command("--seed 0 --level easy --watch normal").stdout.contains(opening.join("\n"))
  })
}

test "with no options, the level is normal, and the seed that's shown repeats the game"
    with scenarios {
  with_game(() => {
    first = run_command("", input: "rest\nrest\n")
    heading = first.stdout.lines()[0]
    seed = heading.strip_prefix("Cut Your Own Sail: leaf ")?.cut(',').0 else panic("no seed")
    expect run_command("--seed {seed} --level normal", input: "rest\nrest\n") == first
  })
}

test "a wrong option is refused" with scenarios {
  with_game(() => {
    run = run_command(each("--level best", "--seed leaf", "--seed 9223372036854775808", "extra"))
    expect run.exit_code == 2 and run.stdout == ""
  })
}

test "a watched game plays itself, and shows the leaf as it shrinks" with scenarios {
  with_game(() => {
    run = run_command("--seed 3 --level easy --watch easy")
    expect run.exit_code == 0 and not run.stdout.contains("Your move")
    expect run.stdout.count(" of 30.") > 5
    expect run.stdout.contains("Red marches home") and run.stdout.contains("Black marches home")
  })
}

test "only a terminal that wants color gets it" with scenarios {
  with_game(() => {
    expect not run_command("", input: "quit\n").stdout.contains("\x1b")
    expect run_command("", input: "quit\n", has_terminal: true).stdout.contains("\x1b[")
    expect not run_command("NO_COLOR=1", input: "quit\n", has_terminal: true).stdout
      .contains("\x1b")
  })
}

const prompt = "Your move, such as `p f3 up`, or `hint` or `help`:"

// An easy game after moves such as "pip e3 up, rest", to compare with what main shows.
fn after(seed: Int, moves: Str) -> Session {
  var sitting = Session(seed, :easy)
  for text in moves.split(',') {
    if not text.is_blank() { _ = sitting.play(helpers.move(text)) }
  }

  sitting
}

fn greeting(seed: Int) -> Text {
  """
    Cut Your Own Sail: leaf {seed}, against the easy computer.
    You are Red, (P) and (Q). Stand on a piece of up to 4 cells, and cut it free.
    """
}

fn board(sitting: Session) -> Text { sitting.board().join("\n") }
fn closing(sitting: Session) -> Text { sitting.closing().join("\n") }

// A run that prints just these lines, and succeeds.
fn printing(lines: Str) -> CommandResult { CommandResult { exit_code: 0, stdout: "{lines}\n" } }

const first_round = "pip e3 up, yara c2 down"

test "undo ignores lines that played nothing, and the computer answers the same again"
    with scenarios {
  with_game(() => {
    input = "undo\np e3 u\np l1\ntry rest\nundo\nundo\np e3 up\nquit\n"
    expected = """
      {greeting(1)}
      {board(after(1, ""))}
      {prompt}
      There's nothing to take back.
      {prompt}
      Pip walks to e3 and cuts e3-e2.
      Yara walks to c2 and cuts c2-c3.
      {board(after(1, first_round))}
      {prompt}
      There's no leaf there to stand on.
      {prompt}
      If you do that:
        Red rests.
      {prompt}
      You take back `p e3 up`.
      {board(after(1, ""))}
      {prompt}
      There's nothing to take back.
      {prompt}
      Pip walks to e3 and cuts e3-e2.
      Yara walks to c2 and cuts c2-c3.
      {board(after(1, first_round))}
      {prompt}
      {closing(after(1, first_round))}
      """
    expect run_command("--seed 1 --level easy", input: input) == printing(expected)
  })
}
