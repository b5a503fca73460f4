// These tests run the real main on a simulated machine.
import server/scenarios { becomes_true, run_command, start_command }

fn with_game(scene: fn()) { scenarios.run(main, autostart: false, scene) }

test "each line is answered before the next is typed" with scenarios {
  with_game(() => {
    process = start_command("--seed 1 --level easy")
    expect becomes_true(1s, () => process.stdout().contains("Your move"))
    process.type_text("p e3 up\n")
    expect becomes_true(1s, () => process.stdout().contains("Round 2 of 30"))
    expect process.stdout().contains("Pip walks to e3 and cuts e3-e2.")
    process.type_text("quit\n")
    expect process.wait_for_exit(1s) == 0
  })
}

test "a player who only rests loses, the same way each time" with scenarios {
  with_game(() => {
    first = run_command("--seed 5 --level easy", input: "rest\n".repeat(30))
    expect first.exit_code == 0 and first.stdout.contains("Black wins by")
    expect run_command("--seed 5 --level easy", input: "rest\r\n".repeat(30)) == first
  })
}

test "bytes that aren't text are a mistake, and the end of the input leaves the game"
    with scenarios {
  with_game(() => {
    run = run_command("", input: [0xff, 0x1b, 0, '\n'])
    expect run.exit_code == 0 and run.stdout.contains("Begin with an ant")
    expect run.stdout.ends_with("The game was left unfinished.\n")
  })
}

// On leaf 0, each level has an opening of its own.
test "--level sets Black's level" with scenarios {
  with_game(() => {
    level = each(Level.all)
    var expected = Session(0, level)
    opening = expected.answer("rest") + expected.play_computer()
    expect run_command("--seed 0 --level {level.name}", input: "rest\n").stdout
      .contains(opening.join("\n"))
  })
}

test "--watch sets Red's level" with scenarios {
  with_game(() => {
    var expected = Session(0, :easy, :normal)
    opening = expected.play_computer() + expected.play_computer() + expected.play_computer()
    expect run_command("--seed 0 --level easy --watch normal").stdout.contains(opening.join("\n"))
  })
}

test "with no options, the level is normal, and the seed that's shown repeats the game"
    with scenarios {
  with_game(() => {
    first = run_command("", input: "rest\nrest\n")
    heading = first.stdout.lines()[0]
    seed = heading.strip_prefix("Cut Your Own Sail: leaf ")?.cut(',').0 else panic("no seed")
    expect run_command("--seed {seed} --level normal", input: "rest\nrest\n") == first
  })
}

test "a wrong option is refused" with scenarios {
  with_game(() => {
    run = run_command(each("--level best", "--seed leaf", "--seed 9223372036854775808", "extra"))
    expect run.exit_code == 2 and run.stdout == ""
  })
}

test "a watched game plays itself, and shows the leaf as it shrinks" with scenarios {
  with_game(() => {
    run = run_command("--seed 3 --level easy --watch easy")
    expect run.exit_code == 0 and not run.stdout.contains("Your move")
    expect run.stdout.count(" of 30.") > 5
    expect run.stdout.contains("Red marches home") and run.stdout.contains("Black marches home")
  })
}

test "only a terminal that wants color gets it" with scenarios {
  with_game(() => {
    expect not run_command("", input: "quit\n").stdout.contains("\x1b")
    expect run_command("", input: "quit\n", has_terminal: true).stdout.contains("\x1b[")
    expect not run_command("NO_COLOR=1", input: "quit\n", has_terminal: true).stdout
      .contains("\x1b")
  })
}
