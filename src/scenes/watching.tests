// Games in which the computer plays both sides, by `--watch`, and how their files are kept.
import sim
import tasks
import server/scenarios { main_host, read_file, run_command, start_command, write_file }
import ../main { with_game }
import ../record
import ./setup { closing, empty_record, first_turns, let_go, prompt, record_of, whole_game }

// All that someone may have seen of a watched game that began at one record and has reached
// another.
fn seen_at_most(start: Str, saved: Str) -> Text {
  var sitting = record.read(start, :easy)
  var lines = [sitting.title()] + sitting.board()
  while record.write(sitting) != saved {
    expect not sitting.is_over()
    lines.append(sitting.play_computer())
  }

  lines.append(if sitting.is_over() { sitting.closing() } else { sitting.play_computer() })
  "{lines.join("\n")}\n"
}

test "a watched game plays itself, and shows the leaf as it shrinks" with scenarios {
  with_game(() => {
    run = run_command("--seed 3 --level easy --watch easy")
    expect run.exit_code == 0 and not run.stdout.contains("Your move")
    expect run.stdout.count(" of 30.") > 5
    expect run.stdout.contains("Red marches home") and run.stdout.contains("Black marches home")
  })
}

test "--watch finishes a resumed game as it would have gone" with scenarios {
  with_game(() => {
    _ = run_command("--seed 3 --level easy --watch easy --save whole")
    whole = read_file("whole") else panic("it wasn't saved")
    write_file("part", whole.lines()[..20].join("\n"))
    run = run_command("--resume part --watch easy")
    expect run.exit_code == 0
      and not run.stdout.contains("You are Red")
      and not run.stdout.contains(prompt)
    expect read_file("part") == whole
  })
}

test "a watched game that's interrupted has kept the rounds that were shown" with scenarios {
  with_game(() => {
    process = start_command("--seed 1 --level easy --watch easy --save w", has_terminal: true)
    while not process.stdout().contains(" hoists ") { _ = tasks.sleep(1ms) }
    process.signal(:int)
    expect process.wait_for_exit(1s) != 0
    expect read_file("w") is some(saved)
      and saved.starts_with(empty_record)
      and saved != empty_record
  })
}

test "wherever a watched game is killed, its file lacks at most the last turn that was shown"
    with scenarios {
  set_time_limit(120s)  // The computer is slow in a test build.
  with_game(() => {
    (options, start) = each(
      ("--seed 3 --level easy --save a", record_of(3, "")),
      ("--resume a", record_of(3, first_turns(whole_game, 56))),
    )
    if options == "--resume a" { write_file("a", start) }
    operation = each(1..=120)
    (run, killed) = sim.pause_at_file_operation(
      operation,
      1s,
      () => run_command("NO_COLOR=1 {options} --watch easy", has_terminal: true),
      caller => sim.kill(caller),
    )

    // So the resumed game is killed at every operation, up to its end.
    if options == "--resume a" and operation == 120 { expect killed is none }

    shown = run.stdout.replace("\r\n", "\n")
    if read_file("a") is some(saved) {
      expect seen_at_most(start, saved).starts_with(shown)
    } else {
      expect shown == ""
    }
  })
}

test "a watched game tells of a full disk only if it's still full at the closing" with scenarios {
  with_game(() => {
    start = record_of(3, first_turns(whole_game, 50))
    write_file("a", start)
    usual = run_command("--resume a --watch easy")
    whole = read_file("a") else panic("it's gone")

    write_file("a", start)
    main_host().edit_disk(disk => { disk.free_bytes = 0 })
    ending = "{closing(record.read(whole))}\n"
    expect run_command("--resume a --watch easy").stdout
      == "{usual.stdout.trim_suffix(ending)}Couldn't save to a.\n{ending}"
    expect read_file("a") == start

    // By this operation a few turns have failed to be saved, and there are a few to come.
    (run, freed) = sim.pause_at_file_operation(
      60,
      1s,
      () => run_command("--resume a --watch easy"),
      _ => main_host().edit_disk(disk => { disk.free_bytes = 1_000_000 }),
    )
    expect freed is not none and run == usual and read_file("a") == whole
  })
}

test "a watched game tells of a changed file once, when it finds it, and plays on" with scenarios {
  with_game(() => {
    options = "--seed 3 --level easy --watch easy"
    usual = run_command(options).stdout
    process = start_command("{options} --save a")
    while (read_file("a")?.lines().size else 0) < 3 + 2 { _ = tasks.sleep(1ms) }
    write_file("a", "eggs\n")
    expect process.wait_for_exit(1s) == 0 and read_file("a") == "eggs\n"

    third_turn = "Pip walks to c3 and cuts c3-c2.\n"
    expect process.stdout() == usual.replace(third_turn, "{third_turn}{let_go}\n")
  })
}
