// A kept file that something else has changed, and the game's own failed writes, which aren't
// changes.
import sim
import server/scenarios { main_host, read_file, run_command, start_command, write_file }
import ../main { with_game }
import ./setup {
  after, board, closing, empty_record, let_go, one_round, one_round_record, prompt, reply,
  two_round_record,
}

test "a changed file is reported once, and is then like any other that's there" with scenarios {
  with_game(() => {
    write_file("a", one_round_record)
    process = start_command("--resume a")
    _ = reply(process, "look")

    // The last two spell the same game, and are what this game would write next.
    changed: Text =
      each("", "eggs\n", one_round_record.replace("e3", "d3"), "{one_round_record}\n", empty_record)
    write_file("a", changed)
    (line, answer): (Str, Text) = each(
      ("look", "{board(after(1, one_round))}\n{let_go}"),
      ("undo", "You take back `p e3 up`.\n{board(after(1, ""))}\n{let_go}"),
      ("save b/c", "Couldn't save to b/c.\n{let_go}"),
      ("save a", let_go),
      ("save ./a", let_go),
      ("save b", "Saved to b."),
    )
    expect reply(process, line) == answer
    expect not reply(process, "rest").contains(let_go)
    expect reply(process, "save a") == "a is already there. Choose another name."
    expect read_file("a") == changed

    main_host().edit_disk(disk => { _ = disk.files.swap_remove("a") })
    _ = reply(process, "undo")
    expect read_file("a") is none
    expect reply(process, "save a") == "Saved to a."
    saved = read_file("a")
    expect not reply(process, "rest").contains(let_go) and read_file("a") != saved
    process.signal(:kill)
  })
}

test "quitting a game that was left at its prompt doesn't wipe out another's turns" with scenarios {
  with_game(() => {
    left = start_command("--seed 1 --level easy --save a")
    _ = reply(left, "p e3 up")
    expect run_command("--resume a", input: "p right\n").exit_code == 0
    left.type_text("quit\n")
    expect left.wait_for_exit(1s) == 0
    expect left.stdout().ends_with("{prompt}\n{let_go}\n{closing(after(1, one_round))}\n")
    expect read_file("a") == two_round_record
  })
}

test "a file that's written again with the same bytes is still kept" with scenarios {
  with_game(() => {
    process = start_command("--seed 1 --level easy --save a")
    _ = reply(process, "look")
    write_file("a", empty_record)
    expect not reply(process, "p e3 up").contains(let_go) and read_file("a") == one_round_record
    process.signal(:kill)
  })
}

test "a change that's made after a save has failed isn't overwritten" with scenarios {
  with_game(() => {
    process = start_command("--seed 1 --level easy --save a")
    _ = reply(process, "look")
    main_host().edit_disk(disk => { disk.free_bytes = 0 })
    expect reply(process, "p e3 up").ends_with("Couldn't save to a.")
    main_host().edit_disk(disk => { disk.free_bytes = 1_000_000 })
    expect run_command("--resume a", input: "p e3 up\n").exit_code == 0
    expect reply(process, "undo").ends_with(let_go) and read_file("a") == one_round_record
    process.signal(:kill)
  })
}

test "a write that fails once the new file is in place isn't taken for another's" with scenarios {
  with_game(() => {
    process = start_command("--seed 1 --level easy --save a")
    _ = reply(process, "look")
    main_host().edit_disk(disk => { disk.syncs_before_failure = 1 })  // The folder's sync fails.
    expect reply(process, "p e3 up").ends_with("Couldn't save to a.")
    expect read_file("a") == one_round_record
    main_host().edit_disk(disk => { disk.syncs_before_failure = none })
    expect not reply(process, "p right").contains(let_go) and read_file("a") == two_round_record
    process.signal(:kill)
  })
}

test "a write that fails late is still its own if the file can't be read back at once"
    with scenarios {
  with_game(() => {
    write_file("a", two_round_record)
    write_file("list.txt", "eggs\n")

    // The write that follows `undo` fails once the new file is in place. The read that has to fail
    // is the next one, in which the game looks at what it has left, and six come before that:
    // - one to resume the game
    // - one before each of the three prompts, to look for a change
    // - two inside `replace_if_unchanged`, as it checks the file again for that write
    simulate(
      replay: "error(Disk.close, 1, failed(other)), error(Fs.read, 7, failed(other))",
      () => {
        run = run_command("--resume a", input: "save list.txt\nundo\n")
        expect run.stdout.count("Couldn't save to a.") == 1 and not run.stdout.contains(let_go)
      },
    )

    expect read_file("a") == one_round_record
  })
}

test "of two games that play on from one file at once, neither loses a turn without a word"
    with scenarios {
  set_time_limit(120s)  // The computer is slow in a test build.
  with_game(() => {
    write_file("a", one_round_record)
    operation = each(1..=80)
    (first, second) = sim.pause_at_file_operation(
      operation,
      1s,
      () => run_command("--resume a", input: "rest\n"),
      _ => run_command("--resume a", input: "p right\n"),
    )
    if operation == 80 { expect second is none }  // So no operation was left out.

    other = second else return
    saved = read_file("a") else panic("it's gone")
    expect saved.starts_with(one_round_record) and saved != one_round_record
    expect saved.contains("rest\n") or first.stdout.contains(let_go)
    expect saved.contains("p e3 right\n") or other.stdout.contains(let_go)
  })
}
