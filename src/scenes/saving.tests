// Saving by `save` and `--save`, and keeping that file up to date, even on a disk that fails.
import server/scenarios {
  CommandResult, check_all_or_nothing, check_concurrent, main_host, read_file, run_command,
  start_command, write_file,
}
import ../main { with_game }
import ./setup {
  after, board, closing, empty_record, greeting, let_go, one_round, one_round_record, printing,
  prompt, record_of, reply, two_round_record, two_rounds, until_red_is_away,
}

test "a saved game is kept up to date, whatever other saves fail" with scenarios {
  with_game(() => {
    write_file("list.txt", "eggs\n")
    input = "p e3 up\nsave\nsave list.txt\nsave My Game.sail\nsave nowhere/a.sail\np right\n"
    expected = """
      {greeting(1)}
      {board(after(1, ""))}
      {prompt}
      Pip walks to e3 and cuts e3-e2.
      Yara walks to c2 and cuts c2-c3.
      {board(after(1, one_round))}
      {prompt}
      Say where, as in `save monday.sail`.
      {prompt}
      list.txt is already there. Choose another name.
      {prompt}
      Saved to My Game.sail.
      {prompt}
      Couldn't save to nowhere/a.sail.
      {prompt}
      Pip, at e3, cuts e3-f3.
      Zed walks to b3 and cuts b3-b2.
      {board(after(1, two_rounds))}
      {prompt}
      {closing(after(1, two_rounds))}
      """
    expect run_command("--seed 1 --level easy", input: input) == printing(expected)
    expect read_file("My Game.sail") == two_round_record and read_file("list.txt") == "eggs\n"
  })
}

test "only the latest name is kept, and it's up to date at each prompt" with scenarios {
  with_game(() => {
    process = start_command("--seed 1 --level easy")
    for name in ["a", "a", "./a", "b"] {
      expect reply(process, "save {name}") == "Saved to {name}."
    }

    _ = reply(process, "p e3 up")
    expect reply(process, "save a") == "a is already there. Choose another name."
    expect read_file("a") == empty_record and read_file("b") == one_round_record
    _ = reply(process, "undo")
    expect read_file("b") == empty_record

    main_host().edit_disk(disk => { _ = disk.files.swap_remove("b") })
    _ = reply(process, "look")
    expect read_file("b") == empty_record
    process.signal(:kill)
  })
}

test "a played game is saved before a prompt, and not after each of the computer's turns"
    with scenarios {
  with_game(() => {
    write_file("a", record_of(122, until_red_is_away))
    writes = scenarios.count_writes_containing("leaf 122")
    _ = run_command("--resume a")
    expect read_file("a")?.lines().size == 3 + 9 + 3  // Red's turn passed by itself.
    expect scenarios.count_writes_containing("leaf 122") == writes + 1
  })
}

test "--save is silent, and keeps the game to its last turn, played or watched" with scenarios {
  with_game(() => {
    options = "--seed 3 --level easy {each("", "--watch easy")}"
    input = "rest\n".repeat(30)
    expect run_command("{options} --save a", input: input) == run_command(options, input: input)
    expect read_file("a")?.lines().size == 3 + 60
  })
}

test "there's no game if --save can't begin" with scenarios {
  with_game(() => {
    write_file("list.txt", "eggs\n")
    (name, reason) = each(
      ("list.txt", "list.txt is already there. Choose another name."),
      (".", ". is already there. Choose another name."),
      ("nowhere/a", "Couldn't save to nowhere/a."),
      ("list.txt/a", "Couldn't save to list.txt/a."),
    )
    expect run_command("{each("", "--seed 1")} --save {name}")
      == CommandResult { exit_code: 1, stderr: "sail: {reason}\n" }
    expect read_file("list.txt") == "eggs\n"
  })
}

test "of two games that save to one new name at once, only one gets it" with scenarios {
  with_game(() => {
    check_concurrent("--seed 1", "--seed 2", first_input: "save a\n", second_input: "save a\n")
  })
}

test "a full disk is reported and leaves the old record, which later catches up" with scenarios {
  with_game(() => {
    process = start_command("--seed 1 --level easy")
    _ = reply(process, "save a")
    main_host().edit_disk(disk => { disk.free_bytes = 0 })
    expect reply(process, "save b") == "Couldn't save to b."
    expect reply(process, "p e3 up").ends_with("{board(after(1, one_round))}\nCouldn't save to a.")
    expect reply(process, "save b") == "Couldn't save to b.\nCouldn't save to a."
    expect read_file("a") == empty_record and read_file("b") is none

    main_host().edit_disk(disk => { disk.free_bytes = 1_000_000 })
    expect reply(process, "look") == board(after(1, one_round))
    expect read_file("a") == one_round_record
    process.signal(:kill)
  })
}

test "a new record is whole or missing, whenever the disk fails or the game is killed"
    with scenarios {
  with_game(() => check_all_or_nothing("--seed 1 --save a"))
}

// `check_all_or_nothing` won't do here, since it wants a failed write to end the game.
test "a kept record is old or new, whenever the disk fails or the game is killed" with scenarios {
  with_game(() => {
    write_file("a", two_round_record)
    write_file("list.txt", "eggs\n")
    simulate(() => {
      run = run_command("--resume a", input: "save list.txt\nundo\n")
      expect not run.stdout.contains(let_go)  // A write that fails late is still this game's own.
      if run.exit_code == 0 and not run.stdout.contains("Couldn't save to a.") {
        expect read_file("a") == one_round_record
      }
    })

    expect read_file("a") == two_round_record or read_file("a") == one_round_record
    expect read_file("list.txt") == "eggs\n"
  })
}
