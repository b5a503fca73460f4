// Going on from a record, by `--resume`.
import server/scenarios { CommandResult, main_host, read_file, run_command, write_file }
import ../main { with_game }
import ./setup {
  after, board, closing, empty_record, first_turns, greeting, one_round, one_round_record, printing,
  prompt, record_of, two_round_record, two_rounds, until_red_is_away,
}

test "a record that stops on Black's turn goes on with Black's move" with scenarios {
  with_game(() => {
    write_file("a", record_of(1, "p e3 up"))
    expected = """
      {greeting(1)}
      {board(after(1, "p e3 up"))}
      Yara walks to c2 and cuts c2-c3.
      {board(after(1, one_round))}
      {prompt}
      {closing(after(1, one_round))}
      """
    expect run_command("--resume a") == printing(expected)
    expect read_file("a") == one_round_record
  })
}

test "a finished game shows just its opening lines and closing, even on a full disk"
    with scenarios {
  with_game(() => {
    all_day = "rest\n".repeat(60)
    write_file("a", record_of(1, all_day))
    main_host().edit_disk(disk => { disk.free_bytes = 0 })
    expect run_command("--resume a", input: "undo\n")
      == printing("{greeting(1)}\n{closing(after(1, all_day))}")
  })
}

test "undo reaches back into a resumed record, which is kept up to date" with scenarios {
  with_game(() => {
    by_hand = "Cut Your Own Sail\r\nleaf 1\r\nlevel easy\r\n\r\nPip e3 u\r\nrest\r\n"
    (saved, moves, undone, moves_left, saved_after): (Str, Str, Str, Str, Str) = each(
      (two_round_record, two_rounds, "p e3 right", one_round, one_round_record),
      (by_hand, "p e3 up, rest", "p e3 up", "", empty_record),
    )
    write_file("My Game.sail", saved)
    expected = """
      {greeting(1)}
      {board(after(1, moves))}
      {prompt}
      You take back `{undone}`.
      {board(after(1, moves_left))}
      {prompt}
      {closing(after(1, moves_left))}
      """
    expect run_command("--resume 'My Game.sail'", input: "undo\nquit\n") == printing(expected)
    expect read_file("My Game.sail") == saved_after
  })
}

test "undo skips a turn that passed by itself, and forgets a steal" with scenarios {
  with_game(() => {
    moves = "{until_red_is_away}, z d3 down, rest, z g3 right"
    left = first_turns(moves, 8)
    write_file("steal.sail", record_of(122, moves))
    expected = """
      {greeting(122)}
      {board(after(122, moves))}
      {prompt}
      You take back `q c6 up`.
      {board(after(122, left))}
      {prompt}
      {closing(after(122, left))}
      """
    expect run_command("--resume steal.sail", input: "undo\n") == printing(expected)
    expect expected.contains("Round 7 of 30.  Red 7, Black 2.  0 dropped, 44 still attached.")
    expect expected.contains("Round 5 of 30.  Red 4, Black 0.  0 dropped, 49 still attached.")
  })
}

test "--save beside --resume keeps the file that it names, and no other" with scenarios {
  with_game(() => {
    write_file("a", one_round_record)
    expect run_command("--resume a --save b", input: "p right\n").exit_code == 0
    expect run_command("--resume a --save b", input: "undo\n").exit_code == 1
    expect read_file("a") == one_round_record and read_file("b") == two_round_record
    expect run_command("--resume a --save ./a", input: "undo\n").exit_code == 0
    expect read_file("a") == empty_record
  })
}

test "a game that goes on under a new name can't be saved to the old one, and resumes from the new"
    with scenarios {
  with_game(() => {
    write_file("monday.sail", one_round_record)
    reached = after(1, two_rounds)
    input = "p e3 right\nsave monday.sail\nsave ./try.sail\n"
    expected = """
      {greeting(1)}
      {board(after(1, one_round))}
      {prompt}
      Pip, at e3, cuts e3-f3.
      Zed walks to b3 and cuts b3-b2.
      {board(reached)}
      {prompt}
      monday.sail is already there. Choose another name.
      {prompt}
      Saved to ./try.sail.
      {prompt}
      {closing(reached)}
      """
    expect run_command("--resume monday.sail --save try.sail", input: input) == printing(expected)
    expect read_file("monday.sail") == one_round_record
      and read_file("try.sail") == two_round_record
    expect run_command("--resume try.sail")
      == printing("{greeting(1)}\n{board(reached)}\n{prompt}\n{closing(reached)}")
  })
}

test "a resumed game has its own seed and level" with scenarios {
  with_game(() => {
    write_file("good.sail", one_round_record)
    (option, value) = each(("--seed", "2"), ("--level", "normal"), ("--level", "easy"))
    run = run_command("--resume good.sail {option} {value}")
    expect run.exit_code == 2 and run.stdout == "" and run.stderr.contains(option)
  })
}

test "a bad record is refused whole" with scenarios {
  with_game(() => {
    bad = "{one_round_record}\nq k4\nrest\n"
    write_file("bad.sail", bad)
    write_file("bytes.sail", concat([one_round_record, [0xff]]))
    write_file("short.sail", "Cut Your Own Sail\nleaf 1\n")
    (name, reason) = each(
      (
        "bad.sail",
        "line 7: She can't get there in three steps, without crossing a cut or a rival.",
      ),
      ("bytes.sail", "line 6: Expected a move, such as `p f3 up` or `rest`."),
      (
        "short.sail",
        "line 3: Expected `level hasty`, `level easy`, `level normal` or `level hard`.",
      ),
      ("missing.sail", "no such file or folder"),
    )
    expect run_command("{each("--resume", "--save a --resume", "--replay")} {name}")
      == CommandResult { exit_code: 1, stderr: "sail: {name}: {reason}\n" }
    expect read_file("bad.sail") == bad and read_file("a") is none
  })
}
