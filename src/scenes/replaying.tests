// Showing a record again, by `--replay`.
import server/scenarios { read_file, run_command, start_command, write_file }
import ../main { with_game }
import ./setup { after, board, closing, empty_record, one_round_record, record_of, whole_game }

test "a replay tells each recorded turn, and shows the leaf as it shrinks" with scenarios {
  with_game(() => {
    write_file("whole.sail", record_of(3, whole_game))
    run = run_command("--replay whole.sail")
    expect run.exit_code == 0 and run.stdout.count("A steal for Red!") == 1
    expect run.stdout.lines().filter(line => line.ends_with("still attached.")) == [
      "Round 1 of 30.  Red 0, Black 0.  0 dropped, 52 still attached.",
      "Round 4 of 30.  Red 4, Black 0.  0 dropped, 48 still attached.",
      "Round 5 of 30.  Red 4, Black 4.  0 dropped, 44 still attached.",
      "Round 9 of 30.  Red 10, Black 4.  0 dropped, 38 still attached.",
      "Round 12 of 30.  Red 10, Black 12.  0 dropped, 30 still attached.",
      "Round 17 of 30.  Red 17, Black 12.  0 dropped, 23 still attached.",
      "Round 20 of 30.  Red 17, Black 19.  0 dropped, 16 still attached.",
      "Round 23 of 30.  Red 25, Black 19.  0 dropped, 8 still attached.",
      "Round 25 of 30.  Red 25, Black 21.  0 dropped, 6 still attached.",
      "Round 28 of 30.  Red 26, Black 22.  0 dropped, 4 still attached.",
      "Round 29 of 30.  Red 29, Black 22.  0 dropped, 1 still attached.",
      "Red 29, Black 23.  0 dropped, 0 still attached.",
    ]
    expect run.stdout.ends_with("The stem is bare, and Red wins by 6 cells.\n")
  })
}

test "a watched game replays just as it was printed" with scenarios {
  with_game(() => {
    watched = run_command("--seed {each(3, 122)} --level easy --watch easy --save a")
    expect run_command("--replay a") == watched
  })
}

test "a replay stops where its record does, waits for no input and writes nothing" with scenarios {
  with_game(() => {
    by_hand = "{empty_record}Pip e3 u"
    write_file("a", by_hand)
    expected = """
      Cut Your Own Sail: leaf 1, against the easy computer.
      {board(after(1, ""))}
      Pip walks to e3 and cuts e3-e2.
      {closing(after(1, "p e3 up"))}
      """
    process = start_command("--replay a")
    expect process.wait_for_exit(1s) == 0 and process.stdout() == "{expected}\n"
    expect read_file("a") == by_hand
  })
}

test "a replay takes no other option" with scenarios {
  with_game(() => {
    write_file("a", one_round_record)
    other = each("--seed 1", "--level normal", "--watch easy", "--save b", "--resume a")
    run = run_command("--replay a {other}")
    expect run.exit_code == 2 and run.stdout == "" and run.stderr.contains(other.cut(' ').0)
  })
}
