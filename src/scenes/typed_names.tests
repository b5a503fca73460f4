// How the name after a typed `save` leads to a file: its bytes, its quotes and a leading ~/.
import shlex
import system
import server/scenarios { read_file, run_command, start_command, write_file }
import ../main { with_game }
import ./setup {
  after, all_files, board, empty_record, one_round, one_round_record, prompt, reply,
  two_round_record,
}

const bad_name = "That name isn't valid UTF-8. Choose another name."

// Characters of each length, among them the ones that stand in for bad bytes, and parts of some.
const name_pieces: List<List<u8>> = [
  concat(["e"]),
  concat(["é"]),
  concat(["\u{fffd}"]),
  concat(["🐜"]),
  concat(["\u{10fee9}"]),
  [0xc3],
  [0xa9],
  [0xff],
  [0xc0, 0xaf],
  [0xed, 0xa0, 0x80],
]

// Most of these mean something to a shell.
const shell_pieces: List<Text> = ["", "a", " ", "\"", "'", "~", "\\", "$HOME", "*"]

test "a name that's typed in Latin-1 is refused, and the same file is still kept" with scenarios {
  with_game(() => {
    name = system.decode_file_name(concat(["caf", [0xe9]]))
    write_file(name, one_round_record)
    run = run_command("--resume {name}", input: concat(["save caf", [0xe9], "\np right\n"]))
    expect run.stdout.contains("{prompt}\n{bad_name}\n{prompt}\n")
    expect read_file(name) == two_round_record and read_file("caf\u{fffd}") is none
  })
}

test "a save goes to a file with just the bytes of the typed name, or to none" with scenarios {
  with_game(() => {
    typed = concat([each(name_pieces), each(name_pieces)])
    write_file("kept", one_round_record)
    run = run_command("--resume kept", input: concat(["save ", typed, "\nundo\n"]))
    if typed.utf8() is some(name) {
      expect run.stdout.lines().has("Saved to {name}.")
      expect all_files() == Map.of_pairs([
        ("kept", one_round_record),
        (system.decode_file_name(typed), empty_record),
      ])
    } else {
      expect run.stdout.lines().has(bad_name)
      expect all_files() == Map.of_pairs([("kept", empty_record)])
    }
  })
}

test "a name that looks like an ant isn't colored like one" with scenarios {
  with_game(() => {
    expect run_command("", input: "save (P)\nquit\n", has_terminal: true).stdout
      .contains("Saved to (P).")
  })
}

test "a name in quotes is the same file as on the command line" with scenarios {
  with_game(() => {
    run = run_command("--seed 1 --level easy", input: "save \"my game\"\np e3 up\nsave 'my game'\n")
    expect run.stdout.count("\nSaved to my game.\n") == 2
    expect all_files() == Map.of_pairs([("my game", one_round_record)])
    expect run_command("--resume \"my game\"").stdout.contains(board(after(1, one_round)))
  })
}

test "any other quote or ~ is part of the name" with scenarios {
  with_game(() => {
    write_file("list.txt", "milk\n")
    process = start_command("--seed 1 --level easy")
    expect reply(process, "save \"\"") == "Say where, as in `save monday.sail`."
    expect reply(process, "save \"list.txt\"") == "list.txt is already there. Choose another name."
    for name in ["pip's", "\"odd", "~old", "café", "caf\u{fffd}"] {
      expect reply(process, "save {name}") == "Saved to {name}." and read_file(name) == empty_record
    }

    expect read_file("list.txt") == "milk\n"
    process.signal(:kill)
  })
}

test "any name can be put in quotes, and then saves what it would on the command line"
    with scenarios {
  set_time_limit(120s)  // There are some two thousand combinations.
  with_game(() => {
    name = "{each(shell_pieces)}{each("", "b")}{each(shell_pieces)}"
    if name.is_empty() { return }
    quote = each("\"", "'")

    // The last home folder has a name that isn't UTF-8.
    (typed_folder, folder): (Str, Text) = each(
      ("", ""),
      ("./~/", "~/"),
      ("~/", "/home/pip/"),
      ("~/games/", "/home/pip/games/"),
      ("~/../zed/", "/home/zed/"),
      ("~/", system.decode_file_name(concat(["/home/zo", [0xeb], "/"]))),
    )
    home = if folder.starts_with("/home/zo") { folder } else { "/home/pip" }
    for list in ["{home}/list.txt", "{folder}list.txt"] { write_file(list, "eggs\n") }

    options = "HOME={home} --seed 1 --level easy"
    _ = run_command("{options} --save {shlex.join([folder + name])}", input: "p e3 up\n")
    expected = all_files()
    expect read_file(folder + name) == one_round_record
    scenarios.remove_file(folder + name)

    run = run_command(options, input: "save {quote}{typed_folder}{name}{quote}\np e3 up\n")
    expect run.stdout.lines().has("Saved to {typed_folder}{name}.") and all_files() == expected
  })
}

test "a name that begins with ~/ is in the home folder" with scenarios {
  with_game(() => {
    write_file("/home/pip/list.txt", "eggs\n")
    process = start_command("HOME=/home/pip --seed 1 --level easy")
    expect reply(process, "save ~/x.sail") == "Saved to ~/x.sail."
    expect reply(process, "save ~/list.txt") == "~/list.txt is already there. Choose another name."
    _ = reply(process, "p e3 up")
    expect read_file("/home/pip/x.sail") == one_round_record

    write_file("/home/pip/x.sail", "")
    expect reply(process, "rest")
      .ends_with("\n~/x.sail was changed by something else, so it's no longer kept.")
    process.signal(:kill)
  })
}

test "with no home folder, a name that begins with ~/ can't be saved to" with scenarios {
  with_game(() => {
    write_file("~/list.txt", "eggs\n")
    run = run_command(
      "{each("", "HOME=")} --seed 1 --level easy --save a",
      input: "save ~/x.sail\np e3 up\n",
    )
    expect run.stdout.contains("{prompt}\nCouldn't save to ~/x.sail.\n{prompt}\n")
    expect all_files() == Map.of_pairs([("~/list.txt", "eggs\n"), ("a", one_round_record)])
  })
}
