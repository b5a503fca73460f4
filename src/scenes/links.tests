// A `save` to a link, which goes ahead only if that leads to the kept file.
import file_details
import io
import system
import server/scenarios { main_host, start_command, write_file }
import ../main { with_game }
import ./setup { all_files, empty_record, one_round_record, reply }

// Each link, what it holds, and the file that it leads to in the end, if it can lead to one.
const links: List<(Text, Text, Text)> = [
  ("l", "a", "a"),
  ("to-l", "l", "a"),
  ("whole-path", "/here/a", "a"),
  ("games/up", "../a", "a"),
  ("games/l", "a", "games/a"),
  ("to-b", "b", "b"),
  ("to-to-b", "to-b", "b"),
  ("inside", "a/b", ""),
  ("nowhere", "gone/a", ""),
  ("as-folder", "a/", ""),
]

fn make_links() {
  var linked = system.FakeDisk.new()
  with Fs, Disk, FileInfo, FileControl = edit linked {
    io.make_folders("games")
    for (link, target, _) in links {
      file_details.make_symlink(system.any_path(target), system.any_path(link))
    }
  }

  main_host().edit_disk(disk => swap(edit disk, edit linked))
}

test "a save to a link goes ahead just if it leads to the kept file, whichever files are missing"
    with scenarios {
  with_game(() => {
    make_links()
    write_file("a", one_round_record)
    if each(true, false) {
      for other in ["b", "games/a"] { write_file(other, one_round_record) }
    }

    var expected = all_files()
    process = start_command("--resume {each("a", "l", "games/up")}")
    _ = reply(process, "look")
    if each(true, false) { scenarios.remove_file("a") }

    (link, _, file) = each(links)
    name = each("", "./") + link
    expect reply(process, "save {name}")
      == if file == "a" {
        "Saved to {name}."
      } else {
        "{name} is already there. Choose another name."
      }

    expect all_files() == expected

    _ = reply(process, "undo")
    expected["a"] = empty_record
    expect all_files() == expected
    process.signal(:kill)
  })
}

test "a link to a kept file that can't be made again isn't called taken, though others are"
    with scenarios {
  with_game(() => {
    make_links()
    write_file("a", one_round_record)
    process = start_command("--resume l")
    _ = reply(process, "look")
    scenarios.remove_file("a")
    main_host().edit_disk(disk => { disk.free_bytes = 0 })
    expect reply(process, "save to-l") == "Couldn't save to to-l.\nCouldn't save to l."
    expect reply(process, "save to-b")
      == "to-b is already there. Choose another name.\nCouldn't save to l."

    main_host().edit_disk(disk => { disk.free_bytes = 1_000_000 })
    expect reply(process, "save l") == "Saved to l."
    expect all_files() == Map.of_pairs([("a", one_round_record)])
    process.signal(:kill)
  })
}
