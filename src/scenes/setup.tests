// What the tests of main share: games to start from, what they print, and ways to look at a run.
import server/scenarios { CommandResult, HostProcess, becomes_true, main_host }
import ../computer { Level }
import ../helpers
import ../session { Session }

// Most tests play this game on leaf 1, in which Black's moves are the easy level's own.
pub const one_round = "p e3 up, y c2 down"
pub const two_rounds = "{one_round}, p e3 right, z b3 up"
pub const empty_record = record_of(1, "")
pub const one_round_record = record_of(1, one_round)
pub const two_round_record = record_of(1, two_rounds)

// On leaf 122, this ends with a steal that leaves both of Red's ants away.
pub const until_red_is_away =
  "p d2 right, y e6 up, q c3 up, y e6 right, p d2 down, y c6 up, p c2 down, y d6 up, q c6 up"

// All sixty turns of a game on leaf 3.
pub const whole_game = """
  q c2 down, y c6 up, q b2 down, y b6 up, q c2 right, y c6 right
  q c1 right, y c7 right, p d2 down, z d5 up, p d2 down, z f6 up
  p e2 down, y e5 up, q f3 up, z f6 right, q f2 right, y e5 right
  rest, y d5 left, rest, y d5 left, q f5 up, rest
  p g4 down, rest, p h4 down, y g3 down, p i5 up, y j3 left
  q f5 up, y j5 right, p i5 right, z g4, rest, z i4 right
  rest, z j4 left, q g4 left, rest, p g3 left, rest
  q f4 right, y e3 down, q g4 left, y f3 down, rest, y e3 left
  rest, z d4 up, p c3 down, z c5 up, q b4 up, y c4 down
  q b5 up, y e4 right, p c3 down, y e4 right, rest, y f4 left
  """

// Moves are spelled as in a record, with a comma or a new line between them: "p e3 up, rest".
fn turns_in(moves: Str) -> List<Text> { moves.replace(", ", "\n").lines().map(turn => "{turn}") }

pub fn first_turns(moves: Str, count: Size) -> Text { turns_in(moves)[..count].join(", ") }

// The record of these moves. It's built without src/record.stet, so that it can check that.
pub fn record_of(seed: Int, moves: Str, level: Level = :easy) -> Text {
  var text = "Cut Your Own Sail\nleaf {seed}\nlevel {level.name}\n"
  for turn in turns_in(moves) { text.add("{turn}\n") }
  text
}

// The game after these moves, to compare with what main shows.
pub fn after(seed: Int, moves: Str, level: Level = :easy) -> Session {
  var sitting = Session(seed, level)
  for turn in turns_in(moves) { _ = sitting.play(helpers.move(turn)) }
  sitting
}

pub const prompt = "Your move, such as `p f3 up`, or `hint` or `help`:"

// Most tests keep their game in a file named a.
pub const let_go = "a was changed by something else, so it's no longer kept."

pub fn greeting(seed: Int, level: Level = :easy) -> Text {
  """
    Cut Your Own Sail: leaf {seed}, against the {level.name} computer.
    You are Red, (P) and (Q). Stand on a piece of up to 4 cells, and cut it free.
    """
}

pub fn board(sitting: Session) -> Text { sitting.board().join("\n") }
pub fn closing(sitting: Session) -> Text { sitting.closing().join("\n") }

// A run that prints just these lines, and succeeds.
pub fn printing(lines: Str) -> CommandResult { CommandResult { exit_code: 0, stdout: "{lines}\n" } }

// Types a line, and returns all that's printed before the next prompt.
pub fn reply(process: HostProcess, line: Str) -> Text {
  expect becomes_true(1s, () => process.stdout().ends_with("{prompt}\n"))
  seen = process.stdout().size
  process.type_text("{line}\n")
  expect becomes_true(1s, () => process.stdout()[seen..].ends_with("{prompt}\n"))
  process.stdout()[seen..].trim_suffix("\n{prompt}\n")
}

// Every file on the disk, by its name as `system.decode_file_name` spells it.
pub fn all_files() -> Map<Text, Text> {
  var found = Map<Text, Text>()
  main_host().edit_disk(disk => {
    for name, contents in disk.files { found[name] = contents.utf8_lossy() }
  })

  found
}
