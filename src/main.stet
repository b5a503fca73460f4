import cli
import io
import system
import terminal
import ./computer { Level }
import ./keeper { File, Keeper, Trouble }
import ./paint
import ./session { Session }
import ./typed_save

// Cut Your Own Sail: a cutting game for leafcutter ants. Type `help` in the game for its rules.
// There, `undo` takes back a move, and `save FILE` keeps the game.
data Options {
  seed: Int?,         // grow this leaf, and not a random one
  level: Level?,      // how well the computer plays, normal by default
  watch: Level?,      // let the computer play Red too, at this level
  save: cli.File?,    // keep the game's record in this new file
  resume: cli.File?,  // go on with the game in this record, and keep it up to date
  replay: cli.File?,  // show the game in this record, and do nothing else
}
  where resume is none or seed is none, "--seed can't be used with --resume",
    resume is none or level is none, "--level can't be used with --resume",
    replay is none
      or (seed is none and level is none and watch is none and save is none and resume is none),
    "--replay can't be used with --seed, --level, --watch, --save or --resume"

Options is cli.Cli {
  seed as "--seed N",
  level as "--level",
  watch as "--watch",
  save as "--save FILE",
  resume as "--resume FILE",
  replay as "--replay FILE"
}

// A seed that the program picks is short enough to type again.
const random_seeds = 100_000

fn print_lines(lines: [Text]) {
  has_color = terminal.palette(:output) is :ansi16 | :ansi256 | :true_color
  for line in lines {
    Console.print(if has_color { paint.in_color(line) } else { line })
  }
}

// Brings the kept file up to date. If something else has changed it, that's always reported.
fn keep_up(edit saves: Keeper, sitting: Session, reports_failure: Bool = true) {
  saves.update(sitting) catch trouble {
    if reports_failure or trouble is :changed(_) { Console.print(trouble.message()) }
  }
}

fn answer(typed: [u8], edit sitting: Session, edit saves: Keeper) {
  proved require not sitting.is_over() and sitting.awaits_player()

  if typed_save.answer(typed, edit saves, sitting) is some(outcome) {
    Console.print(outcome)  // It gets no color, since a file's name may look like an ant.
  } else {
    print_lines(sitting.answer(typed.utf8_lossy()))
  }
}

fn play(edit sitting: Session, edit saves: Keeper) {
  var input = io.stdin()
  if not sitting.is_over() { print_lines(sitting.board()) }
  while not sitting.is_over() {
    if sitting.awaits_player() {
      keep_up(edit saves, sitting)
      Console.print("Your move, such as `p f3 up`, or `hint` or `help`:")
      typed = input.read_line() else break
      answer(typed, edit sitting, edit saves)
    } else {
      print_lines(sitting.play_computer())

      // A failed write isn't worth reporting here, since the next turn or the closing tries again.
      if sitting.is_watched() { keep_up(edit saves, sitting, reports_failure: false) }
    }
  }

  keep_up(edit saves, sitting)
  print_lines(sitting.closing())
}

fn named(file: cli.File) -> File { File { name: file.text(), path: file.path() } }

// Starts or resumes a game. It prints nothing, so that trouble here leaves standard output empty.
fn sit_down(options: Options, edit saves: Keeper) -> Session {
  sitting = if options.resume is some(file) {
    saves.resume(named(file), options.watch)
  } else {
    Session(options.seed else Random.below(random_seeds), options.level else :normal, options.watch)
  }

  if options.save is some(file) { saves.save(named(file), sitting) }
  sitting
}

fn refuse(reason: Str) -> u8 { io.report(1, "sail: {system.unquoted_line(reason)}") }

fn main() -> u8 {
  claim never panics except ["deep recursion"]  // Only the computer's search recurses.

  // A file is only ever written whole: under a name that was free, or in place of the kept one.
  claim never uses files except [files.read, io.save_new, keeper.overwrite]
  claim never uses keeper.overwrite except [Keeper.save, Keeper.update]

  options = cli.read<Options>("sail") catch e { return cli.report(e) }
  if options.replay is some(file) {
    recorded = keeper.load(named(file)) catch e { return refuse(e.message()) }
    print_lines(recorded.replay())
    return 0
  }

  var saves = Keeper()
  var sitting = sit_down(options, edit saves) catch e { return refuse(e.message()) }
  Console.print(sitting.title())
  if not sitting.is_watched() {
    Console.print("You are Red, (P) and (Q). Stand on a piece of up to 4 cells, and cut it free.")
  }

  play(edit sitting, edit saves) catch e { return io.report(1, "sail: {e}") }
  0
}
