// The record of a game, as plain text: three heading lines, and then each turn of both sides.
import unicode
import ./command
import ./computer { Level }
import ./game { Refusal }
import ./session { Session }
import ./story

const title = "Cut Your Own Sail"

pub fn write(sitting: Session) -> Text {
  var text = "{title}\nleaf {sitting.seed}\nlevel {sitting.level.name}\n"
  for move in sitting.moves() { text.add("{command.spell(move)}\n") }
  text
}

pub type Flaw = no_title | no_leaf | no_level | not_a_move | refused(Refusal)

// Lines are numbered from 1, and blank ones count.
pub data BadLine { number: Int, flaw: Flaw }

pub fn BadLine.message(self) -> Text {
  reason: Text = match @flaw {
    :no_title => "Expected `{title}`."
    :no_leaf => "Expected the leaf's number, as in `leaf 1`."
    :no_level => "Expected `level hasty`, `level easy`, `level normal` or `level hard`."
    :not_a_move => "Expected a move, such as `p f3 up` or `rest`."
    :refused(:not_your_ant) => "It's the other side's turn."  // The usual words are for Red.
    :refused(refusal) => story.explain(refusal)
  }

  "line {@number}: {reason}"
}

// Plays a record's moves by the rules, and returns the session that they lead to.
pub fn read(text: Str, stand_in: Level? = none) -> Session {
  claim if succeeds { result.opening() == Session(result.seed, result.level).story }

  lines = text.lines()
  var number: Size = 0
  if next_words(lines, edit number) != unicode.words(title) {
    fail BadLine { number, flaw: :no_title }
  }

  seed = parse_leaf(next_words(lines, edit number)) else fail BadLine { number, flaw: :no_leaf }
  level = parse_level(next_words(lines, edit number)) else fail BadLine { number, flaw: :no_level }

  var sitting = Session(seed, level, stand_in)
  for at in number..lines.size {
    if lines[at].is_blank() { continue }
    play_line(edit sitting, lines[at]) catch flaw { fail BadLine { number: at + 1, flaw } }
  }

  sitting
}

// Moves on to the next line that isn't blank, or else to an empty one just past the end.
fn next_words(lines: [Str], edit number: Size) -> List<Str> {
  while number < lines.size and lines[number].is_blank() { number += 1 }
  line = lines.get(number) else ""
  number += 1
  unicode.words(line)
}

fn parse_leaf(words: [Str]) -> Int? {
  ["leaf", seed] = words else return none
  seed.to_int()
}

fn parse_level(words: [Str]) -> Level? {
  ["level", name] = words else return none
  Level.from_name(name)
}

fn play_line(edit sitting: Session, line: Str) {
  claim sitting.opening() == (old sitting).opening()
  claim sitting.seed == (old sitting).seed and sitting.level == (old sitting).level

  wish = command.parse(line) catch _ { fail Flaw.not_a_move }
  :play(order) = wish else fail Flaw.not_a_move
  _ = sitting.play(order.move(sitting.story.game)) catch refusal { fail Flaw.refused(refusal) }
}
