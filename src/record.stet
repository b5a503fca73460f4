// The record of a game, as plain text: three heading lines, and then each turn of both sides.
import ./command
import ./session { Session }

const title = "Cut Your Own Sail"

pub fn write(sitting: Session) -> Text {
  var text = "{title}\nleaf {sitting.seed}\nlevel {sitting.level.name}\n"
  for move in sitting.moves() { text.add("{command.spell(move)}\n") }
  text
}
