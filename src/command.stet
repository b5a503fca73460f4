// Reads what the player types, apart from `save`, which is in typed_save.stet.
import unicode
import ./ants { Ant }
import ./game { Action, Game, Move, Refusal }
import ./grid { Side, Square, name_of, square_named }

pub type Command = play(Order) | preview(Order) | undo | hint | look | help | quit

// A move as it's typed. With no square, the ant stays where she is.
pub type Order = rest | send(ant: Ant, to: Square?, bite: Side?)

pub table Mistake | message: Str {
  unknown         | "Begin with an ant, as in `p f3 up`, or type `help`."
  no_order        | "Say where she walks or bites, as in `p f3 up`. To leave, type `quit`."
  bad_order       | "Give a square from a1 to l7, then a side: up, down, left or right."
}

pub fn parse(line: Str) -> Command {
  if line.is_blank() { return :look }
  lowered = line.lower_ascii()
  words = unicode.words(lowered)
  match words {
    ["look"] => :look
    ["undo"] => :undo
    ["hint"] => :hint
    ["help"] | ["?"] => :help
    ["quit"] => :quit
    ["try", ..] => :preview(parse_order(words[1..]))
    else => :play(parse_order(words))
  }
}

fn parse_order(words: [Str]) -> Order {
  if words == ["rest"] { return :rest }
  first = words.first() else fail Mistake.unknown
  ant = Ant.all.first_where(each => is_word_for(first, each.name)) else fail Mistake.unknown
  match words[1..] {
    [] => fail Mistake.no_order
    [word] if square_named(word) is some(to) => :send(ant, to, none)
    [word] => :send(ant, none, parse_side(word))
    [name, word] => :send(ant, square_named(name) else fail Mistake.bad_order, parse_side(word))
    else => fail Mistake.bad_order
  }
}

fn parse_side(word: Str) -> Side {
  Side.all.first_where(side => is_word_for(word, side.name)) else fail Mistake.bad_order
}

// A name may be typed in full, or as its first letter.
fn is_word_for(word: Str, name: Str) -> Bool { word == name or word == name[..1] }

pub fn Order.move(self, game: Game) -> Move {
  // It's the ant, the square and the side that were typed.
  claim match self {
    :rest => succeeds and result == :rest
    :send(ant, some(to), bite) => succeeds and result == :act(Action { ant, to, bite })
    :send(ant, none, bite) => if ant.team == game.mover() and game.place(ant) is :on(to) {
      succeeds and result == :act(Action { ant, to, bite })
    } else {
      fails
    }
  }

  :send(ant, to, bite) = self else return :rest
  if to is some(square) { return :act(Action { ant, to: square, bite }) }
  if ant.team != game.mover() { fail Refusal.not_your_ant }
  :on(here) = game.place(ant) else fail Refusal.away
  :act(Action { ant, to: here, bite })
}

// What a player would type to make this move.
pub fn spell(move: Move) -> Text {
  :act(action) = move else return "rest"
  walk = "{action.ant.name[..1]} {name_of(action.to)}"
  if action.bite is some(side) { "{walk} {side}" } else { walk }
}
