// Draws the leaf as lines of text. A cut shows as a gap, and a vein has a line for each bite that
// it will take.
import ./ants { Ant, Places, Team, ant_on }
import ./game { Game, round_of, rounds }
import ./grid { Side, Square, border, column_letter, columns, is_stem, name_of, rows, square_at }
import ./leaf { Leaf, step }

const blade = "░"
const stem = "█"

// The leaf and its ants, with the score above and each team's whereabouts below.
pub fn draw(game: Game) -> List<Text> {
  var lines: List<Text> = ["Round {round_of(game.turn)} of {rounds}.  {tally(game)}"]
  lines.append(draw_leaf(game.leaf, game.places))
  for team in Team.all {
    [one, other] = team.members()
    lines.push("{whereabouts(game, one).pad_end(40)}{whereabouts(game, other)}")
  }

  lines
}

pub fn tally(game: Game) -> Text {
  scores = "Red {game.score(:red)}, Black {game.score(:black)}"
  "{scores}.  {game.dropped_count()} dropped, {game.attached_count()} still attached."
}

// The brackets tell the teams apart where there's no color.
pub fn token(ant: Ant) -> Text {
  match ant.team {
    :red => "({ant.initial})"
    :black => "[{ant.initial}]"
  }
}

fn whereabouts(game: Game, ant: Ant) -> Text {
  doing = match game.place(ant) {
    :on(square) => "on {name_of(square)}"
    :homeward(back) => "carrying, {when_back(back)}"
    :fallen(back) => "fallen, {when_back(back)}"
  }

  "{token(ant)} {ant.title} {doing}"
}

fn when_back(turn: Int) -> Text {
  if round_of(turn) > rounds { "out until dusk" } else { "back in round {round_of(turn)}" }
}

// Each square is three characters wide, and the edge on its right is two more.
fn draw_leaf(leaf: Leaf, places: Places) -> List<Text> {
  var lines: List<Text> = [heading()]
  for row in 0..rows {
    var squares = " {row + 1} ", below = "   "
    for column in 0..columns {
      square = square_at(column, row) else panic("off the grid")
      squares += if ant_on(places, square) is some(ant) { token(ant) } else { body(leaf, square) }
      squares += across(leaf, square, :right).repeat(2)
      below += underside(leaf, square) + corner(leaf, square).repeat(2)
    }

    lines.push(squares + "{row + 1}")
    lines.push(below.trim_end())
  }

  lines[lines.size - 1] = heading()
  lines
}

fn heading() -> Text {
  "    " + List.filled_by(columns, column => "{column_letter(column)}").join("    ")
}

// What's left to bite on that side of the square. It's 0 once the square has left the leaf.
fn thickness(leaf: Leaf, square: Square, side: Side) -> Int {
  if leaf.holds(square) and border(square, side) is some(shared) {
    leaf.edges[shared.edge]
  } else {
    0
  }
}

fn body(leaf: Leaf, square: Square) -> Text {
  if not leaf.holds(square) { return "   " }
  if is_stem(square) { return stem.repeat(3) }
  flank(leaf, square, :left) + center(leaf, square) + flank(leaf, square, :right)
}

fn flank(leaf: Leaf, square: Square, side: Side) -> Text {
  if thickness(leaf, square, side) == 0 { blade } else { across(leaf, square, side) }
}

fn center(leaf: Leaf, square: Square) -> Text {
  veined = Side.all.map(side => thickness(leaf, square, side) > 1)
  junction(veined[0], veined[1], veined[2], veined[3])
}

table junction(up: Bool, right: Bool, down: Bool, left: Bool) -> Str {
  true  | true  | true  | true  => "╬"
  true  | true  | true  | false => "╠"
  true  | false | true  | true  => "╣"
  true  | true  | false | true  => "╩"
  false | true  | true  | true  => "╦"
  true  | true  | false | false => "╚"
  true  | false | false | true  => "╝"
  false | true  | true  | false => "╔"
  false | false | true  | true  => "╗"
  true  | false | true  | false => "║"
  _     | _     | _     | _     => "·"
}

// The edge on the square's left or right.
fn across(leaf: Leaf, square: Square, side: Side) -> Text {
  if is_stem(square) and border(square, side) is some(shared) and is_stem(shared.neighbor) {
    return stem
  }

  match thickness(leaf, square, side) {
    0 => " "
    1 => blade
    2 => "═"
    else => "≡"
  }
}

// Only the midrib is thicker than 2, and it never runs up or down.
fn underside(leaf: Leaf, square: Square) -> Text {
  match thickness(leaf, square, :down) {
    0 => "   "
    1 => blade.repeat(3)
    else => "{blade}║{blade}"
  }
}

// The point where four squares meet is left open beside any cut, so that cuts join up into lines.
fn corner(leaf: Leaf, square: Square) -> Str {
  var at = square
  for side in [Side.right, :down, :left, :up] { at = step(leaf.edges, at, side) else return " " }
  if leaf.holds(square) { blade } else { " " }
}
