// Plays a game's moves, and tells what each one did.
import ./ants { Ant, Team }
import ./game { Action, Game, Move, Piece, Refusal, Turn }
import ./grid { Edge, Side, border, name_of }

pub type Story {
  pub readonly game: Game,
  bites: List<(Team, Edge)> = [],
  // The turns on which a team got cells from a piece that its rival had done more to cut.
  pub readonly steals: List<(Team, Turn)> = [],
}

pub fn Story.new(game: Game) -> Story { Story { game } }

// Plays a move, and returns the lines that tell of it.
pub fn Story.play(edit self, move: Move) -> List<Text> {
  claim fails == ((old @game).refusal(move) is not none)
  claim if fails { identical(self, old self) } else { @game == (old @game).after(move) }

  before = @game
  freed = @game.play(move)
  var lines = List<Text>()
  match move {
    :rest => if before.has_ant_on_leaf(before.mover()) {
      lines.push("{before.mover().title} rests.")
    }
    :act(action) => {
      lines.push(@tell_action(before, action))
      if action.bitten() is some(shared) { @bites.push((action.ant.team, shared.edge)) }
    }
  }

  if freed is some(piece) {
    lines.push("  {@tell_piece(piece, before.turn)}")
    if @thief_of(piece) is some(thief) {
      @steals.push((thief, before.turn))
      lines.push("  A steal for {thief.title}! {thief.rival().title} did most of the cutting.")
    }
  }

  for ant in Ant.all {
    if before.place(ant) is not :on(_) and @game.place(ant) is :on(square) and not @game.is_over() {
      lines.push("{ant.title} is back on the stem, at {name_of(square)}.")
    }
  }

  lines
}

// The story as it would be after a move, or none if that's refused.
pub fn Story.after(self, move: Move) -> Story? {
  var next = copy self
  _ = next.play(move) catch _ { return none }
  next
}

fn Story.tell_action(self, before: Game, action: Action) -> Text {
  (name, square) = (action.ant.title, name_of(action.to))
  has_walked = before.place(action.ant) != :on(action.to)
  shared = action.bitten()
    else return "{name} {if has_walked { "walks to" } else { "waits at" }} {square}."
  opening = if has_walked { "{name} walks to {square} and" } else { "{name}, at {square}," }
  edge = "{square}-{name_of(shared.neighbor)}"
  match @game.leaf.edges[shared.edge] {
    0 => "{opening} cuts {edge}."
    left => "{opening} gnaws the vein at {edge} ({Int(left).with_noun("bite", "bites")} to go)."
  }
}

fn Story.tell_piece(self, piece: Piece, turn: Turn) -> Text {
  cells = piece.cells.size.with_noun("cell", "cells")
  names = in_words(piece.riders.map(ant => "{ant.title}"))
  if piece.riders.is_empty() {
    return "Nobody is on the piece, and it flutters to the ground: {cells} lost."
  }

  if not piece.is_carried() {
    return "Too heavy! A piece of {cells} drops to the ground, with {names} on it."
  }

  if piece.riders.size == 1 {
    return "{names} hoists a sail of {cells}, and sets off home."
  }

  shares = piece.riders.map(ant => "{@game.sail(ant, turn).size} for {ant.title}")
  "A piece of {cells} is torn into sails: {in_words(shares)}."
}

fn in_words(items: [Text]) -> Text {
  if items.size < 2 { return items.join("") }
  "{items[..items.size - 1].join(", ")} and {items[items.size - 1]}"
}

fn Story.thief_of(self, piece: Piece) -> Team? {
  if not piece.is_carried() { return none }
  outline = @outline_of(piece)
  Team.all.first_where(team => {
    piece.riders.any(ant => ant.team == team)
      and @work_on(outline, team) < @work_on(outline, team.rival())
  })
}

// The edges between a piece and what's left of the leaf. Older cuts along it were for other pieces.
fn Story.outline_of(self, piece: Piece) -> List<Edge> {
  piece.cells
    .flat_map(cell => Side.all.filter_map(side => border(cell, side)))
    .filter(shared => @game.leaf.holds(shared.neighbor))
    .map(shared => shared.edge)
}

fn Story.work_on(self, outline: [Edge], team: Team) -> Int {
  @bites.count(((biter, edge)) => biter == team and outline.has(edge))
}

pub table explain(refusal: Refusal) -> Str {
  :game_over       => "The game is over."
  :not_your_ant    => "She isn't one of yours. Your ants are P and Q."
  :away            => "She isn't back on the leaf yet."
  :no_leaf         => "There's no leaf there to stand on."
  :occupied        => "Another ant is standing there."
  :out_of_reach    => "She can't get there in three steps, without crossing a cut or a rival."
  :nothing_to_bite => "There's nothing to bite on that side."
  :stem_too_tough  => "The stem itself is too tough to bite."
}
