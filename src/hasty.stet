// Finds the cut that the hasty level can't resist. It doesn't look ahead.
import ./game { Action, Game, Move, drops_own_ant, is_allowed }
import ./grid { Side, column_of, row_of }

// The move is allowed, sets some cells free, and drops none of the mover's ants.
pub spec fn is_harmless_cut(game: Game, move: Move) -> Bool {
  move is :act(action)
    and action.bite is not none
    and is_allowed(game, move)
    and game.after(move) returns next
    and next.attached_count() < game.attached_count()
    and not drops_own_ant(game, next)
}

// The first bite leaves fewer cells attached, or else wins the tie.
pub spec fn is_hastier(game: Game, first: Move, second: Move) -> Bool {
  (:act(one), :act(other)) = (first, second) else return false
  (some(side), some(other_side)) = (one.bite, other.bite) else return false
  game.after(first) returns next and game.after(second) returns other_next and {
    if next.attached_count() != other_next.attached_count() {
      next.attached_count() < other_next.attached_count()
    } else if next.score(one.ant.team) != other_next.score(one.ant.team) {
      next.score(one.ant.team) > other_next.score(one.ant.team)
    } else if one.ant != other.ant {
      one.ant is :pip | :yara
    } else if column_of(one.to) != column_of(other.to) {
      column_of(one.to) < column_of(other.to)
    } else if row_of(one.to) != row_of(other.to) {
      row_of(one.to) < row_of(other.to)
    } else {
      (side, other_side) is (:up, :right | :down | :left) | (:right, :down | :left) | (:down, :left)
    }
  }
}

// Returns the harmless move that frees the most cells, or none if no harmless move frees any.
pub fn largest_cut(game: Game) -> Move? {
  claim if result is some(move) { game.refusal(move) is none and is_harmless_cut(game, move) }
  claim every other: Move {
    if is_harmless_cut(game, other) {
      result is some(move) and (other == move or is_hastier(game, move, other))
    }
  }

  var cuts = List<Cut>()
  moves = game.moves()
  for at, move in moves {
    invariant every cut in cuts { is_harmless_and_counted_right(cut, game) }
    invariant every tried in moves[..at] {
      if is_harmless_cut(game, tried) {
        any cut in cuts { tried == :act(cut.action) }
      }
    }

    :act(action) = move else continue
    side = action.bite else continue
    next = game.after(move) catch _ { panic("a listed move was refused") }
    cells = game.attached_count() - next.attached_count()
    if cells > 0 and not drops_own_ant(game, next) {
      cuts.push(Cut { action, side, cells, score: next.score(game.mover()) })
    }
  }

  :act(try cuts.min_by(cut => cut.rank())?.action)
}

// A bite that frees some cells, and the score that it leaves the biter's team with.
type Cut { action: Action, side: Side, cells: Size, score: Size }

spec fn is_harmless_and_counted_right(cut: Cut, game: Game) -> Bool {
  is_harmless_cut(game, :act(cut.action))
    and cut.action.bite == cut.side
    and game.after(:act(cut.action)) returns next
    and cut.cells == game.attached_count() - next.attached_count()
    and cut.score == next.score(cut.action.ant.team)
}

// The best cut has the lowest rank. Ants, squares and sides are numbered in the order of
// preference.
fn Cut.rank(self) -> (Int, Int, Int, Int, Int) {
  (-@cells, -@score, Int(@action.ant), @action.to, Int(@side))
}
