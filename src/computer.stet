// Chooses the computer's move, by an alpha-beta search of the most promising few at each turn.
// The hasty level only searches if it can't cut a piece free.
import ./ants { Ant, Team }
import ./game { Action, Game, Move, is_allowed, strength }
import ./grid { Side, column_of, row_of }
import ./outlook
import ./plans { Plan }

// `depth` is the turns that it looks ahead, and `width` the moves that it follows up at the first.
pub table Level | depth: Int | width: Int | wariness: F64 {
  hasty         | 1          | 1          | 0.0
  easy          | 1          | 1          | 0.0
  normal        | 2          | 12         | 0.8
  hard          | 4          | 12         | 0.8
}

// The moves that are followed up at each later turn.
const reply_width = 4

// How much a move's worth at a glance counts, beside what the search foresees. Without it, the
// computer puts off a steal that seems to keep, and the rival escapes by a move it didn't follow
// up.
const haste = 0.5

// What it costs to wait when there's progress to be made. A rival who could answer that progress
// makes waiting look best on every turn, so this is more than any piece is worth. It's less than a
// win, so that the computer still waits if the alternative is to lose the game.
const waiting_cost = outlook.victory / 2.0

pub fn choose(game: Game, level: Level) -> Move {
  require not game.is_over()
  claim terminates
  claim never panics except ["deep recursion"]  // It's only as deep as the level's `depth`.
  claim game.refusal(result) is none

  // None of the mover's ants falls. Resting is harmless, so there's always such a move.
  claim if game.after(result) returns next {
    every ant: Ant {
      if ant.team == game.mover() and game.place(ant) is :on(_) {
        next.place(ant) is not :fallen(_)
      }
    }
  }

  // The hasty level passes up no harmless cut, except for one that it likes better.
  claim if level == :hasty {
    every other: Move {
      if is_harmless_cut(game, other) { other == result or is_hastier(game, result, other) }
    }
  }

  if level == :hasty and largest_cut(game) is some(move) { return move }

  search = Search { team: game.mover(), level, plans: plans.find(game.leaf, 2 * strength) }
  options = search.options(game, level.width)
  standstill = search.glance(game.after(:rest) catch _ { panic("a rest was refused") })
  can_progress = options.any(option => option.worth > standstill)
  var best = Move.rest, best_worth = -F64.infinity()
  for option in options {
    invariant if game.after(best) returns next { not drops_own_ant(game, next) }

    is_waiting = option.worth <= standstill and not is_bite(option.move)
    in_hand = haste * option.worth - if is_waiting and can_progress { waiting_cost } else { 0.0 }
    to_beat = best_worth - in_hand
    foreseen = search.foresee(option, level.depth - 1, to_beat, F64.infinity())
    if foreseen > to_beat {
      best = option.move
      best_worth = in_hand + foreseen
    }
  }

  best
}

// The move is allowed, sets some cells free, and drops none of the mover's ants.
spec fn is_harmless_cut(game: Game, move: Move) -> Bool {
  move is :act(action)
    and action.bite is not none
    and is_allowed(game, move)
    and game.after(move) returns next
    and next.attached_count() < game.attached_count()
    and not drops_own_ant(game, next)
}

// The first bite leaves fewer cells attached, or else wins the tie.
spec fn is_hastier(game: Game, first: Move, second: Move) -> Bool {
  (:act(one), :act(other)) = (first, second) else return false
  (some(side), some(other_side)) = (one.bite, other.bite) else return false
  game.after(first) returns next and game.after(second) returns other_next and {
    if next.attached_count() != other_next.attached_count() {
      next.attached_count() < other_next.attached_count()
    } else if next.score(one.ant.team) != other_next.score(one.ant.team) {
      next.score(one.ant.team) > other_next.score(one.ant.team)
    } else if one.ant != other.ant {
      one.ant is :pip | :yara
    } else if column_of(one.to) != column_of(other.to) {
      column_of(one.to) < column_of(other.to)
    } else if row_of(one.to) != row_of(other.to) {
      row_of(one.to) < row_of(other.to)
    } else {
      (side, other_side) is (:up, :right | :down | :left) | (:right, :down | :left) | (:down, :left)
    }
  }
}

// Returns the harmless move that frees the most cells, or none if no harmless move frees any.
fn largest_cut(game: Game) -> Move? {
  claim if result is some(move) { game.refusal(move) is none and is_harmless_cut(game, move) }
  claim every other: Move {
    if is_harmless_cut(game, other) {
      result is some(move) and (other == move or is_hastier(game, move, other))
    }
  }

  var cuts = List<Cut>()
  moves = game.moves()
  for at, move in moves {
    invariant every cut in cuts { describes(cut, game) }
    invariant every tried in moves[..at] {
      if is_harmless_cut(game, tried) {
        any cut in cuts { tried == :act(cut.action) }
      }
    }

    :act(action) = move else continue
    side = action.bite else continue
    next = game.after(move) catch _ { panic("a listed move was refused") }
    cells = game.attached_count() - next.attached_count()
    if cells > 0 and not drops_own_ant(game, next) {
      cuts.push(Cut { action, side, cells, score: next.score(game.mover()) })
    }
  }

  :act(try cuts.min_by(cut => cut.rank())?.action)
}

// A bite that frees some cells, and the score that it leaves the biter's team with.
type Cut { action: Action, side: Side, cells: Size, score: Size }

spec fn describes(cut: Cut, game: Game) -> Bool {
  is_harmless_cut(game, :act(cut.action))
    and cut.action.bite == cut.side
    and game.after(:act(cut.action)) returns next
    and cut.cells == game.attached_count() - next.attached_count()
    and cut.score == next.score(cut.action.ant.team)
}

// The best cut has the lowest rank. Ants, squares and sides are numbered in the order of
// preference.
fn Cut.rank(self) -> (Int, Int, Int, Int, Int) {
  (-@cells, -@score, Int(@action.ant), @action.to, Int(@side))
}

fn is_bite(move: Move) -> Bool { move is :act(action) and action.bite is not none }

fn drops_own_ant(before: Game, after: Game) -> Bool {
  before.mover()
    .members()
    .any(ant => before.place(ant) is :on(_) and after.place(ant) is :fallen(_))
}

// Every worth in a search is as `team` sees it.
type Search { team: Team, level: Level, plans: List<Plan> }

// A move, the game that it leads to, and what that seems to be worth at a glance.
type Option { move: Move, next: Game, worth: F64 }

fn Search.glance(self, game: Game) -> F64 { outlook.worth(game, @team, @plans, @level.wariness) }

// Returns the moves that look best for the mover, best first. A rival may give up her own ant to
// bring down ours, so only our own moves have to be harmless.
fn Search.options(self, game: Game, width: Int) -> List<Option> {
  claim every option in result {
    if game.refusal(option.move) returns reason { reason is none }
  }

  claim if game.mover() == @team {
    every option in result {
      if game.after(option.move) returns next { not drops_own_ant(game, next) }
    }
  }

  is_ours = game.mover() == @team
  var options = List<Option>()
  for move in game.moves() {
    next = game.after(move) catch _ { panic("a listed move was refused") }
    if is_ours and drops_own_ant(game, next) { continue }
    worth = @glance(next)
    at = options.partition_point(other => if is_ours {
      other.worth >= worth
    } else {
      other.worth <= worth
    })

    if at < width {
      options.insert(at, Option { move, next, worth })
      options.truncate(width)
    }
  }

  options
}

// Returns what an option is worth after `depth` more turns, or else the bound that it's beyond.
fn Search.foresee(self, option: Option, depth: Size, floor: F64, ceiling: F64) -> F64 {
  decreases depth

  if depth == 0 or option.next.is_over() { return option.worth }
  is_ours = option.next.mover() == @team
  var low = floor, high = ceiling
  for reply in @options(option.next, reply_width) {
    worth = @foresee(reply, depth - 1, low, high)
    if is_ours { low = max(low, worth) } else { high = min(high, worth) }
    if low >= high { break }
  }

  if is_ours { low } else { high }
}
