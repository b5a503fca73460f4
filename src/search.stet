// Finds a good move, by an alpha-beta search of the most promising few at each turn.
import ./ants { Team }
import ./game { Game, Move, drops_own_ant, strength }
import ./outlook
import ./plans { Plan }

// `depth` is the turns that it looks ahead, and `width` the moves that it follows up at the first.
pub table Skill | depth: Int | width: Int | wariness: F64 {
  easy          | 1          | 1          | 0.0
  normal        | 2          | 12         | 0.8
  hard          | 4          | 12         | 0.8
}

// The moves that are followed up at each later turn.
const reply_width = 4

// How much a move's worth at a glance counts, beside what the search foresees. Without it, the
// computer puts off a steal that seems to keep, and the rival escapes by a move it didn't follow
// up.
const glance_weight = 0.5

// What it costs to wait when there's progress to be made. A rival who could answer that progress
// makes waiting look best on every turn, so this is more than any piece is worth. It's less than a
// win, so that the computer still waits if the alternative is to lose the game.
const waiting_cost = outlook.victory / 2.0

pub fn best_move(game: Game, skill: Skill) -> Move {
  require not game.is_over()
  claim game.refusal(result) is none
  claim if game.after(result) returns next { not drops_own_ant(game, next) }

  search = Search { team: game.mover(), skill, plans: plans.find(game.leaf, 2 * strength) }
  options = search.options(game, skill.width)
  standstill = search.glance(game.after(:rest) catch _ { panic("a rest was refused") })
  can_progress = options.any(option => option.worth > standstill)
  var best = Move.rest, best_worth = -F64.infinity()
  for option in options {
    invariant if game.after(best) returns next { not drops_own_ant(game, next) }

    is_waiting = option.worth <= standstill and not is_bite(option.move)
    in_hand = glance_weight * option.worth
      - if is_waiting and can_progress { waiting_cost } else { 0.0 }
    to_beat = best_worth - in_hand
    foreseen = search.foresee(option, skill.depth - 1, to_beat, F64.infinity())
    if foreseen > to_beat {
      best = option.move
      best_worth = in_hand + foreseen
    }
  }

  best
}

fn is_bite(move: Move) -> Bool { move is :act(action) and action.bite is not none }

// Every worth in a search is as `team` sees it.
type Search { team: Team, skill: Skill, plans: List<Plan> }

// A move, the game that it leads to, and what that seems to be worth at a glance.
type Option { move: Move, next: Game, worth: F64 }

fn Search.glance(self, game: Game) -> F64 { outlook.worth(game, @team, @plans, @skill.wariness) }

// Returns the moves that look best for the mover, best first. A rival may give up her own ant to
// bring down ours, so only our own moves have to be harmless.
fn Search.options(self, game: Game, width: Int) -> List<Option> {
  claim every option in result {
    if game.refusal(option.move) returns reason { reason is none }
  }

  claim if game.mover() == @team {
    every option in result {
      if game.after(option.move) returns next { not drops_own_ant(game, next) }
    }
  }

  is_ours = game.mover() == @team
  var options = List<Option>()
  for move in game.moves() {
    next = game.after(move) catch _ { panic("a listed move was refused") }
    if is_ours and drops_own_ant(game, next) { continue }
    worth = @glance(next)
    at = options.partition_point(other => if is_ours {
      other.worth >= worth
    } else {
      other.worth <= worth
    })

    if at < width {
      options.insert(at, Option { move, next, worth })
      options.truncate(width)
    }
  }

  options
}

// Returns what an option is worth after `depth` more turns, or else the bound that it's beyond.
fn Search.foresee(self, option: Option, depth: Size, floor: F64, ceiling: F64) -> F64 {
  decreases depth

  if depth == 0 or option.next.is_over() { return option.worth }
  is_ours = option.next.mover() == @team
  var low = floor, high = ceiling
  for reply in @options(option.next, reply_width) {
    worth = @foresee(reply, depth - 1, low, high)
    if is_ours { low = max(low, worth) } else { high = min(high, worth) }
    if low >= high { break }
  }

  if is_ours { low } else { high }
}
