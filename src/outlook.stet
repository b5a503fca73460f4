// Guesses how well a team stands, in cells. Only the computer's skill depends on this.
//
// Effort is counted in steps, with a turn as three, so that each step toward a piece is progress.
import ./ants { Ant, Team, can_pass, free_stem_square, steps_per_turn }
import ./game { Game, Turn, rounds, strength }
import ./grid { Side, Square, square_count }
import ./leaf { Leaf, step }
import ./plans { Plan }

// A piece that's one more step away is worth this much of what it would be.
const patience = 0.95

// A rival's cell counts for less than one of our own. Otherwise a shared piece would be worth
// nothing, and the computer would sit still whenever a rival was near.
const envy = 0.5

// How likely a rival is to board a piece that she can reach before it's free.
const boarding_chance = 0.15

// What a win is worth, on top of its cells.
pub const victory = 100.0

// What it costs a team to be without an ant for a turn.
const absence_cost = 0.1

// Returns the team's lead, counting the best piece that each side could cut next. `wariness` says
// how much it cares about the rival's next piece, from 0 to 1.
pub fn worth(game: Game, team: Team, plans: [Plan], wariness: F64) -> F64 {
  (score, rival_score) = (F64(game.score(team)), F64(game.score(team.rival())))
  harvest = score - envy * rival_score
  if game.is_over() {
    return harvest + victory * F64((game.score(team) - game.score(team.rival())).sign())
  }

  us = Crew(game, team)
  them = Crew(game, team.rival())
  var ours = Prospects {}, theirs = Prospects {}
  for plan in plans {
    bites = plan.bites_left(game.leaf) else continue
    ours.consider(plan, promise(game.leaf, plan, bites, us, them))
    theirs.consider(plan, promise(game.leaf, plan, bites, them, us))
  }

  absences = F64(us.turns_missed() - them.turns_missed())
  harvest + ours.worth() - wariness * envy * theirs.worth() - absence_cost * absences
}

// The worth of a team's best piece, and of the best that one ant could carry alone.
type Prospects { best: F64 = 0.0, best_alone: F64 = 0.0 }

fn Prospects.consider(edit self, plan: Plan, worth: F64) {
  @best = max(@best, worth)
  if plan.cells.size <= strength { @best_alone = max(@best_alone, worth) }
}

// The smaller piece counts for a little, so that an ant keeps busy while her partner is held up.
fn Prospects.worth(self) -> F64 { 0.8 * @best + 0.2 * @best_alone }

// What a piece is worth to a team that sets out to cut it.
fn promise(leaf: Leaf, plan: Plan, bites: Size, crew: Crew, rivals: Crew) -> F64 {
  [one, other] = crew.journeys
  travel = min(approach(leaf, plan, one, other), approach(leaf, plan, other, one))
  effort = steps_per_turn * bites + travel
  if effort > steps_per_turn * crew.turns_left { return 0.0 }
  carriers = F64(plan.cells.size.ceil_div(strength))
  var stowaways = 0.0
  for rival in rivals.journeys {
    steps = rival.steps_onto(plan)
    if steps == 0 {
      stowaways += 1.0
    } else if steps <= effort - steps_per_turn {
      stowaways += boarding_chance
    }
  }

  share = (carriers - envy * stowaways) / (carriers + stowaways)
  F64(plan.cells.size) * max(share, 0.0) * patience.powi(effort)
}

// The effort of getting one ant to the outline, and the other aboard if the piece needs them both.
fn approach(leaf: Leaf, plan: Plan, biter: Journey, helper: Journey) -> Int {
  // She walks for free on the turn of her first bite.
  walk = max(biter.steps_to_outline(leaf, plan) - steps_per_turn, 0)
  if plan.cells.size <= strength { walk } else { walk + helper.steps_onto(plan) }
}

type Crew { journeys: [Journey; 2], turns_left: Turn }

fn Crew.new(game: Game, team: Team) -> Crew {
  [one, other] = team.members()
  Crew {
    journeys: [Journey(game, one), Journey(game, other)],
    turns_left: (2 * rounds - game.turn + Int(game.mover() == team)) / 2,
  }
}

fn Crew.turns_missed(self) -> Int { @journeys.sum(journey => journey.wait) }

// The turns that an ant has still to miss, and then her steps to each square.
type Journey { wait: Turn, steps: [Steps; square_count] }

fn Journey.new(game: Game, ant: Ant) -> Journey {
  (wait, start) = match game.place(ant) {
    :on(square) => (0, square)
    :homeward(back) | :fallen(back) => ((back - game.turn) / 2, free_stem_square(game.places))
  }

  Journey { wait, steps: steps_from(game, ant, start) }
}

fn Journey.steps_onto(self, plan: Plan) -> Int {
  var nearest = unreachable
  for cell in plan.cells { nearest = min(nearest, @steps[cell]) }
  steps_per_turn * @wait + nearest
}

fn Journey.steps_to_outline(self, leaf: Leaf, plan: Plan) -> Int {
  var nearest = unreachable
  for door in plan.outline {
    if leaf.edges[door.edge] > 0 { nearest = min(nearest, @steps[door.cell]) }
  }

  steps_per_turn * @wait + nearest
}

// No walk is this long.
const unreachable = square_count

type Steps = Int where 0 <= it <= unreachable

// A square that a rival bars the way to is unreachable, and so is one that another ant is on.
// Otherwise the computer would wait for a piece that seems close, and that no move brings closer.
fn steps_from(game: Game, ant: Ant, start: Square) -> [Steps; square_count] {
  var steps: [Steps; square_count] = [unreachable; square_count]
  var queue = [start; square_count], queued = 1, at = 0
  steps[start] = 0
  while at < queued {
    invariant queued == steps.count(each => each < unreachable)
    invariant every rank in 0..queued { steps[queue[rank]] <= rank }

    square = queue[at]
    at += 1
    for side in Side.all {
      invariant queued == steps.count(each => each < unreachable)

      next = step(game.leaf.edges, square, side) else continue
      if steps[next] < unreachable or not can_pass(game.places, ant, next) { continue }
      steps[next] = steps[square] + 1
      queue[queued] = next
      queued += 1
    }
  }

  for other in Ant.all {
    if other != ant and game.place(other) is :on(taken) { steps[taken] = unreachable }
  }

  steps
}
