import ./ants { destinations }
import ./grid { is_stem }
import ./helpers { random_positions }

// A slow model of walking, from the README's rules. It spreads a step at a time, and returns the
// steps to each square that the ant could stop on.
fn walks_by_the_rules(game: Game, ant: Ant, start: Square) -> Map<Square, Int> {
  others = Ant.all.filter(other => other != ant)
  var walks = Map.of_pairs([(start, 0)]), frontier: List<Square> = [start], taken = 0
  while not frontier.is_empty() {
    taken += 1
    for square in replace(edit frontier, []) {
      for next in Side.all.filter_map(side => step(game.leaf.edges, square, side)) {
        has_rival = others.any(other => other.team != ant.team and game.place(other) == :on(next))
        if walks.has(next) or (has_rival and not is_stem(next)) { continue }
        walks[next] = taken
        frontier.push(next)
      }
    }
  }

  walks.retain((square, _) => others.all(other => game.place(other) != :on(square)))
  walks
}

test "the computer counts on just the walks that the rules allow" (seed: u32, is_ragged: Bool) {
  for game in random_positions(seed, is_ragged) {
    for ant in Ant.all {
      start = if game.place(ant) is :on(square) { square } else { free_stem_square(game.places) }
      walks = walks_by_the_rules(game, ant, start)
      steps = Journey(game, ant).steps
      for square in 0..square_count { expect steps[square] == (walks.get(square) else unreachable) }
      if game.place(ant) is not :on(_) { continue }
      expect destinations(game.leaf, game.places, ant).sorted()
        == walks.keys().filter(square => steps[square] <= steps_per_turn).sorted()
    }
  }
}
