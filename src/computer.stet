// Chooses the computer's move, by asking the player that its level calls for.
import ./ants { Ant }
import ./game { Game, Move }
import ./hasty { is_harmless_cut, is_hastier }
import ./search

pub type Level = hasty | easy | normal | hard

pub fn choose(game: Game, level: Level) -> Move {
  require not game.is_over()
  claim terminates
  claim never panics except ["deep recursion"]  // The search is only as deep as its skill says.
  claim game.refusal(result) is none

  // None of the mover's ants falls. Resting is harmless, so there's always such a move.
  claim if game.after(result) returns next {
    every ant: Ant {
      if ant.team == game.mover() and game.place(ant) is :on(_) {
        next.place(ant) is not :fallen(_)
      }
    }
  }

  // The hasty level passes up no harmless cut, except for one that it likes better.
  claim if level == :hasty {
    every other: Move {
      if is_harmless_cut(game, other) { other == result or is_hastier(game, result, other) }
    }
  }

  match level {
    :hasty => hasty.largest_cut(game) else search.best_move(game, :easy)
    :easy => search.best_move(game, :easy)
    :normal => search.best_move(game, :normal)
    :hard => search.best_move(game, :hard)
  }
}
