// Why a piece is shared out fairly, and no cell is lost from the counts.
part of game

spec fn harvest(fates: Fates, team: Team) -> Int {
  fates.count(fate => fate is some(:carried(ant, _)) and ant.team == team)
}

// The only new sails are those of the piece's riders, and each counts for its own team.
spec fn loads_only_riders(before: Fates, after: Fates, piece: Piece, turn: Turn) -> Bool {
  (every ant: Ant {
    every other: Turn {
      if other != turn or not piece.is_carried() or not piece.riders.has(ant) {
        load(after, ant, other) == load(before, ant, other)
      }
    }
  })
    and (every team: Team {
      harvest(after, team) == harvest(before, team) + team_load(after, team, turn)
    })
}

// Where in a piece's cells the run of the rider with that rank begins.
spec fn run_start(piece: Piece, rank: Int) -> Int {
  (rank * piece.cells.size).ceil_div(max(piece.riders.size, 1))
}

// How much of that run comes before a position.
spec fn run_before(at: Int, piece: Piece, rank: Int) -> Int {
  min(at, run_start(piece, rank + 1)) - min(at, run_start(piece, rank))
}

proof fn same_cells_count_the_same(one: Game, other: Game) {
  require every square: Square { (one.fates[square] is none) == (other.fates[square] is none) }
  claim counted(one) == counted(other)
}
