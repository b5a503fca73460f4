// The rules of play: whose turn it is, which moves are allowed, and what becomes of a freed piece.
part proofs/game

import ./ants {
  Ant, Place, Places, Team, ant_on, are_apart, can_reach, destinations, free_stem_square,
}
import ./grid { Border, Edge, Side, Square, border, is_stem, square_count }
import ./leaf { Leaf, is_connected, step }

// The most cells that one ant can carry.
pub const strength = 4

// Each team has one turn in a round, and dusk ends the game after the last.
pub const rounds = 30

// The turns of her own team that an ant misses.
pub const turns_to_carry_home = 2
pub const turns_to_climb_back = 6

// The number of turns that have been played.
pub type Turn = Int where 0 <= it <= 2 * rounds

pub fn team_on(turn: Int) -> Team {
  if turn % 2 == 0 { :red } else { :black }
}

pub fn round_of(turn: Int) -> Int { turn / 2 + 1 }

// An ant walks to a square, which may be her own, and may then bite one of its sides.
pub data Action { ant: Ant, to: Square, bite: Side? = none }
pub type Move = rest | act(Action)

pub fn Action.bitten(self) -> Border? { border(@to, try @bite) }

pub type Refusal =
  | game_over
  | not_your_ant
  | away
  | no_leaf
  | occupied
  | out_of_reach
  | nothing_to_bite
  | stem_too_tough

pub type Fate = attached | carried(ant: Ant, turn: Turn) | dropped

// The fate of each cell. It's none for the stem, and for the air around the leaf.
pub type Fates = [Fate?; square_count]

// A piece that has come free, and the ants who were standing on it.
pub data Piece { cells: List<Square>, riders: List<Ant> }

pub fn Piece.is_carried(self) -> Bool { @cells.size <= strength * @riders.size }

pub type Game {
  pub readonly leaf: Leaf,
  pub readonly fates: Fates,
  pub readonly places: Places,
  pub readonly turn: Turn,
}
  // A cell counts as attached exactly as long as it's connected to the stem.
  claim every square: Square {
    (@fates[square] == :attached) == (is_connected(@leaf.edges, square) and not is_stem(square))
  }
  // No ant stands on thin air, or on another ant.
  claim every ant: Ant {
    if @places[Int(ant)] is :on(square) { @leaf.holds(square) }
  }
  claim are_apart(@places)
  // An ant who is away is due within seven rounds, on one of her own team's turns.
  claim every ant: Ant {
    if @places[Int(ant)] is :homeward(back) | :fallen(back) {
      @turn < back <= @turn + 14 and has_turn(ant.team, back)
    }
  }
  // No ant has ever set off with more than four cells, and each sail is from a turn that's past.
  claim every ant: Ant {
    every turn: Turn {
      load(@fates, ant, turn) <= if turn < @turn { 4 } else { 0 }
    }
  }

// The teams alternate, and Red is first.
pub spec fn has_turn(team: Team, turn: Int) -> Bool { (team == :red) == (turn % 2 == 0) }

// The number of cells that an ant set off with on that turn.
pub spec fn load(fates: Fates, ant: Ant, turn: Turn) -> Int {
  fates.count(fate => fate == :carried(ant, turn))
}

pub spec fn team_load(fates: Fates, team: Team, turn: Turn) -> Int {
  match team {
    :red => load(fates, :pip, turn) + load(fates, :quill, turn)
    :black => load(fates, :yara, turn) + load(fates, :zed, turn)
  }
}

// The ants start on the stem. Red moves first, so Black has the two middle places in the line.
pub fn Game.new(leaf: Leaf) -> Game {
  claim result.turn == 0 and result.leaf.edges == leaf.edges
  claim every ant: Ant { result.place(ant) is :on(square) and is_stem(square) }
  claim every square: Square {
    result.fates[square]
      == if leaf.holds(square) and not is_stem(square) { some(Fate.attached) } else { none }
  }

  var fates: Fates = [none; square_count]
  for square in 0..square_count {
    if leaf.holds(square) and not is_stem(square) { fates[square] = :attached }
  }

  var places: Places = [Place.homeward(0); 4]
  for ant in [Ant.pip, :yara, :zed, :quill] { places[Int(ant)] = :on(free_stem_square(places)) }
  Game { leaf, fates, places, turn: 0 }
}

pub fn Game.mover(self) -> Team { team_on(@turn) }
pub fn Game.place(self, ant: Ant) -> Place { @places[Int(ant)] }

pub fn Game.has_ant_on_leaf(self, team: Team) -> Bool {
  team.members().any(ant => @place(ant) is :on(_))
}

// The cells that an ant set off with on that turn.
pub fn Game.sail(self, ant: Ant, turn: Turn) -> List<Square> {
  claim result.size == load(@fates, ant, turn)

  List
    .filled_by(square_count, at => Square(at))
    .filter(square => @fates[square] == :carried(ant, turn))
}

pub fn Game.score(self, team: Team) -> Int {
  claim result == harvest(@fates, team)

  @fates.count(fate => fate is some(:carried(ant, _)) and ant.team == team)
}

pub fn Game.attached_count(self) -> Int { @fates.count(fate => fate is some(:attached)) }
pub fn Game.dropped_count(self) -> Int { @fates.count(fate => fate is some(:dropped)) }

pub fn Game.is_over(self) -> Bool {
  // It ends when each team has had thirty turns, or no cell hangs from the stem, and not before.
  claim result
    == (@turn == 60 or every square: Square { is_stem(square) or not @leaf.holds(square) })

  @turn == 2 * rounds or @attached_count() == 0
}

// Until the game is over, a team may rest. Or one of its ants may walk up to three steps to a
// square that no other ant is on, and bite an uncut edge of it that isn't inside the stem.
pub spec fn is_allowed(game: Game, move: Move) -> Bool {
  if game.is_over() { return false }
  :act(action) = move else return true
  has_turn(action.ant.team, game.turn)
    and can_reach(game.leaf.edges, game.places, action.ant, action.to, 3)
    and (every other: Ant {
      other == action.ant or game.places[Int(other)] != :on(action.to)
    })
    and if action.bite is some(side) {
      step(game.leaf.edges, action.to, side) is some(next)
        and not (is_stem(action.to) and is_stem(next))
    }
}

pub fn Game.refusal(self, move: Move) -> Refusal? {
  claim (result is none) == is_allowed(self, move)

  if @is_over() { return :game_over }
  :act(action) = move else return none
  if action.ant.team != @mover() { return :not_your_ant }
  if @place(action.ant) is not :on(_) { return :away }
  proof ants.walk_stays_on_leaf(@leaf, @places, action.ant, action.to, 3)
  if not @leaf.holds(action.to) { return :no_leaf }
  if ant_on(@places, action.to) is some(other) and other != action.ant { return :occupied }
  if not destinations(@leaf, @places, action.ant).has(action.to) { return :out_of_reach }
  bite_refusal(@leaf, action.to, try action.bite)
}

fn bite_refusal(leaf: Leaf, square: Square, side: Side) -> Refusal? {
  neighbor = step(leaf.edges, square, side) else return :nothing_to_bite
  if is_stem(square) and is_stem(neighbor) { :stem_too_tough } else { none }
}

// Every move that the rules allow now.
pub fn Game.moves(self) -> List<Move> {
  claim every move in result { is_allowed(self, move) }
  claim every move: Move {
    if is_allowed(self, move) { result.has(move) }
  }

  if @is_over() { return [] }
  var moves: List<Move> = [:rest]
  for ant in Ant.all {
    invariant every move in moves { is_allowed(self, move) }
    invariant moves.has(:rest)

    if ant.team != @mover() { continue }
    squares = destinations(@leaf, @places, ant)
    for at, to in squares {
      invariant every action: Action {
        if action.ant == ant and squares[..at].has(action.to) and is_allowed(self, :act(action)) {
          moves.has(:act(action))
        }
      }

      moves.push(:act(Action { ant, to }))
      for tried, side in Side.all {
        invariant every bite in Side.all[..tried] {
          if bite_refusal(@leaf, to, bite) is none { moves.has(:act(Action { ant, to, bite })) }
        }

        if bite_refusal(@leaf, to, side) is none {
          moves.push(:act(Action { ant, to, bite: side }))
        }
      }
    }
  }

  moves
}

// The square has lost its last connection to the stem between these two positions.
pub spec fn came_free(before: Game, after: Game, square: Square) -> Bool {
  is_connected(before.leaf.edges, square) and not is_connected(after.leaf.edges, square)
}

// Where an ant is once the move's walk is done, and before its bite.
pub spec fn walked(game: Game, move: Move, ant: Ant) -> Place {
  if move is :act(action) and action.ant == ant { :on(action.to) } else { game.places[Int(ant)] }
}

pub spec fn bites(move: Move, edge: Edge) -> Bool {
  move is :act(action) and action.bite is some(side) and border(action.to, side)?.edge == edge
}

// The piece's cells divided by its riders, rounded either way.
pub spec fn is_even_share(cells: Int, piece: Piece) -> Bool {
  (cells - 1) * piece.riders.size < piece.cells.size < (cells + 1) * piece.riders.size
}

pub spec fn has_first_pick(rider: Ant, biter: Ant, riders: [Ant]) -> Bool {
  if riders.has(biter) { rider == biter } else { rider.team == biter.team }
}

pub spec fn has_largest_share(fates: Fates, ant: Ant, turn: Turn) -> Bool {
  every other: Ant { load(fates, other, turn) <= load(fates, ant, turn) }
}

// Every second turn between leaving and coming back is one of her own team's.
pub spec fn is_away_for_her_time(place: Place, ant: Ant, left: Turn) -> Bool {
  match place {
    :homeward(back) => has_turn(ant.team, back) and (back - left - 1) / 2 == 2
    :fallen(back) => has_turn(ant.team, back) and (back - left - 1) / 2 == 6
    :on(_) => false
  }
}

// She's on the stem, and each of its squares that's farther into the leaf is taken.
pub spec fn is_back(places: Places, ant: Ant) -> Bool {
  places[Int(ant)] is :on(square) and is_stem(square) and every farther: Square {
    if is_stem(farther) and farther > square {
      any other: Ant { places[Int(other)] == :on(farther) }
    }
  }
}

// Plays one turn, and returns the piece that it set free, if any.
pub fn Game.play(edit self, move: Move) -> Piece? {
  claim terminates
  claim never panics
  claim fails == ((old self).refusal(move) is not none)
  claim if fails { identical(self, old self) } else { @turn == old @turn + 1 }

  // A bite thins its own edge by one, and nothing else changes an edge.
  claim if succeeds {
    every edge: Edge {
      @leaf.edges[edge] == (old @leaf).edges[edge] - Int(bites(move, edge))
    }
  }

  // A cell's fate is decided once, as it comes free.
  claim every square: Square {
    if came_free(old self, self, square) {
      (old @fates)[square] == :attached and @fates[square] is some(:carried(_, _) | :dropped)
    } else {
      @fates[square] == (old @fates)[square]
    }
  }

  // The piece is the cells that came free, and its riders are the ants on them, each listed once.
  claim if succeeds {
    every square: Square {
      came_free(old self, self, square) == (result is some(piece) and piece.cells.has(square))
    }
  }

  claim if succeeds and result is some(piece) {
    (every at in 1..piece.cells.size { piece.cells[at - 1] < piece.cells[at] })
      and (every ant: Ant {
        piece.riders.count_of(ant)
          == Int(walked(old self, move, ant) is :on(square) and piece.cells.has(square))
      })
  }

  // Its riders carry it home if it's no more than four cells each, and otherwise drop with it.
  claim if succeeds and result is some(piece) {
    if piece.cells.size <= 4 * piece.riders.size {
      (every cell in piece.cells {
        @fates[cell] is some(:carried(ant, _)) and piece.riders.has(ant)
      }) and (every ant in piece.riders { @place(ant) is :homeward(_) })
    } else {
      (every cell in piece.cells { @fates[cell] == :dropped })
        and (every ant in piece.riders { @place(ant) is :fallen(_) })
    }
  }

  // Their shares differ by at most one cell.
  claim if succeeds and result is some(piece) and piece.cells.size <= 4 * piece.riders.size {
    every ant in piece.riders { is_even_share(load(@fates, ant, old @turn), piece) }
  }

  // Nobody gets more than the biter if she rides, or else than her teammate if she does.
  claim if succeeds and result is some(piece) and move is :act(action) {
    every ant in piece.riders {
      if has_first_pick(ant, action.ant, piece.riders) { has_largest_share(@fates, ant, old @turn) }
    }
  }

  // A team's score grows by just what its own ants set off with.
  claim if succeeds {
    every team: Team {
      @score(team) == (old self).score(team) + team_load(@fates, team, old @turn)
    }
  }

  // A rider misses two of her team's turns if she carries, and six if she falls.
  claim if succeeds and result is some(piece) {
    every ant in piece.riders { is_away_for_her_time(@place(ant), ant, old @turn) }
  }

  // An ant who was away already stays so until she's due, and is then back on the stem.
  claim if succeeds {
    every ant: Ant {
      if (old self).place(ant) is :homeward(back) | :fallen(back) {
        if @turn < back { @place(ant) == (old self).place(ant) } else { is_back(@places, ant) }
      }
    }
  }

  // Any other ant on the leaf stays where she is.
  claim if succeeds {
    every ant: Ant {
      if walked(old self, move, ant) is :on(square) and not came_free(old self, self, square) {
        @place(ant) == :on(square)
      }
    }
  }

  if @refusal(move) is some(reason) { fail reason }

  var freed: Piece? = none
  if move is :act(action) {
    @places[Int(action.ant)] = :on(action.to)
    if action.bitten() is some(shared) {
      cells = @leaf.bite(shared.edge)
      if not cells.is_empty() {
        piece = Piece { cells, riders: riders_of(cells, @places, action.ant) }
        settle_cells(edit @fates, piece, @turn)
        send_away(edit @places, piece, @turn)
        freed = piece
      }
    }
  }

  @turn += 1
  bring_back(edit @places, @turn)
  freed
}

// The game as it would be after a move.
pub fn Game.after(self, move: Move) -> Game {
  claim terminates
  claim never panics
  claim fails == (@refusal(move) is not none)
  claim if succeeds { result.turn == @turn + 1 }
  claim if succeeds {
    every square: Square { (result.fates[square] is none) == (@fates[square] is none) }
  }

  var next = copy self
  _ = next.play(move)
  next
}

// One of the mover's ants has fallen between these two positions.
pub fn drops_own_ant(before: Game, after: Game) -> Bool {
  before.mover()
    .members()
    .any(ant => before.place(ant) is :on(_) and after.place(ant) is :fallen(_))
}

// The biter comes first and then her teammate, since the first rider gets an odd cell.
table pecking_order(biter: Ant) -> [Ant; 4] {
  :pip   => [:pip, :quill, :yara, :zed]
  :quill => [:quill, :pip, :yara, :zed]
  :yara  => [:yara, :zed, :pip, :quill]
  :zed   => [:zed, :yara, :pip, :quill]
}

fn riders_of(cells: [Square], places: Places, biter: Ant) -> List<Ant> {
  claim result.size <= 4
  claim every ant in result {
    if has_first_pick(ant, biter, result) { ant == result[0] }
  }

  claim every ant: Ant {
    result.count_of(ant) == Int(places[Int(ant)] is :on(square) and cells.has(square))
  }

  pecking_order(biter).filter(ant => places[Int(ant)] is :on(square) and cells.has(square))
}

spec fn is_settled(fate: Fate?, piece: Piece) -> Bool {
  if piece.is_carried() {
    fate is some(:carried(ant, _)) and piece.riders.has(ant)
  } else {
    fate == :dropped
  }
}

// Riders tear a piece into even runs of cells, so that each has a sail of her own.
fn settle_cells(edit fates: Fates, piece: Piece, turn: Turn) {
  proved require every cell in piece.cells { fates[cell] == :attached }
  proved require every at in 1..piece.cells.size { piece.cells[at - 1] < piece.cells[at] }
  proved require piece.riders.size <= 4 and every ant: Ant { piece.riders.count_of(ant) <= 1 }
  proved require every ant: Ant { load(fates, ant, turn) == 0 }
  claim every square: Square {
    if piece.cells.has(square) {
      is_settled(fates[square], piece)
    } else {
      fates[square] == (old fates)[square]
    }
  }

  claim loads_only_riders(old fates, fates, piece, turn)
  claim if piece.riders.first() is some(first) { has_largest_share(fates, first, turn) }
  claim if piece.is_carried() {
    every ant in piece.riders { is_even_share(load(fates, ant, turn), piece) }
  }

  for at, cell in piece.cells {
    invariant every later in at..piece.cells.size { fates[piece.cells[later]] == :attached }
    invariant loads_only_riders(old fates, fates, piece, turn)
    invariant if piece.is_carried() {
      every rank, ant in piece.riders { load(fates, ant, turn) == run_before(at, piece, rank) }
    }

    fates[cell] = if piece.is_carried() {
      :carried(piece.riders[at * piece.riders.size / piece.cells.size], turn)
    } else {
      :dropped
    }
  }
}

spec fn has_left(place: Place, ant: Ant, piece: Piece, turn: Turn) -> Bool {
  (place is :homeward(_)) == piece.is_carried() and is_away_for_her_time(place, ant, turn)
}

fn send_away(edit places: Places, piece: Piece, turn: Turn) {
  claim every ant: Ant {
    if piece.riders.has(ant) {
      has_left(places[Int(ant)], ant, piece, turn)
    } else {
      places[Int(ant)] == (old places)[Int(ant)]
    }
  }

  for ant in piece.riders {
    next_own_turn = turn + if ant.team == team_on(turn) { 2 } else { 1 }
    places[Int(ant)] = if piece.is_carried() {
      :homeward(next_own_turn + 2 * turns_to_carry_home)
    } else {
      :fallen(next_own_turn + 2 * turns_to_climb_back)
    }
  }
}

fn bring_back(edit places: Places, turn: Turn) {
  proved require are_apart(places)
  claim are_apart(places)
  claim every ant: Ant {
    if (old places)[Int(ant)] is :homeward(back) | :fallen(back) and back <= turn {
      is_back(places, ant)
    } else {
      places[Int(ant)] == (old places)[Int(ant)]
    }
  }

  for ant in Ant.all {
    if places[Int(ant)] is :homeward(back) | :fallen(back) and back <= turn {
      places[Int(ant)] = :on(free_stem_square(places))
    }
  }
}

// Every cell is in just one of the four counts, and no turn changes how many cells there are.
pub proof fn every_cell_counts_once(game: Game, move: Move) {
  require game.refusal(move) is none
  claim counted(game) == game.fates.count(fate => fate is not none)
  claim counted(game.after(move)) == counted(game)

  if game.after(move) returns next { same_cells_count_the_same(game, next) }
}

spec fn counted(game: Game) -> Int {
  game.attached_count() + game.score(:red) + game.score(:black) + game.dropped_count()
}

// No game has more than sixty moves, and there's always a move to make until it's over.
pub proof fn every_game_ends(positions: [Game], moves: [Move]) {
  require positions.size == moves.size + 1
  require every at, move in moves { positions[at].after(move) returns _ }
  require every at, move in moves { positions[at].after(move) == positions[at + 1] }
  claim moves.size <= 60
  claim every game in positions { game.is_over() or game.refusal(:rest) is none }

  prove every at in 0..positions.size { positions[at].turn >= at }
}
