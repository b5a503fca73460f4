// The rules of play: whose turn it is, which moves are allowed, and what becomes of a freed piece.
import ./ants { Ant, Place, Places, Team, ant_on, destinations, free_stem_square }
import ./grid { Side, Square, border, is_stem, square_count }
import ./leaf { Leaf, step }

// The most cells that one ant can carry.
pub const strength = 6

// Each team has one turn in a round, and dusk ends the game after the last.
pub const rounds = 30

// The turns of her own team that an ant misses.
pub const turns_to_carry_home = 2
pub const turns_to_climb_back = 6

// The number of turns that have been played.
pub type Turn = Int where 0 <= it <= 2 * rounds

pub fn team_on(turn: Int) -> Team {
  if turn % 2 == 0 { :red } else { :black }
}

pub fn round_of(turn: Int) -> Int { turn / 2 + 1 }

// An ant walks to a square, which may be her own, and may then bite one of its sides.
pub data Action { ant: Ant, to: Square, bite: Side? = none }
pub type Move = rest | act(Action)

pub type Refusal =
  | game_over
  | not_your_ant
  | away
  | no_leaf
  | occupied
  | out_of_reach
  | nothing_to_bite
  | stem_too_tough

pub type Fate = attached | carried(ant: Ant, turn: Turn) | dropped

// The fate of each cell. It's none for the stem, and for the air around the leaf.
pub type Fates = [Fate?; square_count]

// A piece that has come free, and the ants who were standing on it.
pub data Piece { cells: List<Square>, riders: List<Ant> }

pub fn Piece.is_carried(self) -> Bool { @cells.size <= strength * @riders.size }

pub type Game {
  pub readonly leaf: Leaf,
  pub readonly fates: Fates,
  pub readonly places: Places,
  pub readonly turn: Turn,
}

// The ants start on the stem. Red moves first, so Black has the two middle places in the line.
pub fn Game.new(leaf: Leaf) -> Game {
  var fates: Fates = [none; square_count]
  for square in 0..square_count {
    if leaf.holds(square) and not is_stem(square) { fates[square] = :attached }
  }

  var places: Places = [Place.homeward(0); 4]
  for ant in [Ant.pip, :yara, :zed, :quill] { places[Int(ant)] = :on(free_stem_square(places)) }
  Game { leaf, fates, places, turn: 0 }
}

pub fn Game.mover(self) -> Team { team_on(@turn) }
pub fn Game.place(self, ant: Ant) -> Place { @places[Int(ant)] }

pub fn Game.score(self, team: Team) -> Int {
  @fates.count(fate => fate is some(:carried(ant, _)) and ant.team == team)
}

pub fn Game.attached_count(self) -> Int { @fates.count(fate => fate is some(:attached)) }
pub fn Game.dropped_count(self) -> Int { @fates.count(fate => fate is some(:dropped)) }

pub fn Game.is_over(self) -> Bool { @turn == 2 * rounds or @attached_count() == 0 }

pub fn Game.refusal(self, move: Move) -> Refusal? {
  if @is_over() { return :game_over }
  :act(action) = move else return none
  if action.ant.team != @mover() { return :not_your_ant }
  if @place(action.ant) is not :on(_) { return :away }
  if not @leaf.holds(action.to) { return :no_leaf }
  if ant_on(@places, action.to) is some(other) and other != action.ant { return :occupied }
  if not destinations(@leaf, @places, action.ant).has(action.to) { return :out_of_reach }
  bite_refusal(@leaf, action.to, try action.bite)
}

fn bite_refusal(leaf: Leaf, square: Square, side: Side) -> Refusal? {
  neighbor = step(leaf.edges, square, side) else return :nothing_to_bite
  if is_stem(square) and is_stem(neighbor) { :stem_too_tough } else { none }
}

// Every move that the rules allow now.
pub fn Game.moves(self) -> List<Move> {
  if @is_over() { return [] }
  var moves: List<Move> = [:rest]
  for ant in Ant.all {
    if ant.team != @mover() { continue }
    for to in destinations(@leaf, @places, ant) {
      moves.push(:act(Action { ant, to }))
      for side in Side.all {
        if bite_refusal(@leaf, to, side) is none {
          moves.push(:act(Action { ant, to, bite: side }))
        }
      }
    }
  }

  moves
}

// Plays one turn, and returns the piece that it set free, if any.
pub fn Game.play(edit self, move: Move) -> Piece? {
  if @refusal(move) is some(reason) { fail reason }

  var freed: Piece? = none
  if move is :act(action) {
    @places[Int(action.ant)] = :on(action.to)
    if action.bite is some(side) {
      cells = @leaf.bite(border(action.to, side)?.edge else panic("the bite was allowed"))
      if not cells.is_empty() {
        piece = Piece { cells, riders: riders_of(cells, @places, action.ant) }
        settle_cells(edit @fates, piece, @turn)
        send_away(edit @places, piece, @turn)
        freed = piece
      }
    }
  }

  @turn += 1
  bring_back(edit @places, @turn)
  freed
}

// The game as it would be after a move.
pub fn Game.after(self, move: Move) -> Game {
  var next = copy self
  _ = next.play(move)
  next
}

// The biter comes first and then her teammate, since the first rider gets an odd cell.
table pecking_order(biter: Ant) -> [Ant; 4] {
  :pip   => [:pip, :quill, :yara, :zed]
  :quill => [:quill, :pip, :yara, :zed]
  :yara  => [:yara, :zed, :pip, :quill]
  :zed   => [:zed, :yara, :pip, :quill]
}

fn riders_of(cells: [Square], places: Places, biter: Ant) -> List<Ant> {
  pecking_order(biter).filter(ant => places[Int(ant)] is :on(square) and cells.has(square))
}

// Riders tear a piece into even runs of cells, so that each has a sail of her own.
fn settle_cells(edit fates: Fates, piece: Piece, turn: Turn) {
  for at, cell in piece.cells {
    fates[cell] = if piece.is_carried() {
      :carried(piece.riders[at * piece.riders.size / piece.cells.size], turn)
    } else {
      :dropped
    }
  }
}

fn send_away(edit places: Places, piece: Piece, turn: Turn) {
  for ant in piece.riders {
    next_own_turn = turn + if ant.team == team_on(turn) { 2 } else { 1 }
    places[Int(ant)] = if piece.is_carried() {
      :homeward(next_own_turn + 2 * turns_to_carry_home)
    } else {
      :fallen(next_own_turn + 2 * turns_to_climb_back)
    }
  }
}

fn bring_back(edit places: Places, turn: Turn) {
  for ant in Ant.all {
    if places[Int(ant)] is :homeward(back) | :fallen(back) and back <= turn {
      places[Int(ant)] = :on(free_stem_square(places))
    }
  }
}
