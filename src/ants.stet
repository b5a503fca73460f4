// The two teams, and how their ants get about on a leaf.
part proofs/ants

import ./grid { Side, Square, is_stem, middle_row, square_at, stem_length }
import ./leaf { Edges, Leaf, step, step_stays_connected }

pub const steps_per_turn = 3

pub table Team | title: Str {
  red          | "Red"
  black        | "Black"
}

pub fn Team.rival(self) -> Team {
  match self {
    :red => :black
    :black => :red
  }
}

// No initial is also a column's letter.
pub table Ant | team: Team | title: Str | initial: Str {
  pip         | :red       | "Pip"      | "P"
  quill       | :red       | "Quill"    | "Q"
  yara        | :black     | "Yara"     | "Y"
  zed         | :black     | "Zed"      | "Z"
}

pub fn Team.members(self) -> [Ant; 2] {
  match self {
    :red => [:pip, :quill]
    :black => [:yara, :zed]
  }
}

// An ant who has left the leaf is back on the stem at the start of the turn that she holds.
pub type Place = on(Square) | homeward(back: Int) | fallen(back: Int)

// Where each ant is, in the order of `Ant.all`.
pub type Places = [Place; 4]

pub spec fn are_apart(places: Places) -> Bool {
  every one: Ant {
    every other: Ant {
      if one != other and places[Int(one)] is :on(_) { places[Int(one)] != places[Int(other)] }
    }
  }
}

pub fn ant_on(places: Places, square: Square) -> Ant? {
  Ant.all.first_where(ant => places[Int(ant)] == :on(square))
}

// Returns the free square of the stem that's farthest into the leaf.
pub fn free_stem_square(places: Places) -> Square {
  claim is_stem(result) and every ant: Ant { places[Int(ant)] != :on(result) }
  claim every farther: Square {
    if is_stem(farther) and farther > result {
      any ant: Ant { places[Int(ant)] == :on(farther) }
    }
  }

  for column in reverse 0..stem_length {
    if square_at(column, middle_row) is some(square) and ant_on(places, square) is none {
      return square
    }
  }

  panic("the stem has more squares than there are ants")
}

// An ant can get to the square in at most this many steps, without crossing a cut or meeting a
// rival who is off the stem.
pub spec fn can_reach(edges: Edges, places: Places, ant: Ant, square: Square, steps: Int) -> Bool {
  decreases steps

  if steps <= 0 { return places[Int(ant)] == :on(square) }
  if can_reach(edges, places, ant, square, steps - 1) { return true }
  not is_barred(places, ant, square) and any from: Square {
    can_reach(edges, places, ant, from, steps - 1)
      and any side: Side { step(edges, from, side) == square }
  }
}

pub spec fn is_barred(places: Places, walker: Ant, square: Square) -> Bool {
  not is_stem(square) and any rival: Ant {
    rival.team != walker.team and places[Int(rival)] == :on(square)
  }
}

// Returns the squares where an ant can end this turn's walk, nearest first and starting with her
// own.
pub fn destinations(leaf: Leaf, places: Places, ant: Ant) -> List<Square> {
  proved require are_apart(places)
  claim every square: Square {
    result.has(square)
      == (can_reach(leaf.edges, places, ant, square, 3)
        and every other: Ant { other == ant or places[Int(other)] != :on(square) })
  }

  :on(start) = places[Int(ant)] else return []
  var reached: List<Square> = [start], explored = 0
  for taken in 0..steps_per_turn {
    invariant every square: Square {
      reached.has(square) == can_reach(leaf.edges, places, ant, square, taken)
    }

    invariant every from in reached[..explored] {
      is_explored(leaf.edges, places, ant, reached, from)
    }

    spec known = reached
    frontier_end = reached.size
    for at in explored..frontier_end {
      invariant every square in reached { can_reach(leaf.edges, places, ant, square, taken + 1) }
      invariant every from in known[..at] { is_explored(leaf.edges, places, ant, reached, from) }

      for tried, side in Side.all {
        invariant every square in reached { can_reach(leaf.edges, places, ant, square, taken + 1) }
        invariant every done in Side.all[..tried] {
          if step(leaf.edges, known[at], done) is some(next) {
            reached.has(next) or is_barred(places, ant, next)
          }
        }

        next = step(leaf.edges, reached[at], side) else continue
        if not reached.has(next) and can_pass(places, ant, next) { reached.push(next) }
      }
    }

    explored = frontier_end
  }

  reached.filter(square => square == start or ant_on(places, square) is none)
}

// A rival bars the way, except on the stem, where she could otherwise trap an ant who has come
// back.
pub fn can_pass(places: Places, walker: Ant, square: Square) -> Bool {
  other = ant_on(places, square) else return true
  other.team == walker.team or is_stem(square)
}
