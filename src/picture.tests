import ./ants { Place }
import ./growth
import ./helpers { edge_at, five_cells, four_cells, played, random_positions }

test "cuts show as gaps, and a bitten vein loses a line" {
  var leaf = growth.grow(7)
  _ = leaf.bite(edge_at("f4", :right))
  _ = leaf.bite(edge_at("d6", :down))
  _ = leaf.bite(edge_at("d6", :right))
  expect draw_leaf(leaf, [Place.fallen(9); 4]).join("\n") == """
        a    b    c    d    e    f    g    h    i    j    k    l
     1      ░·░░░░·░░░░·░░░░·░░░░·░░░░·░                           1
            ░░░░░░║░░░░░░░░░░░░░░║░░░░░░
     2      ░╔════╝░░░░·░░░░·░░░░║░░░░·░░░░·░                      2
            ░║░░░░░░░░░░░░░░░░░░░║░░░░░░░░░░░
     3      ░║░░░░·░░░░·░░░░╔════╝░░░░·░░░░·░░░░╔════·░░░░·░       3
            ░║░░░░░░░░░░░░░░║░░░░░░░░░░░░░░░░░░░║░░░░░░░░░░░
     4 ███████████████████████≡≡≡╦════·≡≡≡≡·≡≡≡≡╩════╦════·════·░  4
            ░║░░░░░░░░░░░░░░░░░░░║░░░░░░░░░░░░░░░░░░░║░░░░░░
     5      ░╚════╗░░░░·░░░░·░░░░║░░░░·░░░░·░░░░·░░░░╚════·░       5
            ░░░░░░║░░░░░░  ░░░░░░║░░░░░░░░░░░
     6      ░·░░░░║░░░░·░  ░·░░░░╚════╗░░░░·░                      6
            ░░░░░░║░       ░░░░░░░░░░░║░
     7      ░·░░░░·░░░░·░░░░·░░░░·░░░░·░                           7
        a    b    c    d    e    f    g    h    i    j    k    l
    """
}

test "a freed piece is gone, and the ants and the score are shown" {
  game = played(four_cells, "pip d2, zed c5, pip c1 right, yara f5")
  expect draw(game).join("\n") == """
    Round 3 of 30.  Red 4, Black 0.  0 dropped, 75 still attached.
        a    b    c    d    e    f    g    h    i    j    k    l
     1 ░·░            ░·░░░░·░░░░·░░░░·░░░░·░░░░·░░░░·░░░░·░░░░·░  1
       ░░░            ░░░░░░░░░░░░░░░░░░░░░░░░░░░░░░░░░░░░░░░░░░░
     2 ░·░            ░·░░░░·░░░░·░░░░·░░░░·░░░░·░░░░·░░░░·░░░░·░  2
       ░░░            ░░░░░░░░░░░░░░░░░░░░░░░░░░░░░░░░░░░░░░░░░░░
     3 ░·░░░░·░░░░·░░░░·░░░░·░░░░·░░░░·░░░░·░░░░·░░░░·░░░░·░░░░·░  3
       ░░░░░░░░░░░░░░░░░░░░░░░░░░░░░░░░░░░░░░░░░░░░░░░░░░░░░░░░░░
     4 █████(Q)███████████████░░░·░░░░·░░░░·░░░░·░░░░·░░░░·░░░░·░  4
       ░░░░░░░░░░░░░░░░░░░░░░░░░░░░░░░░░░░░░░░░░░░░░░░░░░░░░░░░░░
     5 ░·░░░░·░░░[Z]░░░·░░░░·░░░[Y]░░░·░░░░·░░░░·░░░░·░░░░·░░░░·░  5
       ░░░░░░░░░░░░░░░░░░░░░░░░░░░░░░░░░░░░░░░░░░░░░░░░░░░░░░░░░░
     6 ░·░░░░·░░░░·░░░░·░░░░·░░░░·░░░░·░░░░·░░░░·░░░░·░░░░·░░░░·░  6
       ░░░░░░░░░░░░░░░░░░░░░░░░░░░░░░░░░░░░░░░░░░░░░░░░░░░░░░░░░░
     7 ░·░░░░·░░░░·░░░░·░░░░·░░░░·░░░░·░░░░·░░░░·░░░░·░░░░·░░░░·░  7
        a    b    c    d    e    f    g    h    i    j    k    l
    (P) Pip carrying, back in round 5       (Q) Quill on b4
    [Y] Yara on f5                          [Z] Zed on c5
    """
}

// A drawn leaf, read as a player would read it: by its labels, and by the key in the help.
type Drawing { lines: List<List<Char>> }

fn Drawing.new(game: Game) -> Drawing {
  Drawing { lines: draw(game).map(line => line.pad_end(70).char_list()) }
}

// Returns `width` characters, starting that far to the right of the square's middle and below it.
fn Drawing.look(self, square: Square, right: Int, down: Int, width: Int) -> Text {
  [letter, digit] = name_of(square).char_list() else panic("not a name")
  middle = @lines[1].find(letter) else panic("no such column")
  line = @lines.find_where(line => line[1] == digit) else panic("no such row")
  @lines[line + down][middle + right..][..width].map(glyph => "{glyph}").join("")
}

// The bites that the edge on a square's right or lower side seems to need.
fn Drawing.bites(self, square: Square, side: Side) -> Int {
  match if side == :right { @look(square, 2, 0, 2) } else { @look(square, -1, 1, 3) } {
    "  " | "   " => 0
    "░░" | "░░░" => 1
    "══" | "░║░" => 2
    "≡≡" => 3
    other => panic("not an edge: {other}")
  }
}

fn bites_left(game: Game, square: Square, side: Side) -> Int {
  shared = border(square, side) else return 0
  if game.leaf.holds(square) { game.leaf.edges[shared.edge] } else { 0 }
}

table arms(side: Side) -> Str {
  :up    => "╬╠╣╩╚╝║"
  :right => "╬╠╩╦╚╔"
  :down  => "╬╠╣╦╔╗║"
  :left  => "╬╣╩╦╝╗"
}

fn expect_square_is_shown(drawing: Drawing, game: Game, square: Square) {
  seen = drawing.look(square, -1, 0, 3)
  if Ant.all.find_where(ant => game.place(ant) == :on(square)) is some(at) {
    expect seen == ["(P)", "(Q)", "[Y]", "[Z]"][at]
  } else if is_stem(square) {
    expect seen == "███"
  } else if game.fates[square] != :attached {
    expect seen == "   "
  } else {
    // The veins inside a cell lead only to its thick edges.
    flanks = ["░", "░", "═", "≡"]
    expect seen.starts_with(flanks[bites_left(game, square, :left)])
    expect seen.ends_with(flanks[bites_left(game, square, :right)])
    middle = drawing.look(square, 0, 0, 1)
    expect middle == "·"
      or Side.all.all(side => arms(side).contains(middle) == (bites_left(game, square, side) > 1))
  }
}

fn expect_edges_are_shown(drawing: Drawing, game: Game, square: Square) {
  if ["a4", "b4", "c4", "d4"].has(name_of(square)) {
    expect drawing.look(square, 2, 0, 2) == "██"
  } else {
    expect drawing.bites(square, :right) == bites_left(game, square, :right)
  }

  below = border(square, :down)?.neighbor else return
  expect drawing.bites(square, :down) == bites_left(game, square, :down)
  beside = border(square, :right)?.neighbor else return
  around_corner = [
    (square, Side.right),
    (square, Side.down),
    (below, Side.right),
    (beside, Side.down),
  ]
  is_whole = around_corner.all(((from, side)) => bites_left(game, from, side) > 0)
  expect drawing.look(square, 2, 1, 2) == if is_whole { "░░" } else { "  " }
}

test "at every turn, the drawing shows the game's own cells, edges and ants" (
  seed: u32,
  is_ragged: Bool,
) {
  for game in random_positions(seed, is_ragged) {
    drawing = Drawing(game)
    for square in 0..grid.square_count {
      expect_square_is_shown(drawing, game, square)
      expect_edges_are_shown(drawing, game, square)
    }
  }
}

// What should be said of an ant, going by when she really comes back in the positions to come.
fn expected_whereabouts(ant: Ant, positions: [Game]) -> Text? {
  place = positions[0].place(ant)
  if place is :on(square) { return "on {name_of(square)}" }
  doing = if place is :fallen(_) { "fallen" } else { "carrying" }
  if positions.first_where(game => game.place(ant) is :on(_) and game.turn < 60) is some(game) {
    return "{doing}, back in round {game.turn / 2 + 1}"
  }

  // If the stem was stripped first, there's no telling.
  if positions.last()?.turn == 60 { "{doing}, out until dusk" } else { none }
}

test "at every turn, the captions give the score, and the round that each ant really comes back in" (
  seed: u32,
  is_ragged: Bool,
) {
  positions = random_positions(seed, is_ragged)
  for at, game in positions[..positions.size - 1] {
    lines = draw(game)
    expect lines[0]
      == "Round {at / 2 + 1} of 30.  Red {game.score(:red)}, Black {game.score(:black)}.  "
        + "{game.fates.count(fate => fate == :dropped)} dropped, {game.fates.count(fate => fate == :attached)} still attached."
    captions =
      lines.last_items(2).flat_map(line => line.split_text("  ").map(part => "{part.trim()}"))
    for ant in Ant.all {
      expected = expected_whereabouts(ant, positions[at..]) else continue
      expect captions.has("{token(ant)} {ant.title} {expected}")
    }
  }
}

test "a fallen ant is shown with her round, if it comes before dusk" {
  (rests, expected) = each((0, "back in round 9"), (21, "back in round 30"), (22, "out until dusk"))
  game = played(five_cells, "rest, rest,".repeat(rests) + "pip d2, rest, pip c1 right")
  expect whereabouts(game, :pip) == "(P) Pip fallen, {expected}"
}
