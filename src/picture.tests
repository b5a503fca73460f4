import ./ants { Place }
import ./growth
import ./helpers { edge_at, four_cells, played }

test "cuts show as gaps, and a bitten vein loses a line" {
  var leaf = growth.grow(7)
  _ = leaf.bite(edge_at("f4", :right))
  _ = leaf.bite(edge_at("d6", :down))
  _ = leaf.bite(edge_at("d6", :right))
  expect draw_leaf(leaf, [Place.fallen(9); 4]).join("\n") == """
        a    b    c    d    e    f    g    h    i    j    k    l
     1      ░·░░░░·░░░░·░░░░·░░░░·░░░░·░                           1
            ░░░░░░║░░░░░░░░░░░░░░║░░░░░░
     2      ░╔════╝░░░░·░░░░·░░░░║░░░░·░░░░·░                      2
            ░║░░░░░░░░░░░░░░░░░░░║░░░░░░░░░░░
     3      ░║░░░░·░░░░·░░░░╔════╝░░░░·░░░░·░░░░╔════·░░░░·░       3
            ░║░░░░░░░░░░░░░░║░░░░░░░░░░░░░░░░░░░║░░░░░░░░░░░
     4 ███████████████████████≡≡≡╦════·≡≡≡≡·≡≡≡≡╩════╦════·════·░  4
            ░║░░░░░░░░░░░░░░░░░░░║░░░░░░░░░░░░░░░░░░░║░░░░░░
     5      ░╚════╗░░░░·░░░░·░░░░║░░░░·░░░░·░░░░·░░░░╚════·░       5
            ░░░░░░║░░░░░░  ░░░░░░║░░░░░░░░░░░
     6      ░·░░░░║░░░░·░  ░·░░░░╚════╗░░░░·░                      6
            ░░░░░░║░       ░░░░░░░░░░░║░
     7      ░·░░░░·░░░░·░░░░·░░░░·░░░░·░                           7
        a    b    c    d    e    f    g    h    i    j    k    l
    """
}

test "a freed piece is gone, and the ants and the score are shown" {
  game = played(four_cells, "pip d2, zed c5, pip c1 right, yara f5")
  expect draw(game).join("\n") == """
    Round 3 of 30.  Red 4, Black 0.  0 dropped, 75 still attached.
        a    b    c    d    e    f    g    h    i    j    k    l
     1 ░·░            ░·░░░░·░░░░·░░░░·░░░░·░░░░·░░░░·░░░░·░░░░·░  1
       ░░░            ░░░░░░░░░░░░░░░░░░░░░░░░░░░░░░░░░░░░░░░░░░░
     2 ░·░            ░·░░░░·░░░░·░░░░·░░░░·░░░░·░░░░·░░░░·░░░░·░  2
       ░░░            ░░░░░░░░░░░░░░░░░░░░░░░░░░░░░░░░░░░░░░░░░░░
     3 ░·░░░░·░░░░·░░░░·░░░░·░░░░·░░░░·░░░░·░░░░·░░░░·░░░░·░░░░·░  3
       ░░░░░░░░░░░░░░░░░░░░░░░░░░░░░░░░░░░░░░░░░░░░░░░░░░░░░░░░░░
     4 █████(Q)███████████████░░░·░░░░·░░░░·░░░░·░░░░·░░░░·░░░░·░  4
       ░░░░░░░░░░░░░░░░░░░░░░░░░░░░░░░░░░░░░░░░░░░░░░░░░░░░░░░░░░
     5 ░·░░░░·░░░[Z]░░░·░░░░·░░░[Y]░░░·░░░░·░░░░·░░░░·░░░░·░░░░·░  5
       ░░░░░░░░░░░░░░░░░░░░░░░░░░░░░░░░░░░░░░░░░░░░░░░░░░░░░░░░░░
     6 ░·░░░░·░░░░·░░░░·░░░░·░░░░·░░░░·░░░░·░░░░·░░░░·░░░░·░░░░·░  6
       ░░░░░░░░░░░░░░░░░░░░░░░░░░░░░░░░░░░░░░░░░░░░░░░░░░░░░░░░░░
     7 ░·░░░░·░░░░·░░░░·░░░░·░░░░·░░░░·░░░░·░░░░·░░░░·░░░░·░░░░·░  7
        a    b    c    d    e    f    g    h    i    j    k    l
    (P) Pip carrying, back in round 5       (Q) Quill on b4
    [Y] Yara on f5                          [Z] Zed on c5
    """
}
