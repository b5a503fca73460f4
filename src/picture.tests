import ./growth
import ./helpers { edge_at }

test "cuts show as gaps, and a bitten vein loses a line" {
  var leaf = growth.grow(7)
  _ = leaf.bite(edge_at("f4", :right))
  _ = leaf.bite(edge_at("d6", :down))
  _ = leaf.bite(edge_at("d6", :right))
  expect draw(leaf).join("\n") == """
        a    b    c    d    e    f    g    h    i    j    k    l
     1      ░·░░░░·░░░░·░░░░·░░░░·░░░░·░                           1
            ░░░░░░║░░░░░░░░░░░░░░║░░░░░░
     2      ░╔════╝░░░░·░░░░·░░░░║░░░░·░░░░·░                      2
            ░║░░░░░░░░░░░░░░░░░░░║░░░░░░░░░░░
     3      ░║░░░░·░░░░·░░░░╔════╝░░░░·░░░░·░░░░╔════·░░░░·░       3
            ░║░░░░░░░░░░░░░░║░░░░░░░░░░░░░░░░░░░║░░░░░░░░░░░
     4 ███████████████████████≡≡≡╦════·≡≡≡≡·≡≡≡≡╩════╦════·════·░  4
            ░║░░░░░░░░░░░░░░░░░░░║░░░░░░░░░░░░░░░░░░░║░░░░░░
     5      ░╚════╗░░░░·░░░░·░░░░║░░░░·░░░░·░░░░·░░░░╚════·░       5
            ░░░░░░║░░░░░░  ░░░░░░║░░░░░░░░░░░
     6      ░·░░░░║░░░░·░  ░·░░░░╚════╗░░░░·░                      6
            ░░░░░░║░       ░░░░░░░░░░░║░
     7      ░·░░░░·░░░░·░░░░·░░░░·░░░░·░                           7
        a    b    c    d    e    f    g    h    i    j    k    l
    """
}
