import ./grid { square_named }
import ./growth

fn bite(edit leaf: Leaf, name: Str, side: Side) {
  square = square_named(name) else panic("no such square")
  _ = leaf.bite(border(square, side)?.edge else panic("no such edge"))
}

test "cuts show as gaps, and a bitten vein loses a line" {
  var leaf = growth.grow(7)
  bite(edit leaf, "f4", :right)
  bite(edit leaf, "d6", :down)
  bite(edit leaf, "d6", :right)
  expect draw(leaf).join("\n") == """
        a    b    c    d    e    f    g    h    i    j    k    l
     1      ░·░░░░·░░░░·░░░░·░░░░·░░░░·░                           1
            ░░░░░░║░░░░░░░░░░░░░░║░░░░░░
     2      ░╔════╝░░░░·░░░░·░░░░║░░░░·░░░░·░                      2
            ░║░░░░░░░░░░░░░░░░░░░║░░░░░░░░░░░
     3      ░║░░░░·░░░░·░░░░╔════╝░░░░·░░░░·░░░░╔════·░░░░·░       3
            ░║░░░░░░░░░░░░░░║░░░░░░░░░░░░░░░░░░░║░░░░░░░░░░░
     4 ███████████████████████≡≡≡╦════·≡≡≡≡·≡≡≡≡╩════╦════·════·░  4
            ░║░░░░░░░░░░░░░░░░░░░║░░░░░░░░░░░░░░░░░░░║░░░░░░
     5      ░╚════╗░░░░·░░░░·░░░░║░░░░·░░░░·░░░░·░░░░╚════·░       5
            ░░░░░░║░░░░░░  ░░░░░░║░░░░░░░░░░░
     6      ░·░░░░║░░░░·░  ░·░░░░╚════╗░░░░·░                      6
            ░░░░░░║░       ░░░░░░░░░░░║░
     7      ░·░░░░·░░░░·░░░░·░░░░·░░░░·░                           7
        a    b    c    d    e    f    g    h    i    j    k    l
    """
}
