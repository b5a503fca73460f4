import ./grid { name_of }
import ./helpers { leaf_cut_at, square }

// Where Pip can walk to from `start`, with one other ant on the leaf.
fn walks(cuts: Str, start: Str, other: Ant, other_square: Str) -> Text {
  var places: Places = [Place.homeward(9); 4]
  places[Int(Ant.pip)] = :on(square(start))
  places[Int(other)] = :on(square(other_square))
  destinations(leaf_cut_at(cuts), places, :pip).map(name_of).sorted().join(" ")
}

test "an ant walks up to three steps" {
  expect walks("", "l1", :zed, "a1") == "i1 j1 j2 k1 k2 k3 l1 l2 l3 l4"
}

test "an ant can't cross a cut" {
  expect walks("l1 left, l2 left", "l1", :zed, "a1") == "k3 l1 l2 l3 l4"
}

test "an ant passes her teammate, but not a rival" {
  expect walks("l1 left, l2 left", "l1", :quill, "l2") == "k3 l1 l3 l4"
  expect walks("l1 left, l2 left", "l1", :zed, "l2") == "l1"
}

test "an ant passes a rival on the stem" {
  expect walks("a4 up, a4 down", "a4", :zed, "b4") == "a3 a4 a5 b2 b3 b5 b6 c3 c4 c5 d4"
}

test "an ant who is away can't walk" {
  expect destinations(leaf_cut_at(""), [Place.fallen(9); 4], :pip) == []
}

test "an ant comes back to the farthest free square of the stem" {
  places: Places = [:on(square("e4")), :on(square("c4")), :fallen(9), :on(square("d3"))]
  expect free_stem_square(places) == square("d4")
}
