test "a record has both sides' turns as hints spell them, and none that was taken back" {
  var sitting = Session(1, :easy)
  _ = sitting.answer("Pip e3 u") + sitting.play_computer()
  _ = sitting.answer("rest") + sitting.play_computer() + sitting.answer("undo")
  _ = sitting.answer("p r")
  expect write(sitting) == "Cut Your Own Sail\nleaf 1\nlevel easy\np e3 up\ny c2 down\np e3 right\n"
}
