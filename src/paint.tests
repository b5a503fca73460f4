import ./helpers { random_positions }

// Reads a colored line as a terminal would show it, and puts the shading back.
fn as_seen(painted: Str) -> Text {
  var seen = "", style = "0"
  for at, run in painted.split_text("\x1b[").list() {
    var text = run
    if at > 0 {
      (code, some(rest)) = run.cut('m') else panic("an unfinished code")
      (style, text) = (code, rest)
    }

    is_on_green = style.ends_with(";42")
    seen += if is_on_green { text.replace(" ", "░") } else { text }
  }

  expect style == "0"
  seen
}

test "color hides nothing of the leaf, and ends with its line" (seed: u32, is_ragged: Bool) {
  for game in random_positions(seed, is_ragged) {
    for line in picture.draw(game) { expect as_seen(in_color(line)) == line }
  }
}
