// Colors a line for a terminal. It goes by the characters alone, so the leaf, the parade and the
// key in the help all match, and the rest of the program deals only in plain text.
import ./ants { Ant, Team }
import ./picture

// Each code first resets the one before it.
table Ink | code: Str {
  plain   | "\x1b[0m"
  blade   | "\x1b[0;30;42m"
  vein    | "\x1b[0;97;42m"
  stem    | "\x1b[0;33m"
  sail    | "\x1b[0;32m"
  red     | "\x1b[0;1;97;41m"
  black   | "\x1b[0;1;97;100m"
}

table team_ink(team: Team) -> Ink {
  :red   => :red
  :black => :black
}

// Shading gives way to solid color.
fn inked(glyph: Char) -> (Ink, Char) {
  match glyph {
    '░' => (:blade, ' ')
    '·' => (:blade, glyph)
    '═'..='╬' | '≡' => (:vein, glyph)
    '█' => (:stem, glyph)
    '▓' => (:sail, '█')
    else => (:plain, glyph)
  }
}

pub fn in_color(line: Str) -> Text {
  var painted = "", current = Ink.plain
  for glyph in line.chars {
    (ink, shown) = inked(glyph)
    if ink != current { painted += ink.code }
    current = ink
    painted.push_char(shown)
  }

  if current != :plain { painted += Ink.plain.code }
  for ant in Ant.all {
    token = picture.token(ant)
    painted = painted.replace(token, "{team_ink(ant.team).code}{token}{Ink.plain.code}")
  }

  painted
}

test in_color {
  "Pip walks to e2." => "Pip walks to e2."
  "░·═ ▓"            => "\x1b[0;30;42m ·\x1b[0;97;42m═\x1b[0m \x1b[0;32m█\x1b[0m"
  "█[Z]"             => "\x1b[0;33m█\x1b[0m\x1b[0;1;97;100m[Z]\x1b[0m"
}
