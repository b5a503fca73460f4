// The closing scene: where every cell went, and each team marching home under its sails.
import ./ants { Ant, Team }
import ./game { Game }
import ./grid { Square, column_of, columns, is_stem, row_of, rows, square_at }
import ./picture
import ./story { Story }

const marchers_per_line = 6
const marcher_width = 12

// One trip home.
type Marcher { ant: Ant, sail: List<Square>, is_stolen: Bool }
  claim not @sail.is_empty()

pub fn draw(story: Story) -> List<Text> {
  var lines = draw_map(story.game)
  for team in Team.all {
    marchers = marchers_of(story, team)
    lines.push("")
    if marchers.is_empty() {
      lines.push("{team.title} walks home with nothing.")
      continue
    }

    lines.push(
      "{team.title} marches home with {story.game.score(team).with_noun("cell", "cells")}:"
    )
    for file in marchers.chunks(marchers_per_line) { lines.append([""] + draw_file(file)) }
  }

  lines
}

// The leaf as it grew, with each cell marked by the ant who carried it.
fn draw_map(game: Game) -> List<Text> {
  var lines: List<Text> = ["Where the leaf went (~ dropped, ░ still attached):", ""]
  for row in 0..rows {
    marks = List.filled_by(
      columns,
      column => mark(game, square_at(column, row) else panic("off the grid")),
    )
    lines.push("  {marks.join("")}".trim_end())
  }

  lines
}

fn mark(game: Game, square: Square) -> Text {
  if is_stem(square) { return "███" }
  fate = game.fates[square] else return "   "
  match fate {
    :attached => "░░░"
    :carried(ant, _) => picture.token(ant)
    :dropped => " ~ "
  }
}

// In the order that they set off.
fn marchers_of(story: Story, team: Team) -> List<Marcher> {
  var marchers = List<Marcher>()
  for turn in 0..story.game.turn {
    for ant in team.members() {
      sail = story.game.sail(ant, turn)
      if not sail.is_empty() {
        marchers.push(Marcher { ant, sail, is_stolen: story.steals.has((team, turn)) })
      }
    }
  }

  marchers
}

// Ants side by side, with their feet on one line however tall their sails are.
fn draw_file(marchers: [Marcher]) -> List<Text> {
  figures = marchers.map(draw_marcher)
  height = figures.map(figure => figure.size).max() else 0
  prove every figure in figures { figure.size <= height }
  var lines = List.filled(height, Text("  "))
  for figure in figures {
    standing = List.filled(height - figure.size, Text("")) + figure
    for at, part in standing { lines[at] += part.pad_end(marcher_width) }
  }

  lines.map(line => "{line.trim_end()}")
}

fn draw_marcher(marcher: Marcher) -> List<Text> {
  caption = if marcher.is_stolen { "stole" } else { marcher.ant.title }
  sail = draw_sail(marcher.sail)
  foot = sail[sail.size - 1]

  // She stands below the first cell of the sail's lowest row.
  indent = " ".repeat(foot.size - foot.trim_start().size)
  bearer: List<Text> = [
    "|",
    "@{picture.token(marcher.ant)}O",
    " /|\\",
    "{caption} {marcher.sail.size}",
  ]
  sail + bearer.map(part => indent + part)
}

// A sail keeps the shape that it had on the leaf. One that was torn from a shared piece may be in
// scraps, so the gaps between them are closed.
fn draw_sail(cells: [Square]) -> List<Text> {
  claim if not cells.is_empty() { not result.is_empty() }

  used_columns = Set.of(cells.map(column_of)).keys().sorted()
  used_rows = Set.of(cells.map(row_of)).keys().sorted()
  used_rows.map(row => {
    used_columns
      .map(column => if square_at(column, row) is some(cell) and cells.has(cell) {
        "▓▓"
      } else {
        "  "
      })
      .join("")
  })
}
