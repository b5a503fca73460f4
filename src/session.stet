// One sitting at the game. It takes the player's lines and returns the lines to print.
import ./ants { Ant }
import ./command { Order }
import ./computer { Level }
import ./game { Game, Move, Refusal, has_turn }
import ./growth
import ./parade
import ./picture
import ./story { Story }

const help: Str = embed "help.txt"

// A turn of either side that has been played, and how things stood before it.
data PastTurn { before: Story, move: Move }

// With a stand-in, the computer plays Red too, at that level.
pub type Session {
  pub readonly seed: Int,
  pub readonly story: Story,
  past: List<PastTurn> = [],
  pub readonly level: Level,
  stand_in: Level? = none,
  has_quit: Bool = false,
}

pub fn Session.new(seed: Int, level: Level, stand_in: Level? = none) -> Session {
  claim result.story.game.turn == 0 and not result.has_quit

  Session { seed, story: Story(Game(growth.grow(seed))), level, stand_in }
}

pub fn Session.opening(self) -> Story { @past.first()?.before else @story }

// Each turn of both sides so far, apart from those that were taken back.
pub fn Session.moves(self) -> List<Move> { @past.map(turn => turn.move) }

pub fn Session.is_over(self) -> Bool { @has_quit or @story.game.is_over() }

pub fn Session.awaits_player(self) -> Bool { @stand_in is none and is_red_to_move(@story.game) }

// Red's turn passes by itself while both its ants are away.
fn is_red_to_move(game: Game) -> Bool { game.mover() == :red and game.has_ant_on_leaf(:red) }

pub fn Session.title(self) -> Text {
  "Cut Your Own Sail: leaf {@seed}, against the {@level.name} computer."
}

pub fn Session.board(self) -> List<Text> { board_of(@story.game) }

fn board_of(game: Game) -> List<Text> { [""] + picture.draw(game) }

// Plays a move for whichever side has the turn, and remembers it.
pub fn Session.play(edit self, move: Move) -> List<Text> {
  turn = PastTurn { before: @story, move }
  lines = @story.play(move)
  @past.push(turn)
  lines
}

// Plays a turn that isn't the player's.
pub fn Session.play_computer(edit self) -> List<Text> {
  proved require not @has_quit and not @story.game.is_over()

  // The computer takes Red's turn only as a stand-in, or to pass while both its ants are away.
  proved require @stand_in is not none
    or has_turn(:black, @story.game.turn)
    or every ant in [Ant.pip, :quill] { @story.game.place(ant) is not :on(_) }
  claim terminates
  claim never panics except ["deep recursion"]
  claim identical(self, Session { ..old self, story: @story, past: @past })
  claim @story.game.turn == old @story.game.turn + 1

  // The move that's really played drops none of the mover's ants.
  claim every ant: Ant {
    if ant.team == (old @story.game).mover() and (old @story.game).place(ant) is :on(_) {
      @story.game.place(ant) is not :fallen(_)
    }
  }

  before = @story.game
  level = if before.mover() == :red and @stand_in is some(red_level) { red_level } else { @level }
  move = computer.choose(before, level)
  var lines = @play(move) catch _ { panic("the computer's move is allowed") }
  if @stand_in is not none {
    lines.append(board_for_watcher(before, @story.game))
  } else if @awaits_player() and not @is_over() {
    lines.append(@board())
  }

  lines
}

// Someone who's only watching sees the leaf each time that it shrinks, until the game is over.
fn board_for_watcher(before: Game, after: Game) -> List<Text> {
  has_shrunk = after.attached_count() < before.attached_count()
  if has_shrunk and not after.is_over() { board_of(after) } else { [] }
}

// All that someone would have seen who had watched the game so far.
pub fn Session.replay(self) -> List<Text> {
  var retold = copy @opening()
  var lines = [@title()] + board_of(retold.game)
  for turn in @past {
    lines.append(retold.play(turn.move) catch _ { panic("the move was allowed the first time") })
    lines.append(board_for_watcher(turn.before.game, retold.game))
  }

  lines + @closing()
}

// Carries out a line that the player typed. Only a move that's allowed uses up the turn.
pub fn Session.answer(edit self, line: Str) -> List<Text> {
  // The player never moves for Black.
  proved require not @story.game.is_over() and has_turn(:red, @story.game.turn)
  claim terminates
  claim never panics except ["deep recursion"]

  // Only `quit` ends the sitting early, and no line changes a level.
  claim @has_quit == (old @has_quit or command.parse(line) returns :quit)
  claim @level == old @level and @stand_in == old @stand_in
  claim if command.parse(line) returns :play(order)
      and order.move(old @story.game) returns move
      and (old @story.game).after(move) returns next {
    @story.game == next
  } else if not (command.parse(line) returns :undo) {
    identical(@story, old @story)
  }

  @obey(command.parse(line)) catch e {
    match e {
      command.Mistake(mistake) => [mistake.message]
      Refusal(refusal) => [story.explain(refusal)]
    }
  }
}

fn Session.obey(edit self, wish: command.Command) -> List<Text> {
  match wish {
    :play(order) => @play(order.move(@story.game))
    :preview(order) => ["If you do that:"] + @preview(order.move(@story.game))
    :undo => @undo()
    :hint => {
      move = computer.choose(@story.game, :hard)
      ["You could play `{command.spell(move)}`:"] + @preview(move)
    }
    :look => @board()
    :help => help.lines().map(line => "{line}")
    :quit => {
      @has_quit = true
      []
    }
  }
}

fn Session.undo(edit self) -> List<Text> {
  at = @past.find_last_where(turn => is_red_to_move(turn.before.game))
    else return ["There's nothing to take back."]
  undone = @past[at]
  @story = undone.before
  @past.truncate(at)
  ["You take back `{command.spell(undone.move)}`."] + @board()
}

fn Session.preview(self, move: Move) -> List<Text> {
  var trial = copy @story
  trial.play(move).map(line => "  {line}")
}

pub fn Session.closing(self) -> List<Text> {
  claim never panics

  [""] + parade.draw(@story) + ["", picture.tally(@story.game), verdict(@story.game)]
}

fn verdict(game: Game) -> Text {
  if not game.is_over() { return "The game was left unfinished." }
  ending = if game.attached_count() == 0 { "The stem is bare" } else { "Dusk falls" }
  lead = game.score(:red) - game.score(:black)
  if lead == 0 { return "{ending}, and it's a draw." }
  "{ending}, and {if lead > 0 { "Red" } else { "Black" }} wins by {lead.abs().with_noun("cell", "cells")}."
}
