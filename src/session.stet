// One sitting at the game. It takes the player's lines and returns the lines to print.
import ./ants { Ant }
import ./command { Order }
import ./computer { Level }
import ./game { Game, Move, Refusal, has_turn, is_allowed }
import ./growth
import ./parade
import ./picture
import ./story { Story }

const help: Str = embed "help.txt"

// A turn of either side that has been played, and how things stood before it.
data PastTurn { before: Story, move: Move }

// With a stand-in, the computer plays Red too, at that level.
pub type Session {
  pub readonly seed: Int,
  pub readonly story: Story,
  past: List<PastTurn> = [],
  pub readonly level: Level,
  stand_in: Level? = none,
  has_quit: Bool = false,
}
  // Each remembered move leads to the next position, and the last one to the game as it stands.
  claim every at, turn in @past {
    turn.before.after(turn.move) == story_at(@past, @story, at + 1)
  }

// How things stood once that many turns had been played.
spec fn story_at(past: [PastTurn], now: Story, turns: Int) -> Story {
  if 0 <= turns < past.size { past[turns].before } else { now }
}

pub fn Session.new(seed: Int, level: Level, stand_in: Level? = none) -> Session {
  claim result.story.game.turn == 0 and not result.has_quit
  claim result.past.is_empty() and result.story == Story(Game(growth.grow(seed)))

  Session { seed, story: Story(Game(growth.grow(seed))), level, stand_in }
}

pub fn Session.opening(self) -> Story { @past.first()?.before else @story }

// Each turn of both sides so far, apart from those that were taken back.
pub fn Session.moves(self) -> List<Move> { @past.map(turn => turn.move) }

pub fn Session.is_over(self) -> Bool { @has_quit or @story.game.is_over() }

pub fn Session.is_watched(self) -> Bool { @stand_in is not none }

pub fn Session.awaits_player(self) -> Bool { not @is_watched() and is_red_to_move(@story.game) }

// Red's turn passes by itself while both its ants are away.
fn is_red_to_move(game: Game) -> Bool { game.mover() == :red and game.has_ant_on_leaf(:red) }

pub fn Session.title(self) -> Text {
  "Cut Your Own Sail: leaf {@seed}, against the {@level.name} computer."
}

pub fn Session.board(self) -> List<Text> { board_of(@story.game) }

fn board_of(game: Game) -> List<Text> { [""] + picture.draw(game) }

// Plays a move for whichever side has the turn, and remembers it.
pub fn Session.play(edit self, move: Move) -> List<Text> {
  claim fails == ((old @story.game).refusal(move) is not none)
  claim identical(self, Session { ..old self, story: @story, past: @past })
  claim if fails {
    identical(self, old self)
  } else {
    (old @story.game).after(move) returns next
      and @story.game == next
      and @past == old @past + [PastTurn { before: old @story, move }]
  }

  claim if succeeds { @story.game.turn == old @story.game.turn + 1 }
  claim @opening() == (old self).opening()

  turn = PastTurn { before: @story, move }
  lines = @story.play(move)
  @past.push(turn)
  lines
}

// Plays a turn that isn't the player's.
pub fn Session.play_computer(edit self) -> List<Text> {
  proved require not @has_quit and not @story.game.is_over()

  // The computer takes Red's turn only as a stand-in, or to pass while both its ants are away.
  proved require @stand_in is not none
    or has_turn(:black, @story.game.turn)
    or every ant in [Ant.pip, :quill] { @story.game.place(ant) is not :on(_) }
  claim terminates
  claim never panics except ["deep recursion"]
  claim identical(self, Session { ..old self, story: @story, past: @past })
  claim @story.game.turn == old @story.game.turn + 1
  claim @past.size == old @past.size + 1 and @opening() == (old self).opening()

  // The move that's really played drops none of the mover's ants.
  claim every ant: Ant {
    if ant.team == (old @story.game).mover() and (old @story.game).place(ant) is :on(_) {
      @story.game.place(ant) is not :fallen(_)
    }
  }

  before = @story.game
  level = if before.mover() == :red and @stand_in is some(red_level) { red_level } else { @level }
  move = computer.choose(before, level)
  var lines = @play(move) catch _ { panic("the computer's move is allowed") }
  prove before.after(move) returns _

  if @is_watched() {
    lines.append(board_for_watcher(before, @story.game))
  } else if @awaits_player() and not @is_over() {
    lines.append(@board())
  }

  lines
}

// Someone who's only watching sees the leaf each time that it shrinks, until the game is over.
fn board_for_watcher(before: Game, after: Game) -> List<Text> {
  has_shrunk = after.attached_count() < before.attached_count()
  if has_shrunk and not after.is_over() { board_of(after) } else { [] }
}

// All that someone would have seen who had watched the game so far.
pub fn Session.replay(self) -> List<Text> {
  var retold = copy @opening()
  var lines = [@title()] + board_of(retold.game)
  for at, turn in @past {
    invariant retold == story_at(@past, @story, at)

    lines.append(retold.play(turn.move) catch _ { panic("the move was allowed the first time") })
    lines.append(board_for_watcher(turn.before.game, retold.game))
  }

  lines + @closing()
}

// Carries out a line that the player typed. Only a move that's allowed uses up the turn.
pub fn Session.answer(edit self, line: Str) -> List<Text> {
  // The player never moves for Black.
  proved require not @story.game.is_over() and has_turn(:red, @story.game.turn)
  claim terminates
  claim never panics except ["deep recursion"]

  // Only `quit` ends the sitting early, and no line changes a level.
  claim @has_quit == (old @has_quit or command.parse(line) returns :quit)
  claim @level == old @level and @stand_in == old @stand_in
  claim @seed == old @seed and @opening() == (old self).opening()
  claim if command.parse(line) returns :play(order)
      and order.move(old @story.game) returns move
      and (old @story.game).after(move) returns next {
    @story.game == next and @past == old @past + [PastTurn { before: old @story, move }]
  } else if command.parse(line) returns :undo {
    is_taken_back(old self, self)
  } else {
    identical(@story, old @story) and @past == old @past
  }

  @obey(command.parse(line)) catch e {
    match e {
      command.Mistake(mistake) => [mistake.message]
      Refusal(refusal) => [story.explain(refusal)]
    }
  }
}

fn Session.obey(edit self, wish: command.Command) -> List<Text> {
  match wish {
    :play(order) => @play(order.move(@story.game))
    :preview(order) => ["If you do that:"] + @preview(order.move(@story.game))
    :undo => @undo()
    :hint => {
      move = computer.choose(@story.game, :hard)
      ["You could play `{command.spell(move)}`:"] + @preview(move)
    }
    :look => @board()
    :help => help.lines().map(line => "{line}")
    :quit => {
      @has_quit = true
      []
    }
  }
}

// It was Red's turn, and didn't pass by itself.
spec fn was_reds_move(turn: PastTurn) -> Bool {
  game = turn.before.game
  has_turn(:red, game.turn) and (game.place(:pip) is :on(_) or game.place(:quill) is :on(_))
}

// Red's last move is gone, with just the turns since. If Red hasn't moved, nothing has changed.
spec fn is_taken_back(before: Session, after: Session) -> Bool {
  if every turn in before.past { not was_reds_move(turn) } { return identical(after, before) }
  left = after.past.size
  left < before.past.size
    and was_reds_move(before.past[left])
    and (every later in left + 1..before.past.size { not was_reds_move(before.past[later]) })
    and after.past == before.past[..left]
    and after.story == before.past[left].before
}

fn Session.undo(edit self) -> List<Text> {
  claim is_taken_back(old self, self)

  at = @past.find_last_where(turn => is_red_to_move(turn.before.game))
    else return ["There's nothing to take back."]
  undone = @past[at]
  @story = undone.before
  @past.truncate(at)
  ["You take back `{command.spell(undone.move)}`."] + @board()
}

fn Session.preview(self, move: Move) -> List<Text> {
  var trial = copy @story
  var lines = trial.play(move)
  if trial.game.is_over() { lines.push("That ends the game. {verdict(trial.game)}") }
  lines.map(line => "  {line}")
}

pub fn Session.closing(self) -> List<Text> {
  claim never panics

  [""] + parade.draw(@story) + ["", picture.tally(@story.game), verdict(@story.game)]
}

fn verdict(game: Game) -> Text {
  if not game.is_over() { return "The game was left unfinished." }
  ending = if game.attached_count() == 0 { "The stem is bare" } else { "Dusk falls" }
  lead = game.score(:red) - game.score(:black)
  if lead == 0 { return "{ending}, and it's a draw." }
  "{ending}, and {if lead > 0 { "Red" } else { "Black" }} wins by {lead.abs().with_noun("cell", "cells")}."
}

// However two sessions came about, the same moves from the same opening give the same game and the
// same steals, now and at each turn before.
pub proof fn the_moves_decide_the_game(one: Session, other: Session, turns: Size) {
  require one.opening() == other.opening() and one.moves() == other.moves()
  require turns <= one.past.size
  claim story_at(one.past, one.story, turns) == story_at(other.past, other.story, turns)

  if turns > 0 { the_moves_decide_the_game(one, other, turns - 1) }
}

// No session holds a move that the rules forbid, or a position that its move doesn't give.
pub proof fn every_turn_kept_to_the_rules(sitting: Session, at: Size) {
  require at < sitting.past.size

  spec turn = sitting.past[at]
  claim if turn.before.game.refusal(turn.move) returns _ { is_allowed(turn.before.game, turn.move) }
  claim story_at(sitting.past, sitting.story, at + 1).game == turn.before.game.after(turn.move)
}
