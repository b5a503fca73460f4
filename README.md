# Cut Your Own Sail

Cut Your Own Sail is a game for the terminal, which you play against the computer. Leafcutter ants
carry scraps of leaf home like green sails. Your two ants and the computer's two walk over one leaf,
and bite through the edges between its cells. A piece that comes free goes to the ants standing on
it, if they can carry it. Whoever carries more cells home by dusk wins.

## The rules
- You're Red, with the ants Pip and Quill, and you move first. The computer is Black, with Yara and
  Zed. Every ant starts on the stem.
- On a turn, one ant walks up to three steps, and may then bite one side of her square. She can't
  cross a cut, share a square, or pass a rival except on the stem. You may also let the turn pass.
- An edge takes one bite to cut, a vein takes two, and the thick part of the midrib takes three.
- A piece comes free when its last link to the stem is cut, no matter who cuts it.
- Each ant on it can lift four cells. If they can lift it together, they share it evenly, rivals
  included, and miss two turns carrying it home.
- If it's too heavy, it drops with them, and they miss six turns climbing back. With nobody on it,
  it just drops.
- The game ends with a parade of the sails, when dusk falls after 30 rounds or the stem is bare.

## A first game
You need the Stet toolchain. In this folder, build the game, and start it at its gentlest level:

    stet build
    tmp/main --seed 1 --level hasty

It shows the leaf, and asks for your move:

    Cut Your Own Sail: leaf 1, against the hasty computer.
    You are Red, (P) and (Q). Stand on a piece of up to 4 cells, and cut it free.

    Round 1 of 30.  Red 0, Black 0.  0 dropped, 54 still attached.
        a    b    c    d    e    f    g    h    i    j    k    l
     1      ░·░░░░·░░░░·░░░░·░░░░·░                                1
            ░░░░░░░░░░░║░░░░░░░░░░░
     2      ░·░░░░·░░░░║░░░░·░░░░·░░░░·░░░░·░░░░·░                 2
            ░░░░░░░░░░░║░░░░░░░░░░░░░░║░░░░░░░░░║░
     3      ░·░░░░╔════╝░░░░·░░░░╔════╝░░░░·░░░░║░░░░·░░░░·░       3
            ░░░░░░║░░░░░░░░░░░░░░║░░░░░░░░░░░░░░║░░░░░░░░░░░
     4 █████(Q)██[Z]██[Y]██(P)≡≡≡╩≡≡≡≡╦≡≡≡≡·≡≡≡≡╩════╦════·════·░  4
            ░░░░░░║░░░░░░░░░░░░░░░░░░░║░░░░░░░░░░░░░░║░░░░░░
     5      ░·░░░░╚════╗░░░░·░░░░·░░░░╚════╗░░░░·░░░░·░░░░·░       5
            ░░░░░░░░░░░║░░░░░░░░░░░░░░░░░░░║░░░░░░
     6      ░·░░░░·░░░░║░░░░·░░░░·░░░░·░░░░·░░░░·░                 6
            ░░░░░░░░░░░║░░░░░░░░░░░░░░░░
     7      ░·░░░░·░░░░·░░░░·░░░░·░░░░·░                           7
        a    b    c    d    e    f    g    h    i    j    k    l
    (P) Pip on e4                           (Q) Quill on b4
    [Y] Yara on d4                          [Z] Zed on c4
    Your move, such as `p f3 up`, or `hint` or `help`:

A square is named by its column and its row, so Pip stands on e4. A cut will show as a gap.

| Mark | What it is |
|-|-|
| `░·░` | A cell of the leaf |
| `███` | The stem |
| `═` or `║` | A vein, which takes two bites |
| `≡` | The thick part of the midrib, which takes three |
| `(P)` and `(Q)` | Your ants |
| `[Y]` and `[Z]` | The computer's ants |

The last two cells of the top row, e1 and f1, are held by just three edges. Type these lines, one at
each prompt. The first walks Pip to e1 and bites that square's lower side.

    p e1 down
    p f1 down
    p e1 left

Black answers each move, and the leaf is drawn again. The third bite frees the piece while Pip is
standing on it, so she carries it home:

    Pip walks to e1 and cuts e1-d1.
      Pip hoists a sail of 2 cells, and sets off home.
    Zed walks to d6 and gnaws the vein at d6-d5 (1 bite to go).

    Round 4 of 30.  Red 2, Black 0.  0 dropped, 52 still attached.
        a    b    c    d    e    f    g    h    i    j    k    l
     1      ░·░░░░·░░░░·░                                          1
            ░░░░░░░░░░░║░
     2      ░·░░░░·░░░░║░░░░·░░░░·░░░░·░░░░·░░░░·░                 2
            ░░░░░░░░░░░║░░░░░░░░░░░░░░║░░░░░░░░░║░
     3      ░·░░░░╔════╝░░░░·░░░░╔════╝░░░░·░░░░║░░░░·░░░░·░       3
            ░░░░░░║░░░░░░░░░░░░░░║░░░░░░░░░░░░░░║░░░░░░░░░░░
     4 █████(Q)███████████████≡≡≡╩≡≡≡≡╦≡≡≡≡·≡≡≡≡╩════╦════·════·░  4
            ░░░░░░║░░░░░░░░░░░░░░░░░░░║░░░░░░░░░░░░░░║░░░░░░
     5      ░·░░░░╚════·░░░░·░░░░·░░░░╚════╗░░░░·░░░░·░░░░·░       5
                      ░░░░░░░░░░░░░░░░░░░░░║░░░░░░
     6      [Y]░░░·░░░[Z]░░░·░░░░·░░░░·░░░░·░░░░·░                 6
            ░░░░░░░░░░░║░░░░░░░░░░░░░░░░
     7      ░·░░░░·░░░░·░░░░·░░░░·░░░░·░                           7
        a    b    c    d    e    f    g    h    i    j    k    l
    (P) Pip carrying, back in round 6       (Q) Quill on b4
    [Y] Yara on b6                          [Z] Zed on d6
    Your move, such as `p f3 up`, or `hint` or `help`:

You lead by two cells, and can play on with Quill until Pip is back. Two ants on one big piece are
quickest, but a rival can step aboard for a share, or bite it loose before your second ant is on. An
ant in a piece's last doorway keeps rivals out.

## Playing
You can type any of these at the prompt.

| Line | What it does |
|-|-|
| `p f3 up` | Pip walks to f3, and bites its upper side. The sides are up, down, left and right. |
| `q b3` | Quill only walks. |
| `q up` | Quill bites where she stands. |
| `rest` | The turn passes. |
| `try p f3 up` | You see what a move would do, without making it. |
| `hint` | You see the move that the hard level would make, whatever level you're playing. |
| `undo` | Your last move is taken back, with every turn since. |
| `save FILE` | The game is kept in that file, as described below. |
| `look` | The leaf is drawn again. |
| `help` | You see the rules and these commands. |
| `quit` | You leave the game. |

If the move that `try` or `hint` shows would itself end the game, it says so, and gives the result.
It doesn't look ahead to Black's reply. You can repeat `undo` back to round 1, but it isn't offered
once the game is over.

The options choose the leaf and the computer's level:

    tmp/main                        # play a random leaf, at the normal level
    tmp/main --seed 7 --level easy  # the same seed always grows the same leaf
    tmp/main --watch hard           # the computer plays your side too, at this level

### The levels
From the weakest to the strongest, the levels are `hasty`, `easy`, `normal` and `hard`.

`hasty` can't resist cutting something loose. If it can set a piece free without dropping one of its
own ants, it frees the most cells that it can, whoever gets them, and even if nobody does. Among
equals, it takes the move that scores most for its own team, then Pip before Quill or Yara before
Zed, then the square that she bites from, by column and then by row, and then the side: up, right,
down, left. With no such cut, it plays just what `easy` would.

## Keeping a game
`save monday.sail` writes the game's record, and keeps that file up to date until you save to
another name. It won't replace any other file, and if a write fails, it says so and play goes on.
If something else changes the kept file, the game leaves it alone, says once that it's no longer
kept, and goes on. Save to a new name to keep the game again. A watched game's file is brought up
to date after each turn, so you can stop it at any time and resume it.

These options keep a game from the start, go on with one, or show it again:

    tmp/main --save monday.sail                    # keep it from the start, with --watch too
    tmp/main --resume monday.sail                  # play on, and keep that file up to date
    tmp/main --resume monday.sail --save try.sail  # play on, and leave monday.sail as it is
    tmp/main --resume monday.sail --watch hard     # the computer finishes your game
    tmp/main --replay monday.sail                  # show it again, as a watched game

`--resume` takes no `--seed` or `--level`, and `--replay` takes no other option.

### The record
A record is plain text, with three heading lines and then each turn of both sides. Any pass is
`rest`.

    Cut Your Own Sail
    leaf 1
    level easy
    p e3 up
    y c2 down

You may edit it, with blank lines, Windows line ends and any spelling of a move that can be typed.
Its moves are played as written. One with a bad heading or a move that isn't allowed is refused
whole, with the number of its first bad line. The exit code is 1 for that, for a record that can't
be read and for a `--save` that can't begin, and 2 for a wrong option.

### Typed names
The name after `save` is the rest of the line. One pair of `"` or `'` around all of it is dropped,
as in `save "my game"`, and then a leading `~/` stands for the folder in `HOME`. Any other quote or
`~` is part of the name, and nothing else is expanded: not `~pip/`, `$HOME`, `*` or a backslash. The
name has to be valid UTF-8, though one on the command line needn't be.

## What's proved, and what's only tested
What's proved holds for every leaf and every move, and `stet prove --thorough` checks it. What's only
tested has been tried on examples or on random games, by `stet test --thorough --scripts`. A module's
tests are beside it in src/, and those of whole runs are in src/main.tests and src/scenes/.

### Cells and pieces
These are proved:
- Every cell is attached, carried home or dropped, and is in just one of those counts. Its fate is
  decided once, and the counts always add up to the same total.
- A cell comes free exactly when no path of uncut edges leads from it to the stem any more. A bite
  thins only its own edge, and only by one.
- A freed piece is carried by the ants who were standing on it if it has at most four cells for each
  of them. Otherwise it drops, and they fall. Any other ant on the leaf stays on it.
- No ant ever carries more than four cells. Shares differ by one cell at most. Nobody gets more than
  the biter if she's on the piece, or than her teammate if only the teammate is. A team's score
  grows by just what its own ants carry.

These are only tested:
- The other odd cells of a shared piece go to the right ants. That's tried for every set of riders,
  every biter and every size up to 17.
- A grown leaf has the right shape and veins.

### Turns
These are proved:
- Until the game is over, a move is allowed exactly when it's a rest, or a walk and a bite that keep
  to the rules above. A refused move changes nothing. No ant stands on thin air or on another ant.
- An ant misses two of her team's turns if she carries, and six if she falls. Nothing that happens
  meanwhile changes that, and she comes back to the free square of the stem that's farthest into the
  leaf.
- A game starts in round 1, with every ant on the stem. It's over exactly when 30 rounds have been
  played or the stem is bare, so none has more than 60 moves. Until then there's always a move.
- You never move for Black. Unless you're watching, the computer takes Red's turn only while both
  your ants are away.

These are only tested:
- A seed repeats its game.
- The right team is named as the winner.

### The computer
These are proved:
- The move that the computer plays is always allowed, and never drops one of its own ants.
- Of the cuts that it judges safe, `hasty` picks the one that frees the most cells, with ties broken
  as above.

These are only tested:
- `hasty` judges every cut safe unless one of its own ants would fall, and with no safe cut it plays
  as `easy` does.
- The computer considers every move and takes steals, each side plays at its chosen level, and a
  hint is the hard level's move.
- In random games, it counts on just the walks that the rules allow, and the normal level doesn't
  wait while it sees progress to make.
- Each level takes more cells than the one below it, on three leaves, and in slow/levels.sh on forty.

### What you type and see
This is proved:
- Apart from `undo`, a typed line changes the game only if it's read as a move that's allowed, and
  then plays that move. `try` and `hint` play nothing, no line changes a level, and only `quit`
  quits.

These are only tested, as is all that's printed:
- Commands and options are read as they should be.
- The drawn leaf shows the game's cells, edges and ants, and an ant comes back in the round that was
  promised. Both are read back at every turn of random games.
- The closing map, the parade, the steals, `try` and color agree with random games too.
- On random scraps of leaf, `try` and `hint` foretell the end of the game, and its result, for just
  the moves that bring it.
- The other messages match their examples.

### Undo and records
These are proved:
- `undo` takes back Red's last turn that didn't pass by itself, and just the turns since. If there's
  none, it changes nothing.
- Whether it was played, taken back or read from a record, a game is just what its remaining moves
  give on its leaf, steals included, and each of those moves was allowed. So no record brings about
  a position that the rules don't allow.

These are only tested:
- The right leaf, level and moves are read from a file. In random games with undos, a record reads
  back as the game that wrote it. Edited and bad records have examples.
- A replay prints what was watched.
- In a few examples, the computer answers the same way after an undo or a resume.

### Saving
These are proved:
- A save writes all of a file or none of it, and only under a free name or in place of the kept file.
- A save succeeds only once it has written the game's record to the file that it was given, or found
  it there, and that's then the kept file.
- A save that fails leaves the same file kept, unless it reports that file as changed, and then none
  is kept.
- The game looks at the kept file before replacing it, and goes ahead only if it's missing or holds
  what the game remembers.

These are only tested:
- A typed name leads to the right file, whatever bytes, quotes or `~` it has. A link to the kept
  file is told from other links, even if their files are missing. Links and pipes are also tried on
  a real disk, in test/keep.sh.
- The kept file is up to date, and is whole after a kill, a power cut or a failing disk, which are
  simulated. A watched game is killed at each file operation of its first and last few turns, and
  its file lacks at most the last turn that was shown.
- The game remembers just what it last read or wrote in the kept file.
- A changed file is reported once and left alone, and the game's own failed write isn't taken for a
  change. Of two games on one file, neither loses a turn without saying so.

### Crashes and waits
These are proved:
- Growing a leaf, playing the computer's turn and answering any line but `save` always finish.
- The program never panics. That leaves out running out of memory, or of stack in the computer's
  search, which is four turns deep at most.

### Where the proofs stop
- They take as given which squares are the stem, which ants are on which team, and that an edge is
  cut when it has no bites left. They say nothing of how thick a grown leaf's edges are.
- Apart from ruling out panics, they begin once a line has been read as a command, and end before
  anything is put into words or drawn. They don't say that `main` goes on asking until the game
  ends, or what it saves and when.
- Apart from `hasty`'s cuts, a computer that always rested would satisfy them.
- They don't say that a save finishes. It may wait for as long as another game is saving to the same
  file.
- They trust Stet's file library to write a file whole, to tell whether two names lead to one file,
  and to check the kept file once more just before replacing it. A change that another program makes
  in the instant after that check can still be lost. Two copies of this game take turns, so they
  can't do that to each other.
