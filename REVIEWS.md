# Reviews

## 2027-01-07, at ab6033f
Two small bugs, both in how `save` takes a name. None was found in the rules or the computer's play.

### Bugs
1. **`save` changes a name that isn't UTF-8, and so can stop keeping the file that it names.** Such a
   name comes from a terminal that's set to Latin-1. In bash:

       tmp/main --seed 1 --save $'caf\351' < /dev/null
       printf 'save caf\351\nrest\n' | tmp/main --resume $'caf\351'

   `caf\351` should end with five lines, since README.md has `save` write the named file and keep it
   up to date. Refusing the name would have left it kept too. Instead the game says `Saved to caf�.`,
   and makes and keeps another file, `caf\357\277\275`. `caf\351` stays at three lines, so resuming
   it again loses sight of every turn since the `save`.
2. **`save` refuses the kept file if that has gone missing behind a link.**

       tmp/main --seed 1 --save a < /dev/null; ln -s a l
       (sleep 1; rm a; echo save l; echo save l) | tmp/main --resume l

   Both saves should say `Saved to l.`, since `l` is the kept file, and NOTES.md has a missing one
   made again. The first says `l is already there. Choose another name.` Nothing is lost: the file
   is made again before the next prompt, and the second save succeeds.

### Gaps for the owner to decide
- **Another program's write can be lost without a word,** as README.md warns, though rule 11 in
  NOTES.md has no exception. Of 1,000 appends aimed at the half millisecond that a turn's save took,
  90 were lost. The rest were left alone and reported.
- **`hasty` doesn't always free the most cells,** because it spares its own ants. That's the open
  question in NOTES.md, and it changed a move in 118 of 253 games against a random, greedy Red.
  Resume leaf 42 after `q c5 down`, `y d6 up`, `p e7 up`, `y d6 right`, `q d7`, `z d2 right`,
  `q c5 down`, `y d7 right`, `p e7 right`. It plays `y c6 left` for four cells, where `y b6 up` frees
  five and drops Yara.
- **A game can't be saved once it has ended.** If its file is first found changed after the last move
  or a `quit`, it says so and exits, with no chance to save to another name.
- **A watched game that's interrupted keeps none of its new turns,** since it's saved only at its
  start and end. Ctrl-C two seconds into `--seed 1 --level hard --watch hard --save w` leaves just
  the heading.
- **A game that's suspended in the middle of a save holds up any other game on that file.** The other
  was still waiting after 15 seconds, and had said why on standard error.

### What was tried
- The 15 given cases, which all match.
- 400 whole games with random undos, at every level and with the lowest and highest seeds, against a
  separate model of the rules. The drawn leaves, records, scores, steals and replayed closings
  agreed. So did 9,065 of `hasty`'s turns, by NOTES.md's rule, and a sample of answers after a resume.
- 160 games in which Red only rests. Black won them all, and never stalled.
- A kept file that's edited, emptied, removed, moved, linked, swollen to 2 GB or played on in another
  game, or whose folder has gone. Also failing writes, odd names, hand-edited records, records from
  pipes, and a typed line of 20 MB.
- 300 races between two games on one file, in which just one kept it and the other said so, and 300
  kills around a save, which all left a whole record.
- File permissions and color weren't tried.

## 2027-01-07, at 2eed40f
A second look, where the first didn't go. It found no new bug. The code hasn't changed, so the two
above are still open.

### Gaps for the owner to decide
- **A move that ends the game can't be taken back, and `try` doesn't warn of it.** Run
  `--seed 2 --watch hasty --save w`, remove the last line of `w`, and resume it. `try q e4 right`
  tells of the piece, but not that it bares the stem in round 27. Playing it loses the game and
  exits. A finished game has no prompt when it's resumed, so the only way back is to edit the
  record, if one was kept.
- **A hard link counts as the kept file only until the next write.** After `--seed 1 --save g` and
  `ln g h`, resume `g` and type `save h`, `rest` and `save g`. The last says that `g` is already
  there, and `g` stays at three lines while `h` has five. NOTES.md says that a link counts as the
  kept file, and doesn't say which kind.
- **A typed name isn't read as a shell would read it.** `save "my game"` makes a file with the
  quotes in its name, and `save ~/x.sail` says only that it couldn't save.
- **One ant can shut the computer out until dusk,** which is the standoff that NOTES.md allows. In
  `--seed 273 --level easy --watch hard`, Quill stands on f4, the last way off the stem. Black rests
  from round 24 on, while 18–18 becomes 25–18 to Red, and never bites e4-f4, which holds all of the
  leaf that's left. From that position, `normal` and `hard` don't bite either.

### What was tried
- 480 whole games, at every level, against a new model of the rules and their messages. Red followed
  hints, trailed Black's ants, stripped the stem or took what it could. All that was told of each
  turn agreed, as did 2,919 hints, each sail's shape and caption in the parade, and the verdicts,
  with 231 bare stems and 11 draws among them. So did 77,612 `try` lines, though of a refusal only
  that it was one. No hint or answer to a move took over 0.3 seconds.
- The endings of those games. In the last eight turns, the computer passed up a win on the spot only
  where that would drop its own ant. Against a full search of the last four turns, 236 of 237 hints
  and `hard` moves kept the best result. The other gave up a draw, by `y f1 down` in round 29 of
  `--seed 179 --level hard --watch hard`.
- Color on a terminal, in 30 watched games, whose text matched the plain ones, and under ten
  settings of `TERM`, `NO_COLOR` and the like. An empty `NO_COLOR` leaves color on, as is customary.
- Ctrl-C, Ctrl-D, a hangup and a suspension at the prompt. Each left the kept file up to date.
- Files and folders that can't be read or written, from the start or for a while, and strict umasks.
  Modes were kept, each failure was reported, and saving caught up once it could.
- A byte-order mark before a blank line, Unicode spaces, a record cut short or given twice, a 200 MB
  file that isn't a record, names of up to 256 bytes, the game's output added to its own record,
  closed and full streams, and odd options.
- The 8 cases of the earlier ticket, on keeping a game, which still match.
