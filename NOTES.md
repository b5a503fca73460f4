# Notes

## Rules that must always hold
1. Every cell is attached, carried home or dropped, and is never counted twice.
2. A piece comes free exactly when it loses its last connection to the stem.
3. A freed piece goes to the ants standing on it if they can carry it, whoever bit it free.
   Otherwise it drops, and they drop with it. No ant carries more than four cells.
4. The computer never drops its own ant, since a side may always pass, and that's harmless. That goes
   for `hasty` too, even where such a cut would free the most cells.
5. No ant stands on thin air or on another ant, and a move that's refused costs nothing.
6. The same seed and the same moves give the same game, and every game ends.
7. The drawn leaf shows the game's own cells, edges and ants whenever the player is asked to move.
8. A game that's resumed, replayed or taken back is exactly the game that its remaining moves give:
   the same leaf, ants, waits, scores, steals and parade. The computer answers the same move in the
   same way, at every level.
9. No record can bring about a position that the rules don't allow.
10. Saving never harms another file, and never leaves a record half written, even if the write fails
    or the program is killed. When the game says `Saved to NAME.`, the file that the player named
    holds the whole game and is the kept one.
11. A change that something else has made to the kept file since the last save isn't overwritten,
    except that another program's write in the instant of a save can be lost.
12. However a watched game is stopped, a kept file that can be written holds every turn that was
    shown, except perhaps the last.
13. `try` and `hint` say that a move ends the game exactly when playing it would, and give the true
    result.

## Other rules
- When a shared piece doesn't divide evenly, the odd cells go to its riders in this order: the
  biter, her teammate, and then her rivals, with Pip before Quill and Yara before Zed. But two odd
  cells among four riders go one to each team.
- A shared piece is torn by columns, from the stem's end, whoever stands where. So a rider's sail
  may be in scraps, and may not include her own cell.
- The edges between the stem's own squares can't be bitten.
- A team's turn passes by itself while both its ants are away.
- A sail counts as carried home as soon as it's lifted, even if dusk falls on the way.
- A carry is called a steal if the rival made more of the bites that part the piece from what's left
  of the leaf. It scores the same as any other.
- The computer may sit out a standoff, for as long as no move looks better than resting. If one does,
  it bites or improves its position, even where a rival could answer that. It waits instead only if
  it foresees that the game depends on it.
- `hasty` makes its cut even if that ends the game and loses it.
- `quit` or the end of the input shows the parade so far, names no winner, and exits with 0.
- Color is used only on a terminal, and not if `NO_COLOR` is set.
- A record's heading may have extra spaces and a byte-order mark, but its capitals have to match. If
  it stops short, the bad line is the one after the file's last.
- Another name for the kept file, such as `./monday.sail` or a link, counts as that file, for `save`
  and for `--save` beside `--resume`. A symbolic link does so even while the file is missing. A hard
  link does so only until the next write. So after a `save` to one, the old name falls behind, as
  with a save to a new name.
- A kept file that's already up to date isn't written. One that was edited by hand is respelled when
  it's resumed, and one that has gone missing is made again.
- The kept file has been changed if its bytes aren't those that this game last read or wrote there,
  even if they spell the same game, or if a folder or a pipe has taken its place. That's looked for
  before each prompt, after each turn of a watched game and before the closing, even if there's
  nothing new to save.
- If a `save` to the kept file is the first to find it changed, its whole answer is that the file is
  no longer kept. A `save` to another name says nothing of the old file.
- A kept file that can't be read or written is still kept. It's tried, and reported, before each
  prompt and before the closing. A watched game also tries it after each turn, in silence.
- If a write fails and the file can't be read back either, the game later accepts both the old
  record and the new one as its own.
- A game that's killed in the middle of a save may leave a hidden file beside the kept one, which
  the next save to that name removes.
- `--help` shows the help, even beside `--replay`.
