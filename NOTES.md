# Notes

## Open questions about the spec
- **Who gets a piece that rivals ride together?** The spec gives a piece to "the ant standing on
  it", but also speaks of "its riders". Here all riders lift together, and share it evenly.
- **Is a dropped ant out for good?** The spec doesn't say. Here she climbs back after a long wait,
  so that one slip doesn't decide the game.
- **May a side pass?** Here it may. So the computer always has a harmless move, and never drops its
  own ant at all.

## Rules that must always hold
1. Every cell is attached, carried home or dropped, and is never counted twice.
2. A piece comes free exactly when it loses its last connection to the stem.
3. A freed piece goes to the ants standing on it if they can carry it, whoever bit it free.
   Otherwise it drops, and they drop with it. No ant carries more than four cells.
4. The computer never drops its own ant when it has a harmless move.
5. No ant stands on thin air or on another ant, and a move that's refused costs nothing.
6. The same seed and the same moves give the same game, and every game ends.
7. The drawn leaf shows the game's own cells, edges and ants whenever the player is asked to move.

## Other rules
- When a shared piece doesn't divide evenly, the odd cells go to its riders in this order: the
  biter, her teammate, and then her rivals, with Pip before Quill and Yara before Zed. But two odd
  cells among four riders go one to each team.
- An ant comes back to the free square of the stem that's farthest into the leaf.
- The edges between the stem's own squares can't be bitten.
- A team's turn passes by itself while both its ants are away.
- A sail counts as carried home as soon as it's lifted, even if dusk falls on the way.
- A carry is called a steal if the rival made more of the bites that part the piece from what's left
  of the leaf. It scores the same as any other.
- A hint is the hard level's move, whatever level the computer plays at.
- `quit` or the end of the input shows the parade so far, names no winner, and exits with 0.
- Color is used only on a terminal, and not if `NO_COLOR` is set.
