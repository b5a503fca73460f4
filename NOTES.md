# Notes

## Open questions about the spec
- **Who gets a piece that rivals ride together?** The spec gives a piece to "the ant standing on
  it", but also speaks of "its riders". Here all riders lift together, and share it evenly.
- **Is a dropped ant out for good?** The spec doesn't say. Here she climbs back after a long wait,
  so that one slip doesn't decide the game.
- **May a side pass?** Here it may. So the computer always has a harmless move, and never drops its
  own ant at all.
- **May the computer sit out a standoff?** Here it waits if no move looks better than staying put,
  as when its ant holds a doorway, and that can last many turns. A limit on waiting would keep the
  game moving, but would make it give up good positions.

## Rules that must always hold
1. Every cell is attached, carried home or dropped, and is never counted twice.
2. A piece comes free exactly when it loses its last connection to the stem.
3. A freed piece goes to the ants standing on it if they can carry it, whoever bit it free.
   Otherwise it drops, and they drop with it. No ant carries more than four cells.
4. The computer never drops its own ant when it has a harmless move.
5. No ant stands on thin air or on another ant, and a move that's refused costs nothing.
6. The same seed and the same moves give the same game, and every game ends.
7. The drawn leaf shows the game's own cells, edges and ants whenever the player is asked to move.

## Other rules
- When a shared piece doesn't divide evenly, the odd cells go to its riders in this order: the
  biter, her teammate, and then her rivals, with Pip before Quill and Yara before Zed. But two odd
  cells among four riders go one to each team.
- A shared piece is torn by columns, from the stem's end, whoever stands where. So a rider's sail
  may be in scraps, and may not include her own cell.
- An ant comes back to the free square of the stem that's farthest into the leaf.
- The edges between the stem's own squares can't be bitten.
- A team's turn passes by itself while both its ants are away.
- A sail counts as carried home as soon as it's lifted, even if dusk falls on the way.
- A carry is called a steal if the rival made more of the bites that part the piece from what's left
  of the leaf. It scores the same as any other.
- If some move looks better to the computer than resting, it bites or improves its position, even
  where a rival could answer that. It waits instead only if it foresees that the game depends on it.
- A hint is the hard level's move, whatever level the computer plays at.
- `quit` or the end of the input shows the parade so far, names no winner, and exits with 0.
- Color is used only on a terminal, and not if `NO_COLOR` is set.
