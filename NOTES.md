# Notes

## Open questions about the spec
- **Who gets a piece that rivals ride together?** The spec gives a piece to "the ant standing on
  it", but also speaks of "its riders". Here all riders lift together, and share it evenly.
- **Is a dropped ant out for good?** The spec doesn't say. Here she climbs back after a long wait,
  so that one slip doesn't decide the game.
- **May a side pass?** Here it may. So the computer always has a harmless move, and never drops its
  own ant at all.

## Rules that must always hold
1. Every cell is attached, carried home or dropped, and is never counted twice.
2. A piece comes free exactly when it loses its last connection to the stem.
3. A freed piece goes to the ants standing on it if they can carry it, whoever bit it free.
   Otherwise it drops, and they drop with it.
4. The computer never drops its own ant when it has a harmless move.
5. No ant stands on thin air or on another ant, and a move that's refused costs nothing.
6. The same seed and the same moves give the same game, and every game ends.
