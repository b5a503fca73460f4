# Cut Your Own Sail

A cutting game for the terminal. Your two leafcutter ants and the computer's two walk a seeded leaf
and bite through the edges between its cells. Whoever carries more cells home by dusk wins.

```
    a    b    c    d    e    f    g    h    i    j    k    l
 1      ░·░░░░·░░░░·░░░[Y]░░░·░                                1
        ░░░░░░░░░░░║░       ░░░
 2      ░·░░░░·░░░░·░  ░·░░░░·░░░░·░░░(P)░░░·░                 2
        ░░░░░░░░░░░░░  ░░░       ░░░       ░║░
 3      ░·░░░░╔════·░░░░·░░░░╔════·░░░░·░░░░║░░░░·░░░░·░       3
        ░░░░░░║░░░░░░░░░░░░░░║░░░░░░░░░░░░░░║░░░░░░░░░░░
 4 █████(Q)██[Z]██████████≡≡≡╩≡≡≡≡╦≡≡≡≡·≡≡≡≡╩════╦════·════·░  4
```

## Running it

    stet build
    tmp/main                        # play a random leaf
    tmp/main --seed 1 --level easy  # the levels are easy, normal and hard
    tmp/main --watch hard           # the computer plays your side too

Type a move on each line. `p f3 up` walks Pip to f3 and bites that square's upper side, `q b3` only
walks Quill, `q up` bites where she stands, and `rest` passes. `try p f3 up` shows what a move would
do. There are also `hint`, `look`, `help` and `quit`.

## The rules
- You're Red, and move first. On a turn, one ant walks up to three steps and may then bite once.
  She can't cross a cut, share a square, or pass a rival except on the stem.
- An edge takes one bite, a vein (`═` or `║`) two, and the thick part of the midrib (`≡`) three.
- A piece comes free when its last link to the stem is cut, no matter who cuts it.
- Each ant on it can lift four cells. If they can lift it together, they share it evenly, rivals
  included, and miss two turns carrying it home.
- If it's too heavy, it drops with them, and they miss six turns. With no rider, it just drops.
- The game ends after 30 rounds, or when the stem is bare, with a parade of the sails.

Two ants on one big piece are quickest, but a rival can step aboard for a share, or bite it loose
before your second ant is on. An ant in a piece's last doorway keeps rivals out.

## What's proved
These hold for every leaf and every move, in the calls that return.
- Every cell is attached, carried home or dropped, and is in just one of those counts. Its fate is
  decided once, and the counts always add up to the same total.
- A cell comes free exactly when no path of uncut edges leads from it to the stem any more. A bite
  thins only its own edge, and only by one.
- A freed piece is carried by ants who were standing on it if it has at most four cells for each of
  them. Otherwise it drops, and they fall. Any other ant on the leaf stays on it.
- No ant stands on thin air or on another ant, and a refused move changes nothing.
- The computer's move is always allowed, and never drops one of its own ants.

## What's only tested
- Which squares are neighbors, how far an ant can walk, and which moves are refused.
- That riders get even shares of at most four cells, how long they're away, and when the game ends.
- That the computer takes steals, and that each level beats the one below it on a few leaves.
- Growing the leaf, that a seed repeats its game, reading commands, and all that's printed.
