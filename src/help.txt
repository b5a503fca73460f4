Carry home more cells than Black before dusk, which falls after round 30.

On your turn one ant walks up to 3 steps, and may then bite one side of her
square. She can't cross a cut, or pass a rival except on the stem.

  ░·░  a cell    ███  the stem    ═ ║  a vein: 2 bites    ≡  the midrib: 3

A piece comes free when its last link to the stem is cut, whoever cuts it.
Each ant on it can lift 4 cells, and they share it evenly, rivals included.
They miss 2 turns carrying it home. If it's too heavy, it drops with them,
and they miss 6 turns climbing back. With nobody on it, it just drops.

  p f3 up       Pip walks to f3 and bites its upper side (or: p f3 u)
  q f3          Quill only walks
  q left        Quill bites where she stands (up, down, left or right)
  rest          let the turn pass
  try p f3 up   see what a move would do, without making it
  undo          take back your last move, and every turn since
  hint          ask for a good move
  look          show the leaf again
  save FILE     write the game to a new file, and keep that up to date
  quit          leave the game

Start with --save FILE to keep a game from its first move, --resume FILE to go
on with one, or --replay FILE to see it again. The file is plain text, with a
line for each turn, and you may edit it.
