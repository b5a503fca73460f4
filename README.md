# Cut Your Own Sail

A cutting game on a veined leaf, for the terminal. SPEC.md describes it.
