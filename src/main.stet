import cli
import ./game { Game }
import ./growth
import ./picture

// Cut Your Own Sail: a cutting game for leafcutter ants.
data Options {
  seed: Int?,  // grow this leaf, and not a random one
}

Options is cli.Cli { seed as "--seed N" }

// A seed that the program picks is short enough to type again.
const random_seeds = 100_000

fn main() -> u8 {
  options = cli.read<Options>("sail") catch e { return cli.report(e) }
  seed = options.seed else Random.below(random_seeds)
  Console.print("Cut Your Own Sail, leaf {seed}")
  for line in picture.draw(Game(growth.grow(seed))) { Console.print(line) }
  0
}
