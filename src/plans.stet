// Finds the pieces that are cheap to cut out of a leaf. It doesn't matter who began an outline, so
// a rival's half-cut piece is a plan like any other.
import ./grid { Edge, Side, Square, border, is_stem, square_count }
import ./leaf { Leaf, step }

// A piece, and the uncut edges that still hold it.
pub data Plan { cells: List<Square>, outline: List<Door> }

// An edge of a piece's outline, and the cell on its inner side.
pub data Door { edge: Edge, cell: Square }

// Returns the bites that would free the piece, or none if part of it has gone.
pub fn Plan.bites_left(self, leaf: Leaf) -> Size? {
  if not @cells.all(cell => leaf.holds(cell)) { return none }
  @outline.sum(door => Int(leaf.edges[door.edge]))
}

// A piece isn't worth a thought if it takes this many more bites than it has cells.
const wasted_bites = 4

// There are far too many pieces to list, so this grows them a cell at a time. At each size, it
// keeps the cheapest one that it has found around each cell.
pub fn find(leaf: Leaf, max_cells: Size) -> List<Plan> {
  var patches = List<Patch>(), plans = List<Plan>()
  for square in 0..square_count {
    if leaf.holds(square) and not is_stem(square) { patches.push(Patch {}.with_cell(leaf, square)) }
  }

  for size in 1..=max_cells {
    for patch in patches {
      if patch.bites < size + wasted_bites { plans.push(patch.plan(leaf)) }
    }

    patches = cheapest_around_each_cell(patches.flat_map(patch => patch.extensions(leaf)))
  }

  plans
}

// A piece that's being grown, with its cells in the grid's order.
type Patch { cells: List<Square> = [], bites: Int = 0 }
  // A cell has four sides, and each takes three bites at most.
  claim @bites.abs() <= 12 * @cells.size

fn Patch.with_cell(self, leaf: Leaf, cell: Square) -> Patch {
  var cells = @cells, bites = @bites
  for side in Side.all {
    shared = border(cell, side) else continue
    thickness = Int(leaf.edges[shared.edge])
    bites += if @cells.has(shared.neighbor) { -thickness } else { thickness }
  }

  cells.insert(@cells.partition_point(other => other < cell), cell)
  Patch { cells, bites }
}

fn Patch.extensions(self, leaf: Leaf) -> List<Patch> {
  var extensions = List<Patch>()
  for cell in @cells {
    for side in Side.all {
      next = step(leaf.edges, cell, side) else continue
      if not is_stem(next) and not @cells.has(next) { extensions.push(@with_cell(leaf, next)) }
    }
  }

  extensions
}

fn Patch.plan(self, leaf: Leaf) -> Plan {
  var outline = List<Door>()
  for cell in @cells {
    for side in Side.all {
      shared = border(cell, side) else continue
      if leaf.edges[shared.edge] > 0 and not @cells.has(shared.neighbor) {
        outline.push(Door { edge: shared.edge, cell })
      }
    }
  }

  Plan { cells: @cells, outline }
}

fn cheapest_around_each_cell(take patches: List<Patch>) -> List<Patch> {
  patches.sort_by_int(patch => patch.bites)
  var is_covered = [false; square_count], kept = List<Patch>()
  for patch in take patches {
    if patch.cells.all(cell => is_covered[cell]) { continue }
    for cell in patch.cells { is_covered[cell] = true }
    kept.push(patch)
  }

  kept
}
