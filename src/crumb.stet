// Tells exactly whether a loose part of the sheet is only a crumb of rounding.
//
// A part is more than a step thick just if a line of one step fits in it, clear of its edges.
// Where edges cross, the only place for that line may be between whole steps.

import ./edge { Edge, Side }
import ./strip { Extent, Strip }

// A line, which lets through the points at which `per_x * x + per_y * y + rest` is above zero.
data Wall { per_x: Int, per_y: Int, rest: i128 }

// Lets through what's above an edge if `up` is 1, or below it if that's -1.
fn Wall.new(edge: Edge, up: Int) -> Wall {
  Edge { from, to } = edge
  way = up * edge.way_along()
  Wall {
    per_x: way * (from.y - to.y),
    per_y: way * (to.x - from.x),
    rest: way * (from.x * to.y - from.y * to.x),
  }
}

// Lets a point through if this wall lets through the one that's this far on from it.
fn Wall.ahead(self, x: Int, y: Int) -> Wall {
  Wall { ..self, rest: @rest + @per_x * x + @per_y * y }
}

// Lets through every point whose y this wall lets through at this x.
fn Wall.at_x(self, x: Int) -> Wall { Wall { ..@ahead(x, 0), per_x: 0 } }

// Some sheet between two values of x, with no edge through it. So it's convex.
pub type Cell { left: Int, right: Int, edges: List<Wall> }

// The cell that's above all of the floors and below all of the ceilings, none of which is upright.
fn Cell.new(extent: Extent, floors: [Edge], ceilings: [Edge]) -> Cell {
  edges = floors.map(edge => Wall(edge, 1)) + ceilings.map(edge => Wall(edge, -1))
  Cell { left: extent.left, right: extent.right, edges }
}

// Follows some of the gaps at one side of a strip, as far as they go through it. Each is given by
// the number of edges below it, going upward.
pub fn cells_of(strip: Strip, side: Side, counts: [Int]) -> List<Cell> {
  extent = strip.extent
  far: Side = if side is :left { :right } else { :left }
  rising = strip.links_at(side).map(link => link.edge)
  floors =
    facing_gaps(rising, counts, (a, b) => extent.height_of(a, far).clears(extent.height_of(b, far)))
  ceilings = facing_gaps(
    rising.reversed(),
    counts.reversed().map(count => rising.size - count),
    (a, b) => extent.height_of(b, far).clears(extent.height_of(a, far)),
  ).reversed()

  List.filled_by(counts.size, at => Cell(extent, floors[at], ceilings[at]))
}

// For the gap that comes after each of these numbers of edges, returns those of them that can bound
// it. An edge can only do that if it overtakes all the later ones by the strip's far side.
fn facing_gaps(
  edges: [Edge],
  counts: [Int],
  overtakes: fn(Edge, Edge) -> Bool,
) -> List<List<Edge>> {
  var found = List<List<Edge>>(), facing = List<Edge>(), passed = 0
  for count in counts {
    for edge in edges[passed..count] {
      while facing.last() is some(before) and not overtakes(before, edge) { _ = facing.pop() }
      facing.push(edge)
    }

    found.push(facing)
    passed = count
  }

  found
}

// The walls round the points from which this step ends in the cell.
fn Cell.walls(self, x: Int = 0, y: Int = 0) -> List<Wall> {
  sides = [Wall { per_x: 1, per_y: 0, rest: -@left }, Wall { per_x: -1, per_y: 0, rest: @right }]
  (@edges + sides).map(wall => wall.ahead(x, y))
}

fn Cell.has_step(self, x: Int, y: Int) -> Bool { leave_room(@walls() + @walls(x, y)) }

// Whether a step of x can go from this cell into one that starts where it ends.
fn Cell.has_step_into(self, next: Cell) -> Bool {
  doorway = (@edges + next.edges).map(wall => wall.at_x(@right))
  leave_room(@walls() + doorway + next.walls(1, 0))
}

// Whether the part that these cells make up is nowhere more than a step thick in x, or nowhere more
// than a step thick in y.
pub fn is_crumb(cells: [Cell]) -> Bool {
  if not cells.any(cell => cell.has_step(0, 1)) { return true }

  // Cells start and end on whole steps, so a step of x needs two of them at most.
  starting_at = cells.group_by(cell => cell.left)
  not cells.any(cell => {
    cell.has_step(1, 0)
      or (starting_at.get(cell.right) is some(nexts)
        and nexts.any(next => cell.has_step_into(next)))
  })
}

// Whether any point is let through by all of these walls.
fn leave_room(walls: [Wall]) -> Bool {
  // There's room at some x if each floor is below each ceiling there, which only depends on x.
  var limits = walls.filter(wall => wall.per_y == 0)
  for floor in walls {
    for ceiling in walls {
      if floor.per_y > 0 and ceiling.per_y < 0 { limits.push(floor.below(ceiling)) }
    }
  }

  limits.all(limit => match limit.per_x.sign() {
    1 => limits.all(other => other.per_x >= 0 or limit.is_left_of(other))
    0 => limit.rest > 0
    else => true
  })
}

// The upright wall that lets through each x at which this floor is below the ceiling.
fn Wall.below(self, ceiling: Wall) -> Wall {
  Wall {
    per_x: ceiling.per_x * @per_y - @per_x * ceiling.per_y,
    per_y: 0,
    rest: ceiling.rest * @per_y - @rest * ceiling.per_y,
  }
}

// Compares two upright walls that face each other. To multiply out their fractions could overflow,
// so this takes the whole steps first.
fn Wall.is_left_of(self, other: Wall) -> Bool {
  (a, b, c, d) = (-@rest, i128(@per_x), other.rest, i128(-other.per_x))
  (a.floor_div(b), a.floor_mod(b) * d) < (c.floor_div(d), c.floor_mod(d) * b)
}
