// A slow model of copies, from the rules' own words. It lays every copy out on squared paper.

import random
import swivel { Bridges, Copies, Material, Point, Profile, Refusal, plan }
import ../src/helpers { rectangle }
import ../src/squares { Square, are_one_part }

// Each square is two steps across, so that nothing is thin enough to count as a crumb.
const length = 30
const width = 14
const paper = Material { length: 2 * length, width: 2 * width }
const bridges = Bridges { width: 2 }

// With this, a plan goes exactly along its outlines.
const plain = Profile { blade_offset: 0, roller_slack: 0, carriage_slack: 0 }

// A rectangle of squares.
data Block { x: Int, y: Int, wide: Int, high: Int }

fn Block.outline(self) -> List<Point> {
  rectangle(2 * @x, 2 * @y, 2 * (@x + @wide), 2 * (@y + @high))
}

fn Block.squares(self) -> Set<Square> {
  Set.of(List.filled_by(@wide * @high, n => (@x + n / @high, @y + n % @high)))
}

fn Block.grown(self, by: Int) -> Block {
  Block { x: @x - by, y: @y - by, wide: @wide + 2 * by, high: @high + 2 * by }
}

// Bars and Os that don't touch. An O is five squares each way, and its hole comes next.
fn random_stencil(edit rng: random.Rng) -> List<Block> {
  var blocks = List<Block>()
  for _ in 0..=rng.below(9) {
    (wide, high) =
      [(5, 5), (1 + rng.below(7), 1), (1 + rng.below(2), 1 + rng.below(7))][rng.below(3)]
    block = Block { x: rng.below(14), y: rng.below(width - high), wide, high }
    if blocks.any(other => other.squares().has_any(block.grown(1).squares())) { continue }
    blocks.push(block)
    if (wide, high) == (5, 5) { blocks.push(block.grown(-1)) }
  }

  blocks
}

// Some squares, and the copy and the outline that they come from.
data Part { nth: Int, outline: Int, squares: Set<Square> }

// Every copy of the parts that are made from each block.
fn parts_of(blocks: [Block], copies: Copies, make: fn(Block) -> List<Set<Square>>) -> List<Part> {
  var parts = List<Part>()
  for outline, block in blocks {
    for nth in 0..copies.count {
      for squares in make(Block { ..block, x: block.x + nth * copies.pitch / 2 }) {
        parts.push(Part { nth, outline, squares })
      }
    }
  }

  parts
}

fn pieces_of(block: Block) -> List<Set<Square>> {
  match (block.wide, block.high) {
    (5, 5) => [0, 3].map(dx => {
      (Block { ..block, x: block.x + dx, wide: 2 }).squares().difference(block.grown(-1).squares())
    })
    (3, 3) => []
    else => [block.squares()]
  }
}

fn bridges_of(block: Block) -> List<Set<Square>> {
  if (block.wide, block.high) != (5, 5) { return [] }
  [Set.of([(block.x + 2, block.y), (block.x + 2, block.y + 4)])]
}

fn is_sheet_whole(pieces: [Part]) -> Bool {
  var left = (Block { x: 0, y: 0, wide: length, high: width }).grown(1).squares()
  for piece in pieces {
    for square in piece.squares { _ = left.swap_remove(square) }
  }

  are_one_part(left)
}

fn first_where_any(parts: [Part], others: [Part], clash: fn(Part, Part) -> Bool) -> Int? {
  parts.first_where(one => others.any(other => other.nth != one.nth and clash(one, other)))?.outline
}

// A loose part of the sheet has several outlines around it, so this doesn't say which is named.
fn refusal_for(blocks: [Block], copies: Copies, is_bridged: Bool) -> Refusal? {
  for nth in 0..copies.count {
    if blocks.any(block => block.x + block.wide + nth * copies.pitch / 2 > length) {
      return :too_many_copies(nth)
    }
  }

  if not is_bridged {
    shapes = parts_of(blocks, copies, block => [block.squares()])
    return :inside_another_copy(try first_where_any(shapes, shapes, (hole, around) => {
      around.nth < hole.nth
        and around.squares.has_all(hole.squares)
        and around.squares != hole.squares
    }))
  }

  pieces = parts_of(blocks, copies, pieces_of)
  uncut = parts_of(blocks, copies, bridges_of)
  nested = first_where_any(pieces, pieces, (piece, other) => other.squares.has_all(piece.squares))
  if nested is some(outline) { return :inside_another_copy(outline) }
  cutting = first_where_any(pieces, uncut, (piece, bridge) => bridge.squares.has_any(piece.squares))
  if cutting is some(outline) { return :cuts_bridge(outline) }
  if is_sheet_whole(pieces) { none } else { :cuts_sheet_loose(0) }
}

// Where a plan's cuts go to.
fn path_of(outlines: [List<Point>], wanted: Bridges?, copies: Copies) -> List<Point> {
  commands = plan(outlines, paper, plain, wanted, copies)
  commands.filter(command => command.pace is :cut).map(command => command.to)
}

test "copies are cut alike and in turn, and refused just when a rule would be broken" (seed: u32) {
  var rng = random.new(seed)
  blocks = random_stencil(edit rng)
  outlines = blocks.map(block => block.outline())
  for is_bridged in [false, true] {
    wanted: Bridges? = if is_bridged { bridges } else { none }
    alone = path_of(outlines, wanted, Copies { count: 1, pitch: 1 })
    for pitch in 2..=20 by 2 {
      copies = Copies { count: 2 + rng.below(3), pitch }
      match refusal_for(blocks, copies, is_bridged) {
        some(:cuts_sheet_loose(_)) =>
          expect path_of(outlines, wanted, copies) fails :cuts_sheet_loose(_)
        some(refusal) => expect path_of(outlines, wanted, copies) fails refusal
        none => {
          paths = List.filled_by(copies.count, nth => alone.map(to => Point {
            ..to,
            x: to.x + nth * pitch,
          }))

          expect path_of(outlines, wanted, copies) == paths.join([])
        }
      }
    }
  }
}
