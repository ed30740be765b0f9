// Squared paper, on which the slow models find which parts of the sheet hang together.

pub type Square = (Int, Int)

// Takes all of the squares that are joined to this one by their sides.
pub fn take_part(edit squares: Set<Square>, first: Square) -> Set<Square> {
  var taken = Set<Square>(), waiting: List<Square> = [first]
  while waiting.pop() is some((x, y)) {
    if not squares.swap_remove((x, y)) { continue }
    taken.add((x, y))
    waiting.extend([(x - 1, y), (x + 1, y), (x, y - 1), (x, y + 1)])
  }

  taken
}

pub fn are_one_part(take squares: Set<Square>) -> Bool {
  if squares.keys().first() is some(first) { _ = take_part(edit squares, first) }
  squares.is_empty()
}
