import swivel { Bridges, Direction, Material, Profile, bridged_outlines }

type Height = Int where 200 <= it <= 20_000

test "the word takes any bridges that fit its holes" (
  height: Height,
  share: u8,
  direction: Direction,
) {
  roll = Material { length: 200_000, width: 24_000 }
  word = akwaaba(Point { x: 200, y: 200 }, height, times: 1)

  // An A's hole is the narrowest, at a fifth of the height.
  bridges = Bridges { width: 1 + (height / 5 - 2) * Int(share) / 255, direction }
  expect bridged_outlines(word, roll, Profile {}, bridges).size >= 12
}
