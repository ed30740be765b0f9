import ./driver { Command }
import ./geometry { home }
import ./helpers { exact }
import ./machine { Material, Profile }
import ./rig { Rig }

type Near = Int where 0 <= it <= 40

test "the prediction agrees with the simulated blade" (path: List<(Near, Near)>) {
  sheet = Material { length: 40, width: 40, is_roll: false }
  profile = Profile { blade_offset: 10 }
  var rig = Rig(sheet, profile)
  var heading: Vec2<F64> = vec2(1.0, 0.0), from = home
  for (x, y) in path.first_items(12) {
    to = Point { x, y }
    rig.stream([Command { pace: :cut, to }])
    heading = Caster(10).heading_after(heading, from, to)
    expect (exact(to) - heading * 10.0 - rig.cutter.tip()).length() < 0.001
    from = to
  }
}

test "a long move leaves the blade in line with it" {
  expect Caster(10).heading_after(vec2(1.0, 0.0), home, Point { x: 0, y: -500 }) == vec2(0.0, -1.0)
}
