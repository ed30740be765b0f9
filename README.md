# swivel
A driver for a stencil cutter whose blade trails behind its holder like a caster. Give it outlines,
and it gives you timed motor steps and blade lifts. It swings the blade round sharp corners, takes
up slack, cuts holes first, unrolls material ahead of the cut, and pauses if a roller loses grip.

## Using it
Add it to a Stet program with `stet add PATH/TO/THIS/FOLDER shop/swivel`. This cuts an A on the
simulated cutter that comes with it:

```stet
import shop/swivel { Cutter, Job, Material, Point, Profile }
import shop/swivel/simulator { Simulator }

fn outline(corners: [(Int, Int)]) -> List<Point> { corners.map(((x, y)) => Point { x, y }) }

fn main() {
  roll = Material { length: 40_000, width: 24_000 }
  profile = Profile { blade_offset: 10 }
  letter = [
    outline([(400, 400), (3600, 400), (2000, 4400)]),
    outline([(1500, 1200), (2500, 1200), (2000, 2500)]),
  ]

  var job = Job(letter, roll, profile), cutter = Simulator(roll, profile)
  while (with Cutter = edit cutter { job.run() }) is :lost_grip {
    // Wait here for the operator to line the material up again, or call job.cancel().
    job.resume()
  }

  Console.print("cut in {cutter.nanoseconds / 1_000_000} ms")
}
```

Lengths are in motor steps, with x along the roll and y across it. `Profile` (src/machine.stet) has
the blade's offset, the slack and the motors' limits, and its defaults suit 40 steps to the
millimetre. An outline is a loop of points, so flatten curves first.

| Call | What it does |
|-|-|
| `Job(outlines, material, profile)` | Plans a stencil. It fails if an outline has under three corners, or leaves `cuttable_area(material, profile)`. |
| `job.run()` | Drives the `Cutter` port until the job ends or pauses. For real hardware, provide that port's two operations. |
| `job.next(has_grip)` | Returns one signal, for a loop or a timer of your own. |
| `job.resume()`, `job.cancel()` | Carries on after a pause, or brakes and goes home. |
| `plan(…)`, `Driver(material, profile)` | A Job's two halves, for each end of a cable. `push` the plan's commands while the driver `has_room()`, and keep calling `next`. Its buffer has 16 slots. |

The demo draws AKWAABA as it's cut with swivel arcs, and without:

    stet run demo/main.stet > akwaaba.svg

test/long_roll.stet cuts 50 m of lettering, which is three hours of motion. Planning its 4,550
outlines took about 50 ms, and the driver took about 10 ns for each of its 86 million steps.

## What a slip leaves behind
The motors can't stop dead, and the blade takes `blade_time` to rise. So after a slip or a cancel,
it can drag further along the cut that it was making. At full speed on the default profile, that's
215 steps, or 5.4 mm. The simulator takes it to drag for the whole time, and lists those `scratches`.

Resuming cuts that stretch again from its start. If the blade left the material at once, the cuts
are exactly those of a job with no slip. If it dragged round a curve or a corner, it has swiveled,
and comes down to one side of the line. On the default profile, the worst nick that was measured on
lettering and other plain shapes is 7 steps, or 0.2 mm. On detail finer than its offset, any blade
can turn right round, and miss by about twice that offset. On the default profile, that's 0.5 mm.

## What's proved
- **Home nets zero.** When a job finishes, even after pauses or a cancel, each motor's steps add up
  to exactly zero.
- **The holder stays on the material,** with the blade up or down, if the cutter has the profile's
  slack, and starts at home having last moved toward it. A command is refused exactly when it would
  go off the material, and no plan has such a command, so a Job's are never refused.
- **The motors never stop dead.** Each step changes their speed by at most one level of the ramp,
  and they're at the lowest whenever commands run out, however late those come. Turning levels into
  step times, and how fast a corner may be taken, are only tested.
- **The holder waits for the blade.** Once the blade is told to lift, the motors do nothing but
  brake until a signal has waited the profile's whole `blade_time`. Lowering it waits that long too.
- **Lost grip stops the cut.** The blade is told to lift before another step, the motors brake, and
  a Job or a Driver stays paused until it's resumed or canceled. Nothing else pauses it. `job.run()`
  reads the sensor before each signal, passes every signal on, and returns `:lost_grip` just when
  it's paused. The blade isn't clear at once: see "What a slip leaves behind".
- **A canceled job cuts no more.** If the blade is down, the next signal lifts it, and it's never
  lowered again. It can still drag as it rises.
- **Holes are cut first.** Apart from a hook in the waste before the outlines begin, a plan has one
  cut for each outline, which takes the holder to within the blade's offset of every corner, on each
  axis. That cut comes before that of any outline whose bounding rectangle is larger and encloses its
  own, which covers every hole that doesn't touch its outline. A Job hands its driver the plan in
  order, and all of it before it finishes, unless it's canceled. The order of an outline's corners,
  and the driver's keeping to the plan, are only tested. So is a hole with the very same rectangle as
  its outline, and that can come second if either one crosses or retraces itself.
- **Material is unrolled before it's cut.** In a plan for a roll, only an `unroll` command ever goes
  beyond what's been unrolled so far.
- A stencil is accepted if each outline has three different points, and lies in `cuttable_area`.
- Pushing a command and getting a signal never allocate. `job.next` can't panic, except in eight
  helpers that swivel.stet lists, whose arithmetic is checked at run time.

## What's only tested
The simulator judges the rest from the signals alone, on chosen and generated jobs and cutters.
- In a job with no slip, the blade's tip stays within `tolerance` plus two steps of the outline. A
  search through runs of short edges tests that too, on blades of up to 40 steps. The grid is too
  coarse to steer a blade of one step, which stays within three steps at any tolerance.
- Each motor keeps within its acceleration in real time, and within the speed for what it's doing:
  cutting, traveling or unrolling, whichever of them is the fastest.
- A Job stays on the material even if its drives start loose. A Driver that's sent right to a far
  edge would then pass it by up to its slack.
- The roll is only pulled slowly, with the blade up.
- The blade is down for just the `cut` commands, and while it's rising, it only drags along those.
- In a job that's paused and resumed, the holder makes exactly the same moves with the blade down.
  The nick's size is only tested at one corner on the default profile, where it's under 5 steps.
- A job that keeps its grip comes to an end.

That the holder leads the tip by no more than the blade's offset is checked for each point while
planning, before anything moves, and the proofs about plans rely on that check.
Overflow and indexes are checked at run time too, where the compiler hasn't ruled them out.
