# swivel
This Stet package drives a stencil cutter, such as a sign shop uses for lettering. You give it the
outlines of your letters, and it gives the cutter timed motor steps, and says when to lift and lower
the blade. It comes with a simulated cutter, so you can try it without a machine.

The cutter's blade swivels like a caster, which would round off every corner, so the package steers
it round them. It also cuts the holes in a letter first, unrolls material ahead of the cut, and
pauses if the roller loses its grip. If you ask, it leaves bridges to hold in the middles of
letters, and repeats a stencil along the roll.

## Cutting a first stencil
Make a program, and add this package to it:

    stet new sign tool empty
    cd sign
    stet add PATH/TO/THIS/FOLDER shop/swivel

Put this in src/main.stet. It cuts an A on the simulated cutter.

```stet
import shop/swivel { Cutter, Job, Material, Point, Profile }
import shop/swivel/simulator { Simulator }

fn outline(corners: [(Int, Int)]) -> List<Point> { corners.map(((x, y)) => Point { x, y }) }

fn main() {
  roll = Material { length: 40_000, width: 24_000 }
  profile = Profile { blade_offset: 10 }
  letter = [
    outline([(400, 400), (3600, 400), (2000, 4400)]),
    outline([(1500, 1200), (2500, 1200), (2000, 2500)]),
  ]

  var job = Job(letter, roll, profile)
  var cutter = Simulator(roll, profile)
  while (with Cutter = edit cutter { job.run() }) is :lost_grip {
    // Wait here for the operator to line the material up again, or call job.cancel().
    job.resume()
  }

  Console.print("cut in {cutter.nanoseconds / 1_000_000} ms")
}
```

Then `stet run` prints `cut in 4490 ms`, which is how long a real cutter would have taken.

Lengths are in motor steps, with x along the roll and y across it. An *outline* is a loop of points,
in either direction, so flatten any curves first. A hole is just another outline.

`Job(outlines, material, profile)` plans the whole stencil before anything moves. It refuses an
outline that has fewer than three corners, or that leaves `cuttable_area(material, profile)`.
`job.run()` then drives the `Cutter` port until the job ends or pauses. After a pause,
`job.resume()` carries on. At any time, `job.cancel()` has the motors brake and go back to where
they began, once you run the job again.

To drive a real cutter, provide the port's two operations: `is_gripping` reads the grip sensor, and
`perform` carries out a signal. If you have a loop or a timer of your own, call `job.next(has_grip)`
in place of `job.run()`, and it returns one signal each time.

The demo draws the word AKWAABA as it's cut with steered corners, without them, and with bridges.
Run it from this folder:

    stet run demo/main.stet > akwaaba.svg

## The cutter, and the words for it
- One motor turns the *roller*, which feeds the material along. The other moves the *carriage*
  across it.
- The *holder* is the part of the carriage that the blade swivels in. The blade's *tip* trails
  behind it by the blade's *offset*. At a corner, the holder swings round the tip in a *swivel arc*.
- *Slack* is how far a motor turns, after it reverses, before the material or the carriage follows.
  The package takes it up for you.
- *Home* is the point (0, 0), a corner at the start of the material. Each job starts and ends there.
- The *hook* is a small L that a job first cuts in the waste at the start of the material. It drags
  the blade round to a known direction. A blade with no offset needs none.
- A *plan* is a list of *commands*, each of which cuts, travels or unrolls in a straight line. A
  *driver* turns those into *signals*, such as one step of the motors, or a lift of the blade.
- The *profile* describes your cutter: its blade's offset, its slack, and its motors' limits. The
  defaults suit one with 40 steps to the millimetre, and src/machine.stet explains each field.

## Bridges
When a letter is cut out, its middle would fall out with it. A bridge is a strip of uncut material
that ties the middle to the rest of the sheet, and the painter fills it in afterwards. Import
`Bridges` and `bridged_outlines` too, and write this in place of the example's `var job` line:

```stet
bridges = Bridges { width: 160 }
pieces = bridged_outlines(letter, roll, profile, bridges)  // A preview: the A's two halves.
var job = Job(letter, roll, profile, bridges)
```

An outline inside no other is a letter, one directly inside that is its hole, and one inside a hole
is a letter again. A letter less its holes is its *ink*. Each hole has a *band* through its middle,
`width` steps wide, which runs across the roll. Each part of the letter's ink in that band stays in
the sheet if it borders the hole, so an O gets two bridges. The rest is cut out in *pieces*, with
their new corners on the nearest step. A letter without holes is cut as given. For lettering that's
turned sideways, use `Bridges { width: 160, direction: :along }`.

The width is one step or more. Before anything moves, a job, a plan or a preview refuses these, in
this order, and names the earliest outline at fault:

| Refusal | Why |
|-|-|
| `too_few_corners`, `outside_cuttable_area` | These are the same as without bridges. |
| `touching` | An outline touches, crosses or retraces itself or another. Repeated points are fine. |
| `hole_too_narrow` | A hole's greatest x less its least is no more than `width`. With `:along`, it's y. |
| `middle_left_loose` | A letter's bridges wouldn't hold all of its middles. That takes holes that wrap round each other, or a gap under a step wide that rounding closes. Try the other direction, or another width. |

Rounding can cut a *crumb* of the sheet loose, as at the tip of a sharp notch, or between slanted
copies that run on. A crumb is cut, and refuses nothing, if it's nowhere more than a step thick
measured along the roll, or nowhere more than a step thick measured across it. Each is judged by
itself, whichever way the bridges run, for one stencil and for copies alike. Any other loose sheet
is refused. Any neck of sheet counts as holding, however thin.

## Copies
To cut the same stencil many times down the roll, give it once. Import `Copies` too, and write
this after the line that makes the `bridges`:

```stet
copies = Copies { count: 10, pitch: 3500 }
var job = Job(letter, roll, profile, copies: copies)  // Or `Job(…, profile, bridges, copies)`.
pieces = bridged_outlines(letter, roll, profile, bridges, copies)  // 20 pieces, copy by copy.
```

The count is from 1 to 10,000, and the pitch is one step or more.
The first copy lies where you drew it, and each other is one pitch further along than the last. It's
all one job, with one hook and one return home. Each copy is finished before the next is begun, so a
cancel leaves whole stencils behind the one that it interrupts.

The pitch may be shorter than the stencil, so that slanted or staggered lettering tucks in. Copies
may even touch or cross, as an underline that runs on does. So check your pitch: copies whose
letters run through each other are still cut, unless one of these refusals applies. The refusals
above come first, for the stencil as you gave it. Then come these, in this order. The last three
name an outline of your stencil, which with bridges is a letter's.

| Refusal | Why |
|-|-|
| `too_many_copies` | A copy would leave the cuttable area. It says how many would fit. |
| `inside_another_copy` | An outline would lie inside one of an earlier copy, which has already been cut loose. With bridges, a piece would lie inside one of any other copy. |
| `cuts_bridge` | A piece would take some of another copy's bridge. |
| `cuts_sheet_loose` | With bridges, copies would go right round some of the sheet, as when one closes the mouth of another's C. A crumb doesn't count: see "Bridges". |

## What a slip leaves behind
When the roller slips, the job lifts the blade and pauses, so that you can line the material up
again. The motors can't stop dead, and the blade takes `blade_time` to rise. So after a slip or a
cancel, it can drag further along the cut that it was making. At full speed on the default profile,
that's 215 steps, or 5.4 mm. The simulator takes it to drag for the whole time, and lists those
`scratches`.

Resuming cuts that stretch again from its start. If the blade left the material at once, the cuts
are exactly those of a job with no slip. If it dragged round a curve or a corner, it has swiveled,
and comes down to one side of the line. On lettering and other plain shapes, the nick from a slip is
at most **half the blade's offset, plus 4 steps**. So it's up to 24 steps with an offset of 40, and
44 steps, or 1.1 mm, with one of 80. The default blade does a little better, at 7 steps, or 0.2 mm.
These sizes were measured with the rest of the profile at its defaults.

On detail finer than its offset, any blade can turn right round, and miss by about twice that
offset. On the default profile, that's 0.5 mm.

## Driving a cutter over a cable
A Job has two halves, which you can run at the two ends of a cable. On the host, `plan(…)` takes the
same arguments as `Job(…)`, and returns the commands. On the cutter, make a
`Driver(material, profile)`. `push` the commands to it while it `has_room()`, and keep calling its
`next`. Its buffer has 16 slots. It refuses a command that would leave the material as
`OffMaterial`.

### Canceling over a cable
`driver.cancel()` brakes and goes home, but commands can still be on the cable. So the Driver
refuses every one as `Canceled`, even one that's `OffMaterial`, until you call `driver.begin_job()`.
Meanwhile it has room, so that the cable can drain. To cancel, call `driver.cancel()` at once, and
have the host stop sending that plan. Before its next one, it sends a marker down the same cable,
where it can't overtake an old command:

```stet
import shop/swivel { Canceled, Command, Driver }

type Message = new_job | command(Command)

// Call this while `driver.has_room()`, and keep calling `driver.next` as well.
fn receive(edit driver: Driver, message: Message) {
  match message {
    :new_job => driver.begin_job()
    :command(command) => driver.push(command) catch Canceled(_) {}  // It's too late for this one.
  }
}
```

Neither `resume` nor reaching home ends the refusing. A new job may begin before the cutter is home,
and its commands follow the return. `begin_job` doesn't end a pause, and does nothing to a Driver
that isn't canceled. A fresh Driver takes commands without it.

## How long it takes
The scripts in test/ each plan a 50 m roll of lettering that has 4,550 outlines.
- Without bridges (test/long_roll.stet), planning took about 50 ms. The roll is three hours of
  motion, and the driver took about 10 ns for each of its 86 million steps.
- With bridges (test/bridged_roll.stet), planning took about 0.3 s. The time goes by the number of
  points: a roll of 25 mm letters, with 16 times as many, took 6 s.
- As 70 bridged copies (test/copied_roll.stet), it took about 0.15 s. With 10,000 of those, which is
  7 km, it took 18 s and 0.8 GB, or 34 s and 2.1 GB if they touch.

Bridged copies that are piled up are slow to check. 10,000 of a 50 mm square, at a pitch of one
step, took 35 s, and as many of a 100 mm W took over 100 s.

## What's proved
Stet's prover has shown that these rules hold for every input. Where a part of one is only tested,
it says so. The first rules are about the signals that a cutter gets.
- **A job ends exactly at home.** When a job finishes, even after pauses or a cancel, each motor's
  steps add up to exactly zero.
- **The holder stays on the material,** with the blade up or down, if the cutter has the profile's
  slack, and starts at home having last moved toward it. Unless the Driver is canceled, a command is
  refused exactly when it would go off the material. No plan has such a command, so a Job's are
  never refused.
- **The motors never stop dead.** They speed up and slow down through a series of speeds, called
  levels. Each step changes the level by at most one, and it's at the lowest whenever commands run
  out, however late those come. Turning levels into step times, and how fast a corner may be taken,
  are only tested.
- **The holder waits for the blade.** Once the blade is told to lift, the motors do nothing but
  brake until a signal has waited the profile's whole `blade_time`. Lowering it waits that long too.
- **Lost grip stops the cut.** The blade is told to lift before another step, the motors brake, and
  a Job or a Driver stays paused until it's resumed or canceled. Nothing else pauses it. `job.run()`
  reads the sensor before each signal, passes every signal on, and returns `:lost_grip` just when
  it's paused. The blade isn't clear at once: see "What a slip leaves behind".
- **A canceled job cuts no more.** If the blade is down, the next signal lifts it, and it's never
  lowered again. It can still drag as it rises.
- **A canceled Driver cuts no more until `begin_job`,** whatever commands arrive. It has room, and
  refuses each as `Canceled`, which changes nothing. It's only `idle` once it's home.
- **Nothing is allocated** to push a command or get a signal. `job.next` can't panic, except in
  eight helpers that swivel.stet lists, whose arithmetic is checked at run time.

The rest is proved of a job's plan. Unless it's canceled, a Job hands its driver the whole plan, in
order. That the driver then keeps to it is only tested.
- **Each outline is cut once in each copy.** Nothing else is cut but the hook, in the waste at the
  start. Each cut takes the holder to within the blade's offset of every corner, on each axis. That
  it takes the corners in the right order is only tested.
- **Holes are cut first.** Within a copy, an outline comes before any whose bounding rectangle is
  larger and encloses its own. That covers every hole that doesn't touch its outline. A shape that
  touches all four sides of its outline's rectangle isn't a hole, and can come second if either one
  crosses or retraces itself.
- **Every copy is cut, in turn.** There are as many as you asked for, and each is finished before
  the next is begun. Each has the last one's outlines in the same order, one pitch further along.
- **`too_many_copies` counts exactly.** That many stay in the cuttable area, and one more wouldn't.
  With bridges, this is only tested.
- **Material is unrolled before it's cut.** On a roll, only an `unroll` command ever goes beyond
  what's been unrolled so far.
- **A bridged job cuts its preview.** The preview lists the pieces that the stencil has alone, copy
  by copy, and those are the outlines that the rules above apply to. A plan and its preview refuse
  alike. That relies on the pieces passing a plain stencil's checks, which is checked on every call.
  The stencil's own refusals come first, and one copy has no others.
- **Three parts of making bridges are right.** A band is as wide as you asked, and is centred on the
  rectangle that it's given. An edge loses just what's in the bands that it's given. A new corner is
  on the nearest step. Putting those together into the right pieces is only tested.
- **A plain stencil isn't refused** if each outline has three different points, and lies in
  `cuttable_area`. That's for one copy, without bridges. That a good stencil is accepted with
  bridges, or with more copies, is only tested.

## What's only tested
The simulator judges the rest from the signals alone, on chosen and generated jobs and cutters.
- In a job with no slip, the blade's tip stays within `tolerance` plus two steps of the outline. A
  search through runs of short edges tests that too, on blades of up to 40 steps. The grid is too
  coarse to steer a blade of one step, which stays within three steps at any tolerance.
- Each motor keeps within its acceleration in real time, and within the speed for what it's doing:
  cutting, traveling or unrolling, whichever of them is the fastest.
- Whatever the acceleration, a straight move that's long enough to get up to speed reaches at least
  nine tenths of its speed limit.
- A Job stays on the material even if its drives start loose. A Driver that's sent right to a far
  edge would then pass it by up to its slack.
- The roll is only pulled slowly, with the blade up.
- The blade is down for just the `cut` commands, and while it's rising, it only drags along those.
- In a job that's paused and resumed, the holder makes exactly the same moves with the blade down.
- A slip's nick is within the size above. That's tested at every step of a box with four blades, and
  on generated letters and polygons with offsets under 300 steps.
- A job that keeps its grip comes to an end.

With bridges, that what falls out is the lettering less its bridges is tested against a slow model,
on generated lettering. Which outlines touch, and which are holes, are only tested too.
That the pieces cut none of the sheet loose, and that none lies inside another, is checked on every
call, and the check itself is only tested. So is the rule for crumbs: exactly on generated squares
and triangles, and on other shapes by turning and flipping them.

Copies are checked on every call for the refusals that "Copies" lists, and for nothing else. Those
for overlaps are only tested, on chosen shapes and against a slow model of rectangles on squared
paper. That one copy gives the same commands at any pitch is only tested.

That the holder leads the tip by no more than the blade's offset is checked for each point while
planning, before anything moves, and the proofs about plans rely on that check.
Overflow and indexes are checked at run time too, where the compiler hasn't ruled them out.
