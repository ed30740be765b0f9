# Reviews

## 2027-01-08, at 52409e7
One small bug: a needless refusal. I saw no panic, and no wrong cut that the README doesn't allow.

### What I tried
All of it went through a caller of my own, which isn't committed.
- About 1,500 generated jobs on the simulator, with lettering, ellipses, spikes and traced edges,
  blades of up to 200 steps, and varied slack and speeds. Each tip stayed within its bound, and each
  job came home with no fault.
- A slip at every step of ten shapes. The worst nick was under 7 steps, as the README says. Six
  slips in a row at one place took it to 8.5.
- About 15,000 slanted stencils, with two to four overlapping copies, against an exact model, with
  and without bridges. They differed only over specks of up to four square steps, which were cut,
  and in four refusals for `cuts_bridge`. The one that I worked through came from a rounded corner.
- The end of the roll, the largest pitch and bridge width, empty stencils, the README's example with
  copies, and the demo.
- 50 m rolls of framed, joined and overlapping lettering, with bridges each way. Most planned in
  under 10 s. The slowest took 48 s: abutting frames full of curved 25 mm letters, with `:along`.

### Bug: bridged copies are refused for a steep crumb that's under a step thick
**Input.** The default profile, a roll 40,000 by 24,000, `Bridges { width: 160 }` and
`Copies { count: 2, pitch: 2000 }`. The stencil is one slanted stripe that runs on into its next
copy: (1000, 1000), (3000, 1000), (3213, 2000), (3640, 4000), (1640, 4000). The third point is a
point of the straight right side, rounded to the nearest step.

**Right answer.** Both copies are cut. The only sheet between them is a sliver that's at most a
third of a step thick. NOTES.md says that "a crumb that's nowhere more than a step thick counts as
rounding, and is cut", and that copies which touch without breaking a rule are cut.

**What it did.** The job, the plan and the preview all fail with "outline 0 and another copy would
cut some of the sheet loose". The same stencil is accepted with `direction: :along`, though it has
no hole and so no bridge. It's also accepted without the third point, or at a pitch of 1999 or 2001.

### For the owner to decide
These look deliberate, or are named in README.md or NOTES.md, but could cost material or time.
- **Copies can cut through each other's letters with no warning.** Without bridges, two of the
  ticket's Os are refused at a pitch of 500, but cut at 501. The second O's hole then lies almost
  wholly in material that has come loose. With bridges 200 wide, they're cut at a pitch of 1500,
  where the two Os run together. So a mistyped pitch can ruin a roll, and a cancel then leaves no
  clean stencil. Should crossing copies have to be asked for?
- **Any neck of sheet counts as holding, however thin.** Take the C (1000, 1000), (3000, 1000),
  (3000, 1500), (1500, 1500), (1500, 3500), (3000, 3500), (3000, 4000), (1000, 4000), twice, with
  bridges 160 wide. At a pitch of 2000 it's refused, as the second closes the first one's mouth. At
  2001 it's cut, and the C's inside hangs by two necks one step wide, while the tip is allowed to
  stray by four. Should a neck have a least width?
- **Bridged copies that are piled up plan slowly,** and are then accepted. For a 100 mm W, 1,000 at
  a pitch of one step took 4 s. At a pitch of 125, as if it were given in millimetres, 10,000 took
  16 s.

## 2027-01-08, second review, at 00c6891
I found no new bug. The needless refusal above is still open, as no code has changed since.

### What I tried
The last review looked mostly at copies, so I looked at bridges on one stencil, real typefaces, and
the Driver by itself. It all went through a caller of my own, which isn't committed.
- Bridges against an exact model of my own, each way: about 12,000 DejaVu letters, digits and signs
  from 5 to 100 mm, some turned or framed, and 36,000 generated stencils with nested, jagged or
  maze-like holes, often with corners right on a band's side. Every piece matched, corner for
  corner. The only extra refusals were 63 for `middle_left_loose`, on shapes under 5 mm.
- About 6,700 more of those tiny shapes. That refusal came just where rounding cuts off some sheet,
  as README.md says. None of my stencils had holes that are tied only to each other.
- 3,600 stencils with up to three overlapping copies on the largest material, with no panic.
- 2,000 letters on blades of 2 to 1,200 steps. Each tip stayed within its bound.
- 4,800 runs of a Driver on varied cutters, with late commands, a flickering sensor, early resumes
  and repeated cancels. Each came home with no fault.
- A slip at every cutting step of 90 small letters, where the worst nick was 6.4 steps. A cancel at
  every cutting step of 30 more, each followed by a new job, which was cut cleanly.
- Extreme profiles, doubled outlines, and framed 50 m rolls of real lettering. The slowest roll had
  2.3 million points, and took 31 s with bridges 72 wide, against 11 s at 70.

### For the owner to decide
These look deliberate, or are named in README.md or NOTES.md, but could cost material or time.
- **A command that's still on the cable when a Driver is canceled is cut from home.** Stream the
  ticket's O to a Driver, cancel halfway along its first outer side, and push the plan's next
  command. The cutter goes home, lowers the blade, cuts 10 cm across the material to (992, 3982),
  and stays there with the blade down. Each command is obeyed as given, and a Job is safe from this.
  But README.md offers a Driver for the far end of a cable, and doesn't say to empty the cable
  first. Should a canceled Driver refuse commands until it's told that a new job begins?
- **A longer blade leaves a larger nick at a slip, even on plain shapes.** On the box
  (1000, 1000)–(1400, 1400), the worst is 3 steps with the default blade, 16 with one of 40 steps,
  and 37, or 0.9 mm, with one of 80. A nick is allowed so long as README.md gives its size, and for
  plain shapes it gives only the default profile's. Should it say "up to about half the offset"?
- **A very high `acceleration` makes a job much slower, with no warning.** The ticket's O takes
  4.5 s on the default profile, 9.7 s at 100,000,000, and 67 s at 1,000,000,000, which a caller
  might give to mean "no limit". NOTES.md says why: speeds are rounded down to a level of the ramp.
