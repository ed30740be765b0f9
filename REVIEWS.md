# Reviews

## 2027-01-08, at 52409e7
One small bug: a needless refusal. I saw no panic, and no wrong cut that the README doesn't allow.

### What I tried
All of it went through a caller of my own, which isn't committed.
- About 1,500 generated jobs on the simulator, with lettering, ellipses, spikes and traced edges,
  blades of up to 200 steps, and varied slack and speeds. Each tip stayed within its bound, and each
  job came home with no fault.
- A slip at every step of ten shapes. The worst nick was under 7 steps, as the README says. Six
  slips in a row at one place took it to 8.5.
- About 15,000 slanted stencils, with two to four overlapping copies, against an exact model, with
  and without bridges. They differed only over specks of up to four square steps, which were cut,
  and in four refusals for `cuts_bridge`. The one that I worked through came from a rounded corner.
- The end of the roll, the largest pitch and bridge width, empty stencils, the README's example with
  copies, and the demo.
- 50 m rolls of framed, joined and overlapping lettering, with bridges each way. Most planned in
  under 10 s. The slowest took 48 s: abutting frames full of curved 25 mm letters, with `:along`.

### Bug: bridged copies are refused for a steep crumb that's under a step thick
**Input.** The default profile, a roll 40,000 by 24,000, `Bridges { width: 160 }` and
`Copies { count: 2, pitch: 2000 }`. The stencil is one slanted stripe that runs on into its next
copy: (1000, 1000), (3000, 1000), (3213, 2000), (3640, 4000), (1640, 4000). The third point is a
point of the straight right side, rounded to the nearest step.

**Right answer.** Both copies are cut. The only sheet between them is a sliver that's at most a
third of a step thick. NOTES.md says that "a crumb that's nowhere more than a step thick counts as
rounding, and is cut", and that copies which touch without breaking a rule are cut.

**What it did.** The job, the plan and the preview all fail with "outline 0 and another copy would
cut some of the sheet loose". The same stencil is accepted with `direction: :along`, though it has
no hole and so no bridge. It's also accepted without the third point, or at a pitch of 1999 or 2001.

### For the owner to decide
These look deliberate, or are named in README.md or NOTES.md, but could cost material or time.
- **Copies can cut through each other's letters with no warning.** Without bridges, two of the
  ticket's Os are refused at a pitch of 500, but cut at 501. The second O's hole then lies almost
  wholly in material that has come loose. With bridges 200 wide, they're cut at a pitch of 1500,
  where the two Os run together. So a mistyped pitch can ruin a roll, and a cancel then leaves no
  clean stencil. Should crossing copies have to be asked for?
- **Any neck of sheet counts as holding, however thin.** Take the C (1000, 1000), (3000, 1000),
  (3000, 1500), (1500, 1500), (1500, 3500), (3000, 3500), (3000, 4000), (1000, 4000), twice, with
  bridges 160 wide. At a pitch of 2000 it's refused, as the second closes the first one's mouth. At
  2001 it's cut, and the C's inside hangs by two necks one step wide, while the tip is allowed to
  stray by four. Should a neck have a least width?
- **Bridged copies that are piled up plan slowly,** and are then accepted. For a 100 mm W, 1,000 at
  a pitch of one step took 4 s. At a pitch of 125, as if it were given in millimetres, 10,000 took
  16 s.
