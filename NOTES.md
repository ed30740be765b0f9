# Notes

## Open questions
None.

## Rules that must always hold
1. Corners come out sharp: the blade's tip follows my outline, despite its swivel and the slack.
2. The holes inside a letter are cut before the outline around them.
3. The carriage never leaves the material with the blade down.
4. Returning home nets exactly zero steps on each motor.
5. The motors stay within their limits, and if commands run short they slow to a stop.
6. Material is unrolled gently before it's cut, so the roll never drags on the roller.
7. When a roller loses grip the cutter pauses, and cuts nothing until I resume it.
8. With bridges, only ink comes loose: every middle stays joined to the sheet, and no piece lies
   inside another.
9. Apart from rounding new corners to a step, what falls out is exactly my lettering less its
   bridges, and no bridge is narrower than I asked.
10. A job that runs to its end cuts as many copies as I asked for, all alike and one pitch apart.
11. With one copy, every plan and refusal is the same as without asking for copies.
12. Each copy is finished before the next is begun, so a cancel leaves me whole stencils.
13. After a cancel, the cutter goes home and cuts nothing until I begin a new job, whatever commands
    still arrive.
14. A crumb of rounding never gets my stencil refused, whichever way the bridges run.
15. The motors get close to their speed limits on a long straight move.

A slip may leave a nick, despite rules 1 and 7, so long as README.md gives its size. A blade of one
step is accepted, with the limit that README.md states. For rule 2, a shape that touches all four
sides of its outline's rectangle isn't a hole. For rules 8 and 14, a crumb is a loose part of the
sheet that's nowhere more than a step thick along the roll, or nowhere more than that across it, and
it's cut. For rule 8, any neck of sheet counts as holding, so long as README.md says so. For rule 9,
a bridge's width is that of its band: a tip of ink that pokes into a band and borders the hole stays
in the sheet. Copies that would break rule 2, 8 or 9 are refused, and any others may touch or cross.
Piled-up copies may be slow to plan, so long as README.md says so.

## Other rules
- A job takes the cutter to be at home with its blade up, and last moved toward home, as a job
  leaves it. If a drive starts loose, the whole stencil shifts by up to its slack, and still fits.
- Each job first cuts a small hook at the start of the material, to learn which way the blade
  points. So outlines begin at least 11 blade offsets along, and keep one offset from the other
  edges, plus the slack at the two far ones. An empty job does nothing.
- The hook can leave a blade facing backward, if it starts at one unlucky angle. On material that's
  only a few offsets wide, about one angle in 10,000 does that, and nicks the first outline.
- A blade is taken to keep its heading once it's clear. The holder never sets off before that.
- A copy's outlines are cut in order of how far along the roll they reach, each from its first point
  and in its own direction. Where two have the same bounding rectangle, the smaller area goes first.
- A corner gets a swivel arc, however wide `tolerance` is, if it's sharper than one chord of an arc.
  That's 26° for a blade of up to 10 steps, and less for a longer one: 13° at 40 steps.
- Without bridges, outlines may cross or overlap, and are cut as given. Repeated points are dropped.
- Each job unrolls from its own start, and no further than its last copy's end.
- Ramps use half of `acceleration`, and keep the rest for curves. A long move cruises within a
  twentieth of its speed limit.
- Motors that are braking out of a cut keep to `cut_speed`, which may be above `travel_speed`.
- Grip coming back doesn't end a pause, and resuming or canceling without grip pauses again.
- If commands run short in the middle of a cut, the blade stays down while the motors wait.
- The caller describes the cutter. After a slip, the operator lines the material up, and the job
  resumes from where the lift began.
- Ink borders a hole if they share a stretch of edge, even along the band's side, but not if they
  only share a point.
- A crumb's thickness is its longest unbroken run, even between whole steps. Loose parts that only
  meet at a point are separate crumbs, and an L that's thin one way in each arm is no crumb.
- Ink that a bridge pinches down to a point is two pieces. So pieces may touch, and are still cut.
- A piece leaves out any point that was given partway along a straight edge parallel to the bands.
- The preview lists each copy's pieces in the order of their letters. A letter without holes keeps
  even its repeated points there.
- How many copies would fit goes by the outlines as given, with or without bridges, and by the
  cuttable area alone. That many may still be refused for how they overlap.
- An outline is inside another copy's even if it touches that one, but not if it crosses it. One
  that lands right on its twin is cut twice without bridges, and refused with them.
