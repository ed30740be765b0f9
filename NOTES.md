# Notes

## Open questions
None.

## Rules that must always hold
Some of these have exceptions that README.md gives, which are only allowed so long as it gives them.

1. Corners come out sharp: the blade's tip follows my outline, despite its swivel and the slack.
2. The holes inside a letter are cut before the outline around them.
3. The carriage never leaves the material with the blade down.
4. Returning home nets exactly zero steps on each motor.
5. The motors stay within their limits, but get close to their speed limits on a long straight move.
   If commands run short, they slow to a stop.
6. Material is unrolled gently before it's cut, so the roll never drags on the roller.
7. When a roller loses grip the cutter pauses, and cuts nothing until I resume it.
8. With bridges, only ink and crumbs of rounding come loose: every middle stays joined to the sheet,
   and no piece lies inside another. A crumb never gets my stencil refused, whichever way the
   bridges run.
9. Apart from rounding new corners to a step, what falls out is exactly my lettering less its
   bridges, and no bridge is narrower than I asked. A bridge's width is that of its band, so a tip
   of ink that pokes into a band and borders the hole stays in the sheet.
10. A job that runs to its end cuts as many copies as I asked for, all alike and one pitch apart.
    Each is finished before the next is begun, so a cancel leaves me whole stencils.
11. After a cancel, the cutter goes home and cuts nothing until I begin a new job, whatever commands
    still arrive.

## Other rules
- A job takes the cutter to have its blade up. If a drive starts loose, the whole stencil shifts by
  up to its slack.
- Outlines begin at least 11 blade offsets along, to leave room for the hook. They keep one offset
  from the other edges, plus the slack at the two far ones.
- An empty job does nothing. One that's canceled before its first signal still waits for the blade.
- The hook can leave a blade facing backward, if it starts at one unlucky angle. On material that's
  only a few offsets wide, about one angle in 10,000 does that, and nicks the first outline.
- A blade is taken to keep its heading once it's clear.
- A copy's outlines are cut in order of how far along the roll they reach, each from its first point
  and in its own direction. Where two have the same bounding rectangle, the smaller area goes first.
- A corner gets a swivel arc, however wide `tolerance` is, if it's sharper than one chord of an arc.
  That's 26° for a blade of up to 10 steps, and less for a longer one: 13° at 40 steps.
- Without bridges, outlines may cross or overlap, and are cut as given. Repeated points are dropped.
- Each job unrolls from its own start, and no further than its last copy's end.
- Ramps use half of `acceleration`, and keep the rest for curves. A long move cruises within a
  twentieth of its speed limit.
- Motors that are braking out of a cut keep to `cut_speed`, which may be above `travel_speed`.
- Resuming or canceling without grip pauses again.
- If commands run short in the middle of a cut, the blade stays down while the motors wait.
- Ink borders a hole if they share a stretch of edge, even along the band's side, but not if they
  only share a point.
- A crumb's thickness is its longest unbroken run, even between whole steps. Loose parts that only
  meet at a point are separate crumbs, and an L that's thin one way in each arm is no crumb.
- Ink that a bridge pinches down to a point is two pieces. So pieces may touch, and are still cut.
- A piece leaves out any point that was given partway along a straight edge parallel to the bands.
- The preview lists each copy's pieces in the order of their letters. A letter without holes keeps
  even its repeated points there.
- How many copies would fit goes by the outlines as given, with or without bridges, and by the
  cuttable area alone. That many may still be refused for how they overlap.
- Where several outlines go round some loose sheet, the bridges' direction can change which of them
  the refusal names.
- An outline is inside another copy's even if it touches that one, but not if it crosses it. One
  that lands right on its twin is cut twice without bridges, and refused with them.
