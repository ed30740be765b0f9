# Notes

## Open questions
- Is a small mark acceptable where a roller slips? Rules 1 and 7 can't fully hold there along with
  rule 5, because the blade drags and swivels while it rises and the motors brake. README.md has the
  sizes. The driver can't correct for it, as it can't sense when the blade left the material. It
  resumes from where the lift began, since a nick spoils a stencil less than an uncut 5 mm would.
- Does a shape count as a hole if it touches all four sides of its outline's bounding rectangle? It
  would split the letter apart, so it should be rare. Such a pair is ordered by area, which is wrong
  if either one crosses or retraces itself: a diamond that's given as two laps is cut after the
  square around it. The alternative is a slower test of what's inside what, and a rule for which
  side of a crossed outline is its inside.
- Will any cutter have a blade offset of one step? The grid is too coarse to steer it, so it can
  miss by three steps. It's accepted, and the alternative is to refuse that profile.
- The spec names no cutter. So its sizes and limits are a `Profile` that the caller fills in, and
  the defaults are those of a small vinyl cutter with 40 steps to the millimetre.
- The spec doesn't say what follows a pause. The cutter has a grip sensor but can't measure how far
  the material slipped, so the operator lines it up again, and then resumes or cancels the job.

## Rules that must always hold
1. Corners come out sharp: the blade's tip follows my outline, despite its swivel and the slack.
2. The holes inside a letter are cut before the outline around them.
3. The carriage never leaves the material with the blade down.
4. Returning home nets exactly zero steps on each motor.
5. The motors stay within their limits, and if commands run short they slow to a stop.
6. Material is unrolled gently before it's cut, so the roll never drags on the roller.
7. When a roller loses grip the cutter pauses, and cuts nothing until I resume it.

## Other rules
- A job takes the cutter to be at home with its blade up, and last moved toward home, as a job leaves
  it. If a drive starts loose, the whole stencil shifts by up to its slack, and still fits.
- Each job first cuts a small hook at the start of the material, to learn which way the blade points.
  So outlines begin at least 11 blade offsets along, and keep one offset from the other edges, plus
  the slack at the two far ones. An empty job does nothing.
- The hook can leave a blade facing backward, if it starts at one unlucky angle. On material that's
  only a few offsets wide, about one angle in 10,000 does that, and nicks the first outline.
- A blade is taken to keep its heading once it's clear. The holder never sets off before that.
- Outlines are cut in order of how far along the roll they reach, each from its first point and in
  its own direction. Where two have the same bounding rectangle, the smaller area goes first.
- A corner gets a swivel arc, however wide `tolerance` is, if it's sharper than one chord of an arc.
  That's 26° for a blade of up to 10 steps, and less for a longer one: 13° at 40 steps.
- Outlines may cross or overlap, and are cut as given. Repeated points are dropped.
- Each job unrolls from its own start, and no further than its stencil's end.
- Ramps use half of `acceleration`, and keep the rest for curves. A speed limit is rounded down to a
  level of the ramp, so one that the motor would reach within a step gives `start_speed`.
- Motors that are braking out of a cut keep to `cut_speed`, which may be above `travel_speed`.
- Grip coming back doesn't end a pause, and resuming or canceling without grip pauses again.
- If commands run short in the middle of a cut, the blade stays down while the motors wait.
