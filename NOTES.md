# Notes

## Open questions
- The spec names no cutter. So its sizes and limits are a `Profile` that the caller fills in, and
  the defaults are those of a small vinyl cutter with 40 steps to the millimetre.
- The spec doesn't say what follows a pause. The cutter has a grip sensor but can't measure how far
  the material slipped, so the operator lines it up again, and then resumes or cancels the job.

## Rules that must always hold
1. Corners come out sharp: the blade's tip follows my outline, despite its swivel and the slack.
2. The holes inside a letter are cut before the outline around them.
3. The carriage never leaves the material with the blade down.
4. Returning home nets exactly zero steps on each motor.
5. The motors stay within their limits, and if commands run short they slow to a stop.
6. Material is unrolled gently before it's cut, so the roll never drags on the roller.
7. When a roller loses grip the cutter pauses, and cuts nothing until I resume it.
