# Notes

## Open questions
SPEC.md is a brief, so these were decided here.

- **Is there one machine, or one for each caller?** Each connection gets its own, which is gone when the connection closes. That lets a shop's tests run side by side, but job software can't practice reconnecting to a job.
- **How close to the hoop is too close?** The needle has width, so it has to stay more than 1 mm from the hoop, along both axes at once.
- **How late is "a few stitches"?** Up to five. The caller chooses for each break, and the machine isn't told.
- **What if a color isn't loaded, though there are enough needles?** The machine plans a swap for it, and doesn't refuse the design. It takes the shop to have every color on the shelf.

## Rules that must always hold
1. A design that would put the needle into the hoop is refused before the first stitch.
2. Rotation and splitting never accumulate position error: the last stitch is as true as the first.
3. After a thread break, sewing resumes at or before the first missed stitch, so a finished napkin has no gap.
4. No stitch is ever sewn in the wrong color, even after backing up over a color change or a spool swap.
5. No stitch is longer than the limit, and no thread is left across a long jump or between two colors.
6. The report says what was really sewn, and never counts a missed stitch as sewn.
7. Nobody is asked to swap more spools than the design needs.

## Other rules
- Colors are compared exactly, so `Gold` and `gold` are different threads. A name is a printable word of up to 64 bytes.
- A design whose stitch touches the 1 mm margin is refused, even if it's only the end of a split piece that rounds onto it. The refusal counts the design's own `STITCH` lines, and not the plan's.
- A refused command leaves the earlier setup in place, so a `START` that's sent without waiting for the replies may sew the earlier design.
- A position halfway between two units rounds up or to the right.
- A swap uses an empty needle first, then a second spool of a color, and then the spool that's needed last. Loading an empty needle counts as a swap.
- The machine picks needles from what's loaded as it sews, so after a break or an unplanned `LOAD`, its swaps may differ from `PLAN`'s. Spools stay on from one job to the next.
- Until a break is noticed, other needles still sew, and so does a new spool on the broken one. Those stitches are sewn again after backing up.
- A break can only be asked for at a stitch that's still ahead, and belongs to one job. If the thread is already broken there, it waits for the next pass. If two breaks overlap, the stop names the one that's noticed first, or in a tie the one that broke first.
- `REPORT` shows missed stitches even before the machine has noticed them.
- Blank lines are ignored. A caller who is silent for a minute partway through a line or a design is disconnected.
