# Notes

## Open questions
SPEC.md is a brief, so these were decided here.

- **Is there one machine, or one for each caller?** Each connection gets its own, which is gone when the connection closes. That lets a shop's tests run side by side, but job software can't practice reconnecting to a job.
- **How close to the hoop is too close?** The needle has width, so it has to stay more than 1 mm from the hoop, along both axes at once.
- **How late is "a few stitches"?** Up to five. The caller chooses for each break, and the machine isn't told.
- **What if a color isn't loaded, though there are enough needles?** The machine plans a swap for it, and doesn't refuse the design. It takes the shop to have every color on the shelf. So a misspelled color, or one with an invisible character in it, becomes a swap.
- **Should a refused setting block `START`?** It doesn't, and the earlier setup stays. So a caller who sends `HOOP ROUND 500.0` and `START` without waiting for the replies sews in the earlier hoop, and likewise with a design or a placement. The alternative is to refuse `START` until that setting has been sent again.
- **Should a mistyped command end the connection?** It does, in case the caller is speaking another protocol, so `sew` for `SEW` loses the job and its report. The alternative is to hang up only if no command has been taken yet.
- **May a caller send a whole batch before reading any reply?** Only a few megabytes of one. Ten napkins of 10,000 stitches with their reports get through, but fifty stall, and are disconnected after a minute. The server could hold more, with more memory for each connection.
- **Is it worth extra swaps to always back up six stitches?** The machine can't tell how late it noticed, so it may back up into a color that had no gap. If that spool has come off, that costs up to two more swaps for each such color. The alternative is to let it know where the thread broke.
- **Does a broken thread outlast `CANCEL`?** No. The next job begins with whole threads, so software that forgets to `RETHREAD` there isn't caught.
- **Should every caller get room for the largest job?** Each does, so a server with 1 GB takes three callers, however small their designs. Smaller limits would let in more.

## Rules that must always hold
1. A design that would put the needle into the hoop is refused before the first stitch.
2. Rotation and splitting never accumulate position error: the last stitch is as true as the first.
3. After a thread break, sewing resumes at or before the first missed stitch, so a finished napkin has no gap.
4. No stitch is ever sewn in the wrong color, even after backing up over a color change or a spool swap.
5. No stitch is longer than the limit, and no thread is left across a long jump or between two colors.
6. The report says what was really sewn, and never counts a missed stitch as sewn.
7. In a job with no breaks or unplanned `LOAD`s, nobody is asked to swap more spools than the design needs.

## Other rules
- Colors are compared exactly, so `Gold` and `gold` are different threads. A name is a printable word of up to 64 bytes, in UTF-8.
- A design whose stitch touches the 1 mm margin is refused, even if it's only the end of a split piece that rounds onto it. The refusal counts the design's own `STITCH` lines, and not the plan's.
- A position halfway between two units rounds up or to the right.
- A swap uses an empty needle first, then a second spool of a color, and then the spool that's needed last. Loading an empty needle counts as a swap.
- The machine picks needles from what's loaded as it sews, so after a break or an unplanned `LOAD`, its swaps may differ from `PLAN`'s. Spools stay on from one job to the next.
- Until a break is noticed, other needles still sew, and so does a new spool on the broken one. Those stitches are sewn again after backing up.
- A break can only be asked for at a stitch that's still ahead, and belongs to one job. If the thread is already broken there, it waits for the next pass. If two breaks overlap, the stop names the one that's noticed first, or in a tie the one that broke first.
- `REPORT` shows missed stitches even before the machine has noticed them. `CANCEL` trims the thread.
- Blank lines are ignored. A caller who is silent for a minute partway through a line or a design is disconnected.
