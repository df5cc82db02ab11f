# Notes

## Open questions
SPEC.md is a brief, so these were decided here.

- **Is there one machine, or one for each caller?** Each connection gets its own, which is gone when the connection closes. That lets a shop's tests run side by side, but job software can't practice reconnecting to a job.
- **How close to the hoop is too close?** The needle has width, so it has to stay more than 1 mm from the hoop, along both axes at once.
- **How late is "a few stitches"?** Up to five. The caller chooses for each break, and the machine isn't told.
- **What if a color isn't loaded, though there are enough needles?** The machine plans a swap for it, and doesn't refuse the design. It takes the shop to have every color on the shelf.

## Rules that must always hold
1. A design that would put the needle into the hoop is refused before the first stitch.
2. Rotation and splitting never accumulate position error: the last stitch is as true as the first.
3. After a thread break, sewing resumes at or before the first missed stitch, so a finished napkin has no gap.
4. No stitch is ever sewn in the wrong color, even after backing up over a color change or a spool swap.
5. No stitch is longer than the limit, and no thread is left across a long jump or between two colors.
6. The report says what was really sewn, and never counts a missed stitch as sewn.
7. Nobody is asked to swap more spools than the design needs.
