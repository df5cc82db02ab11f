# Notes

## Open questions
- Should a command that's sent behind unread replies start the 15 minutes again? It doesn't, since the server takes no commands while it waits to write. So a caller who sends three large napkins, sends `STATUS` ten minutes later, and first reads after twenty has lost its machine.

## Rules that must always hold
1. A design that would put the needle into the hoop is refused before the first stitch.
2. Rotation and splitting never accumulate position error: the last stitch is as true as the first.
3. After a thread break, sewing resumes at or before the first missed stitch, so a finished napkin has no gap.
4. No stitch is ever sewn in the wrong color, even after backing up over a color change or a spool swap.
5. No stitch is longer than the limit, and no thread is left across a long jump or between two colors.
6. The report says what was really sewn, and never counts a missed stitch as sewn.
7. In a job with no breaks or unplanned `LOAD`s, nobody is asked to swap more spools than the design needs.
8. No job starts while the caller's latest attempt at any setting is a refused one.
9. A refused setting changes nothing except that it has to be sent again.
10. Every napkin that's been sewn on in an order is counted exactly once, and one that's counted good has every stitch in the cloth.
11. An order is complete just when it has as many good napkins as were ordered, and it never has more.
12. With no breaks, `CANCEL`s, `SPOIL`s, new settings or unplanned `LOAD`s, a whole order takes the fewest swaps possible, and as many as `PLAN` said before it began.
13. A `BACKUP` that's taken makes no difference to `PLAN`'s listing, or to a job with no breaks.
14. `SEW` and `CANCEL` only answer `OK` for a job that was under way, and change nothing otherwise.
15. Reading replies late or slowly, within the 15 minutes, never costs a caller a reply or its order.

## Other rules
- Each connection's machine is gone when the connection closes. Each has room for the largest job, however small its designs, so a server with 1 GB takes three callers.
- Once the server has been busy without a pause for about two seconds, a new caller waits until that work is done. Those who are connected are still served.
- A connection that has ended keeps its place on the server while its last replies are waiting, for up to 15 minutes. They aren't waited for after a timeout or `ERR full`, or in a shutdown.
- A mistyped command, such as `sew`, ends the connection and loses the job and the order. That also keeps a `START` from running behind a misspelled `HOOP`.
- The needle has to stay more than 1 mm from the hoop along both axes at once.
- A color that isn't loaded becomes a swap, even if it's only misspelled, and the design isn't refused for it.
- Colors are compared exactly, so `Gold` and `gold` are different threads. A name is a printable word of up to 64 bytes, in UTF-8.
- A design whose stitch touches the 1 mm margin is refused, even if it's only the end of a split piece that rounds onto it. The refusal counts the design's own `STITCH` lines, and not the plan's.
- Lengths are measured after placing and rounding, so turning a design can add a split or a trim.
- A position halfway between two units rounds up or to the right.
- A swap uses an empty needle first, then a second spool of a color, and then the spool that's needed last, with a tie going to the lowest needle. Loading an empty needle counts as a swap.
- In an order, the search for the spool that's needed last goes on through the other napkins that are left, taking them to have this design. So a `SPOIL` during the last napkin can change the swap that it's waiting for.
- A napkin under way is still one of those left, and `PLAN` quotes for it as a whole napkin. The quote is for all that are left, even if the limit of 2,000 napkins would stop them.
- A canceled napkin is spoiled if the needle went down at all, even with no thread.
- Any `ORDER` that's taken begins a new count, even if it's the same as the last one.
- An order's `swaps` counts a `LOAD` between jobs, and one of the color that's already there. It doesn't count `NEEDLES`.
- An `ORDER` or `BACKUP` count that isn't a whole number gets `range`, as `SEW`'s does. A `SPOIL` of a word that isn't a number gets `usage`, as `LOAD`'s and `BREAK`'s do. For `SPOIL`, a number is one or more digits, with at most one point, and perhaps one sign in front. One that has a point or is huge gets `range`, even with no order.
- The machine picks needles from what's loaded as it sews, so after a break or an unplanned `LOAD`, its swaps may differ from `PLAN`'s. Spools stay on from one job to the next.
- The sensor is up to five stitches late. However late it was, the machine backs up the whole `BACKUP` count, which starts at 6, even into a color that had no gap, and even if that costs more swaps.
- It backs up further wherever the count would leave a gap, even of one thread between two stitches, and then no further than it must. That's to the stitch before the first missed one, since it trims, and the thread between those two has to be sewn. It's to the first missed one itself if that follows a jump or a trim, or was sewn whole on an earlier pass.
- Until a break is noticed, other needles still sew, and so does a new spool on the broken one. Those stitches are sewn again after backing up.
- A break can only be asked for at a stitch that's still ahead, and belongs to one job. If the thread is already broken there, it waits for the next pass. If two breaks overlap, the stop names the one that's noticed first, or in a tie the one that broke first.
- `REPORT` shows missed stitches even before the machine has noticed them. `CANCEL` trims the thread, and leaves whole threads for the next job, even after a break.
- Every line between `DESIGN` and `END` is the design's. So a `HOOP` that's sent there is a bad line of the design, and only `DESIGN` has to be sent again.
- Blank lines are ignored.
