# Notes

## Rules that must always hold
1. A design that would put the needle into the hoop is refused before the first stitch.
2. Rotation and splitting never accumulate position error: the last stitch is as true as the first.
3. After a thread break, sewing resumes at or before the first missed stitch, so a finished napkin has no gap.
4. No stitch is ever sewn in the wrong color, even after backing up over a color change or a spool swap.
5. No stitch is longer than the limit, and no thread is left across a long jump or between two colors.
6. The report says what was really sewn, and never counts a missed stitch as sewn.
7. With no breaks or unplanned `LOAD`s, a job takes the fewest swaps possible. So does a whole order that also has no `CANCEL`s, `SPOIL`s or new settings, and it takes as many as `PLAN` said before it began.
8. A refused setting changes nothing, except that no job starts until that setting has been sent again and taken.
9. Every napkin that's been sewn on in an order is counted exactly once, and one that's counted good has every stitch in the cloth.
10. An order is complete just when it has as many good napkins as were ordered, and it never has more.
11. `SEW` and `CANCEL` only answer `OK` for a job that was under way, and change nothing otherwise.
12. Reading replies late or slowly, within the 15 minutes, never costs a caller a reply or its order.

## Other rules

### Connections
- A connection that has ended keeps its place on the server while its last replies are waiting, for up to 15 minutes. They aren't waited for after a timeout or `ERR full`, or in a shutdown.
- When about 20 callers or more connect together, and each sends long work at once, the server lets them in one at a time, at about four a second. A new caller waits behind them. Those who are already in are still served, and their work doesn't put new callers in that line.

### Lines and words
- Blank lines are ignored.
- Commands are in capitals, so `sew` is `unknown`, like any mistyped command. Closing the connection then keeps a `START` from running behind a misspelled `HOOP`.
- Every line between `DESIGN` and `END` is the design's. So a `HOOP` that's sent there is a bad line of the design, and only `DESIGN` has to be sent again.
- A color's name is a printable word of up to 64 bytes, in UTF-8. Names are compared exactly, so `Gold` and `gold` are different threads.
- An `ORDER`, `BACKUP` or `SEW` count that isn't a whole number gets `range`.
- A `SPOIL`, `LOAD` or `BREAK` of a word that isn't a number gets `usage`. For `SPOIL`, a number is one or more digits, with at most one point, and perhaps one sign in front. One that has a point or is huge gets `range`, even with no order.

### Placing a design
- The needle's 1 mm from the hoop is measured along both axes at once. A stitch that touches that margin is refused, even if it's only the end of a split piece that rounds onto it. The refusal counts the design's own `STITCH` lines, and not the plan's.
- A position halfway between two units rounds up or to the right. Lengths are measured after placing and rounding, so turning a design can add a split or a trim.

### Spools
- A color that isn't loaded becomes a swap, even if it's only misspelled, and the design isn't refused for it.
- A swap uses an empty needle first, then a second spool of a color, and then the spool that's needed last, with a tie going to the lowest needle. Loading an empty needle counts as a swap.
- The machine picks needles from what's loaded as it sews, so after a break or an unplanned `LOAD`, its swaps may differ from `PLAN`'s. Spools stay on from one job to the next.

### Breaks
- A break can only be asked for at a stitch that's still ahead, and belongs to one job. If the thread is already broken there, it waits for the next pass. If two breaks overlap, the stop names the one that's noticed first, or in a tie the one that broke first.
- Until a break is noticed, other needles still sew, and so does a new spool on the broken one. Those stitches are sewn again after backing up.
- However soon a break is noticed, the machine backs up the whole `BACKUP` count, even into a color that had no gap, and even if that costs more swaps.
- Where the count would leave a gap, the machine goes back to the stitch before the first missed one, since it trims, and the thread between those two has to be sewn. It goes to the first missed one itself if that follows a jump or a trim, or was sewn whole on an earlier pass.
- `REPORT` shows missed stitches even before the machine has noticed them.
- `CANCEL` trims the thread, and leaves whole threads for the next job, even after a break.

### Orders
- A napkin under way is still one of those left, and `PLAN` quotes for it as a whole napkin. The quote is for all that are left, even if the limit of 2,000 napkins would stop them.
- A `SPOIL` during the last napkin adds one to those left, so it can change the swap that the machine is waiting for.
