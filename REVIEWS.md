# Reviews

## 2027-01-09, at bcfed24 (after BACKUP)
No bug was found.

### For the owner to decide
Each of these was seen on the built server, and looks deliberate. "The setup" is `HOOP ROUND 1000`, `NEEDLES gold`, and 30 gold stitches in a line, 1 mm apart.

1. **A short `BACKUP` is often overruled,** and not only for the late breaks in NOTES.md's open question. After the setup, `BACKUP 3`, `START` and a plain `BREAK 10`, `SEW` gets `noticed=13 next=9`. The ticket's count gives 10, the first missed stitch, which SPEC.md allows. The machine goes one further, to sew the thread from 9 to 10. `BACKUP 1` also gives 9, so with the usual delay, counts 1 to 4 all act alike in a line of stitches. Is that what's wanted on fine linen?
2. **A `SEW` behind a refused `START` answers for the last napkin.** Sew the setup, and then send `HOOP ROUND 100`, `START`, `SEW` and `REPORT`. `START` gets `ERR hoop`, but `SEW` gets `OK DONE`, and `REPORT` is the last napkin's clean one. Nothing is sewn, but software that sends ahead and misses the `ERR` would count a napkin twice. Should that `SEW` be refused?
3. **An order's counts are easily lost, and can't be put back.** After one napkin of `ORDER 120`, `tally` in lowercase closes the connection, and the order goes with it. So does sending 120 napkins of 10,000 stitches with their reports, and reading nothing for 75 s. Sending the same `ORDER` again clears the counts too, so software that repeats its whole setup for each napkin is never stopped from sewing too many. The rules on closing were settled before there were orders. Do they still suit?

### What was tried
- About 27,000 random setups, checked by a separate model in Python: hoops, angles, splits and trims; 300,000 stops for breaks, with `BACKUP` 1 to 6 and 20, overlapping breaks and unplanned `LOAD`s; where each resumes; every stitch, thread and color of the finished napkin; and `REPORT` against `TALLY`. Each order's quote matched a search of every choice, and so did the swaps of the 8,900 orders that were sewn with no mishaps.
- Odd numbers and angles, the ends of the 64-bit range, tabs and CRLF, colors in UTF-8 and not, a color named `END`, lines of 8,192 and 8,193 bytes, and a caller who closes its sending side early.
- The largest job, with 10,000 breaks, `BACKUP 20`, 64-byte colors and a trim at every stitch. It peaked at about 150 MB. Three such callers at once finished under a 1 GB limit, and a fourth got `ERR full`. The largest order's `PLAN` took 0.2 s.
- Callers who go silent for 70 s between commands, in a line and in a design, and a shutdown during a job. Each went as README.md and NOTES.md say. The 15-minute timeout wasn't tried.
- New callers during 24 s of one caller's sewing, and 9 s of three callers'. Each was answered within 20 ms, so the wait that NOTES.md describes wasn't seen.
