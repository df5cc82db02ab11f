# Reviews

## 2027-01-09, at bcfed24 (after BACKUP)
No bug was found.

### For the owner to decide
Each of these was seen on the built server, and looks deliberate. "The setup" is `HOOP ROUND 1000`, `NEEDLES gold`, and 30 gold stitches in a line, 1 mm apart.

1. **A short `BACKUP` is often overruled,** and not only for the late breaks in NOTES.md's open question. After the setup, `BACKUP 3`, `START` and a plain `BREAK 10`, `SEW` gets `noticed=13 next=9`. The ticket's count gives 10, the first missed stitch, which SPEC.md allows. The machine goes one further, to sew the thread from 9 to 10. `BACKUP 1` also gives 9, so with the usual delay, counts 1 to 4 all act alike in a line of stitches. Is that what's wanted on fine linen?
2. **A `SEW` behind a refused `START` answers for the last napkin.** Sew the setup, and then send `HOOP ROUND 100`, `START`, `SEW` and `REPORT`. `START` gets `ERR hoop`, but `SEW` gets `OK DONE`, and `REPORT` is the last napkin's clean one. Nothing is sewn, but software that sends ahead and misses the `ERR` would count a napkin twice. Should that `SEW` be refused?
3. **An order's counts are easily lost, and can't be put back.** After one napkin of `ORDER 120`, `tally` in lowercase closes the connection, and the order goes with it. So does sending 120 napkins of 10,000 stitches with their reports, and reading nothing for 75 s. Sending the same `ORDER` again clears the counts too, so software that repeats its whole setup for each napkin is never stopped from sewing too many. The rules on closing were settled before there were orders. Do they still suit?

### What was tried
- About 27,000 random setups, checked by a separate model in Python: hoops, angles, splits and trims; 300,000 stops for breaks, with `BACKUP` 1 to 6 and 20, overlapping breaks and unplanned `LOAD`s; where each resumes; every stitch, thread and color of the finished napkin; and `REPORT` against `TALLY`. Each order's quote matched a search of every choice, and so did the swaps of the 8,900 orders that were sewn with no mishaps.
- Odd numbers and angles, the ends of the 64-bit range, tabs and CRLF, colors in UTF-8 and not, a color named `END`, lines of 8,192 and 8,193 bytes, and a caller who closes its sending side early.
- The largest job, with 10,000 breaks, `BACKUP 20`, 64-byte colors and a trim at every stitch. It peaked at about 150 MB. Three such callers at once finished under a 1 GB limit, and a fourth got `ERR full`. The largest order's `PLAN` took 0.2 s.
- Callers who go silent for 70 s between commands, in a line and in a design, and a shutdown during a job. Each went as README.md and NOTES.md say. The 15-minute timeout wasn't tried.
- New callers during 24 s of one caller's sewing, and 9 s of three callers'. Each was answered within 20 ms, so the wait that NOTES.md describes wasn't seen.

## 2027-01-09, at 7157348 (a second look, with the same code)
Two bugs were found, both in what callers are promised. No stitch, swap or count was wrong.

### Bugs
1. **A caller is cut off, and loses its order, with far less unread than it's promised.**
   - **Input.** `HOOP ROUND 3000`, `NEEDLES gold`, `ORDER 120`, and a design of `COLOR gold` and 10,000 stitches that alternate between 0 0 and 50 0. Read the four `OK`s. Send `START`, `SEW` and `REPORT` three times, wait 65 s, and then read. The replies come to 492 KB. This was on Linux, over loopback, with the system's default socket buffers.
   - **Right answer.** All three reports, and then `good=3` from `TALLY`. README.md says that the server only waits, and then disconnects, "once a few megabytes of replies are unread". NOTES.md says that this "is enough for ten napkins of 10,000 stitches with their reports".
   - **What it did.** It reset the connection after 127 KB, partway through the first report, and the machine and the order went with it. That happened every time with three napkins or ten, and waits of 65 to 130 s. Two napkins (328 KB) got through, and so did ten with a wait of 55 s.
   - **A caller who never stops reading is cut off too,** though README.md says that it takes reading "nothing for a minute". With ten napkins, one that read a steady 50 lines a second was reset before it had the first report. One that read 200 a second got them all.
   - The timeout itself is the server library's, and isn't counted as the bug. The bug is that README.md and NOTES.md call these cases safe. A caller who sends the ten napkins and then reads at full speed does get them.
2. **`SPOIL` takes some words that aren't numbers for numbers.** This one is small, and nothing is changed by it.
   - **Input.** After a napkin of an order, `SPOIL 1-3`. The same goes for `SPOIL -`, `SPOIL .` and `SPOIL 1.2.3`.
   - **Right answer.** `ERR usage`. NOTES.md says that "a `SPOIL` of a word that isn't a number gets `usage`, as `LOAD`'s and `BREAK`'s do", and `LOAD 1-3 gold` and `BREAK 1-3` do get it.
   - **What it did.** `ERR range the napkin must be one of this order's whose job has ended`.

### For the owner to decide
1. **Turning a design can add stitches and trims.** Lengths are measured after rounding. A stitch from 0 0 to 70 0 is whole at 0 degrees, but is split in two by `PLACE 0 0 10`. A jump from 70 0 to 100 0 is left at 0 degrees, but trimmed at 30. Every rule holds, but a design that's drawn right at the limits has other stitch numbers at other angles, so its `BREAK`s land elsewhere. Is that acceptable?
2. **A `CANCEL` that comes too late gets `OK`.** After `START` and a `SEW` that gets `OK DONE`, `CANCEL` gets `OK`, and the napkin stays `GOOD`. Software that takes that `OK` to mean a spoiled napkin will disagree with `TALLY`. Should it be refused?

### What was tried
- 6.5 million commands in random order, on 16,000 connections, with each reply checked by a separate model in Python. They included `SEW` with a count, `PLAN`, `REPORT` and `TALLY` in the middle of a job or a gap, `CANCEL`, `SPOIL`, stray `LOAD`s and `RETHREAD`s, refused and `busy` settings, new `NEEDLES` in an order, empty needles and second spools, and angles at which positions tie. All agreed. The model checks a refusal's first word, the names after `resend`, and the stitch that `hoop` names.
- The 15-minute timeout. A silent caller was closed at 900 s, and one that came back at 880 s finished its job. Blank lines kept a connection open, and a design that took 16 minutes to arrive was taken.
- Four of the largest jobs in turn on one connection, each with its design sent again, and with `PLAN` and `REPORT`. Memory peaked at 141 MB, was given back at the close, and didn't grow over 20,000 connections that were dropped in mid-job.
- Sixty callers with 495,000 stitches each at once, and an order of 1,000 such napkins sent in one piece, which took 17 s. One such job worked with a memory limit of 256 MB. With 128 MB, which is less than README.md allows for a connection, its `PLAN` got `ERR full`, and with 64 MB the connection was lost.
- A 10 MB report ahead of `ERR unknown` or `ERR line`, which arrived whole. An order with 2,000 spoiled napkins, a `DESIGN` inside a design, a last line that's cut short, and colors that look like parts of a reply. A first line that looks like HTTP, such as `NEEDLES gold HTTP/1.1`, is closed by the server library.
