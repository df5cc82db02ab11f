# Monogram embroidery machine

This is a simulated multi-needle embroidery machine, which lets a shop test its job software without wasting linen. You send it a hoop, the loaded threads and a stitch list over TCP. It places the design, splits long stitches, inserts trims and plans spool swaps. If you tell it where to break a thread, it notices late, backs up and reports what was really sewn.

## Sewing a napkin
Build the server, and start it:

    stet build
    tmp/main --listen 127.0.0.1:7070

Each connection has its own machine, in memory, which is gone when the connection closes. There's no sign-in, so listen only where you trust the callers.

This example sews a gold L with a navy dot on a one-needle machine, and the gold breaks on its last stitch. Connect with any TCP client, such as `nc 127.0.0.1 7070`, and type the lines that are marked `>`, without that mark. The other lines are the server's replies.

```text
> HOOP ROUND 1000
OK
> NEEDLES gold
OK
> DESIGN
> COLOR gold
> STITCH 0 120
> STITCH 0 0
> STITCH 60 0
> COLOR navy
> STITCH 90 0
> END
OK
> PLACE 100 0 90
OK
> PLAN
OK stitches=5 trims=2 swaps=1
NEEDLE 1 gold
STITCH 1 -20 0
STITCH 2 40 0
STITCH 3 100 0
STITCH 4 100 60
TRIM
SWAP needle=1 remove=gold load=navy
NEEDLE 1 navy
STITCH 5 100 90
TRIM
END
> START
OK READY next=1
> BREAK 4
OK
> SEW
OK SWAP needle=1 remove=gold load=navy next=5
> LOAD 1 navy
OK
> SEW
OK BREAK needle=1 noticed=5 next=1
> RETHREAD
OK
> SEW
OK SWAP needle=1 remove=navy load=gold next=1
> LOAD 1 gold
OK
> SEW
OK SWAP needle=1 remove=gold load=navy next=5
> LOAD 1 navy
OK
> SEW
OK DONE
> REPORT
OK stitches=5 sewn=5 resewn=4 missed=1 breaks=1
NEEDLE 1 gold
STITCH 1 -20 0
STITCH 2 40 0
STITCH 3 100 0
MISSED 4 100 60
TRIM
NEEDLE 1 navy
STITCH 5 100 90
TRIM
NEEDLE 1 gold
STITCH 1 -20 0
STITCH 2 40 0
STITCH 3 100 0
STITCH 4 100 60
TRIM
NEEDLE 1 navy
STITCH 5 100 90
TRIM
END
```

## The protocol
A command is a line of words. The reply is `OK …`, or `ERR word explanation`, and then nothing has changed, except that a refused setting has to be sent again. Lengths are whole tenths of a millimeter, from the hoop's center, with x to the right and y up. Stitches and needles count from 1.

### Setting up
| Command | What it does |
|-|-|
| `HOOP RECT width height [corner]`, `HOOP OVAL width height`, `HOOP ROUND diameter` | Gives the hoop's opening. `corner` is a radius. The needle has to stay more than 1 mm from the hoop. |
| `NEEDLES color …` | Gives a word for each needle: its thread, or `-` for none. |
| `DESIGN`, its lines, `END` | Sends the design. The lines are `COLOR name`, `STITCH x y`, `JUMP` (move to the next stitch without sewing) and `TRIM` (cut the thread first). The one reply comes after `END`, even if the `DESIGN` line itself is refused. |
| `PLACE x y degrees` | Turns the design counterclockwise about its own origin, and puts that origin at x y. It replaces the last `PLACE`. |
| `SET MAX-STITCH length` | Longer stitches are split evenly. It starts at 70. |
| `SET MAX-JUMP length` | Longer jumps are trimmed, as is every color change. It starts at 30. |
| `ORDER count`, `ORDER NONE` | Begins an order for 1 to 1,000 good napkins, or goes back to having none. It replaces the last order and its counts, even if it's for the same number. |
| `BACKUP count` | Sets how many stitches the machine backs up after a break, from 1 to 20. It starts at 6. |
| `PLAN` | Lists what `START` would sew, through a line `END`. |

### Sewing
| Command | What it does |
|-|-|
| `START` | Checks the whole design against the hoop, and begins a fresh napkin. The setup is then fixed until the job ends. |
| `SEW [count]` | Sews that many stitches, or until the job ends or needs the operator. At a stop for a swap or a break, it repeats that stop. |
| `STATUS` | Gives the job's state, as `START` and `SEW` do: `READY`, `SWAP`, `BREAK`, `DONE` or `CANCELED`. `next` is the stitch that it sews next. |
| `LOAD needle color` | Changes a spool. In a job, that's only possible where the thread is trimmed. |
| `BREAK stitch [delay]` | Makes the thread break once, so that this stitch of the plan is the first one missed. The machine notices `delay` stitches later (0 to 5, or 3 if it's left out), or at the last stitch. It then trims, backs up and stops. |
| `RETHREAD` | Mends every broken thread after that stop. |
| `CANCEL` | Abandons the job. |
| `REPORT` | Lists every stroke of the latest job so far, through a line `END`. `sewn` counts the different stitches in the cloth, `resewn` the repeats, and `missed` the strokes with no thread. |
| `SPOIL napkin` | Marks one of the order's napkins as spoiled, at any time after its job has ended. |
| `TALLY` | Gives the order's counts, and then each napkin's as in its `REPORT`, through a line `END`. A napkin is `GOOD`, `SPOILED` or `SEWING`. `swaps` counts every `LOAD` taken since the `ORDER`, even between jobs or of the color that's already there. It doesn't count `NEEDLES`. |

### When a job is under way
A job is under way from `START` until it's done or canceled, even while it's stopped for a swap or a break.

When no job is under way, `SEW`, `BREAK` and `CANCEL` get `ERR missing`, though a mistake in `SEW`'s count gets its own refusal first. `STATUS` and `REPORT` still describe the latest job.

### Backing up after a break
The machine backs up `BACKUP` stitches from the one where it notices a break, but never past stitch 1.

A count under 6 can be too short for a break that's noticed late, and then the machine goes just far enough to leave no gap. With `BACKUP 2` and `BREAK 10 5`, it notices at 15 and resumes at 9. It resumes at 10 if no thread has to be sewn from 9 to 10.

### Orders
In an order, each `START` begins the next napkin. Napkins are numbered from 1, and the other settings may change between them.

- A napkin is good once its job is `DONE`.
- A canceled napkin is spoiled if the needle went down at all, even with no thread. Otherwise the next napkin takes its number.
- The napkins left are the number ordered, less the good ones.
- When none is left, `START` and `PLAN` get `ERR complete`, until a `SPOIL` opens the order again.
- If some are left but the order already has 2,000 napkins, `START` gets `ERR limit`.

Both of those refusals come after `resend` and before `hoop`.

### Swaps in an order
To choose the spool that a swap gives up, the machine looks through the rest of this napkin, and then through the order's others that are left. It takes them all to have this design.

`PLAN` still lists one napkin, and its first line ends with `left=N order-swaps=K`. K is the number of swaps that the N napkins left would take, from the spools that are on now.

### Refusals
After most refusals you can carry on. For those, the word after `ERR` is `usage`, `range`, `color`, `empty`, `limit`, `resend`, `complete`, `missing`, `hoop`, `busy` or `threaded`.

The server closes the connection after the other three:

- `unknown` means that there's no such command.
- `line` means that a line had over 8,192 bytes.
- `full` means that there's no room for another caller.

### Sending a refused setting again
The eight settings are `HOOP`, `NEEDLES`, `DESIGN`, `PLACE`, `MAX-STITCH`, `MAX-JUMP`, `ORDER` and `BACKUP`. One that's refused for any reason, even `busy`, has to be sent again.

- Only that same setting being taken clears the refusal. Any value will do.
- A refused `SET` counts for the limit that its second word names, or for both if it names neither.
- While any settings have to be sent again, `START` and `PLAN` answer `ERR resend` and their names, in the order above, as in `ERR resend NEEDLES PLACE`.
- That refusal comes before `missing` and `hoop`, but after `usage` and `START`'s `busy`.
- A job that's under way carries on.

### Sending ahead, and timeouts
You may send commands ahead of their replies. You keep your machine if, within 15 minutes of each command, you've read its reply and sent the next one, however much was waiting.

- A caller who neither reads nor sends is disconnected after about 15 minutes.
- A caller who is silent partway through a line or a design is disconnected after a minute.
- While replies are piled up, the server takes no more commands. So sending more doesn't earn more time, and a caller with much to send has to read as it sends.
- After `unknown` or `line`, or once you've closed your sending side, you have the same 15 minutes to read what's left.

### Limits
A job may have 500,000 stitches after splitting, 1,000 blocks of color, 64 needles and 10,000 breaks. A hoop may be 2 m across, and a coordinate up to 10 m.

The server allows 160 MB for each connection, however small its designs, and takes as many as fit in half of its memory. So a server with 1 GB takes three callers.

## What's proved
These hold for every input. They don't rule out a panic: indexes and arithmetic are checked as the server runs, and a failed check ends that connection.

The proofs are about the machine's own records: its setup, the plan, and a job's log of strokes. Three things that they rely on are only tested: that a valid command is taken and does the right operation, that the replies say what's in those records, and that the log marks just the strokes with a broken thread as missed. So "in the cloth" below means that the log has it as sewn.

- **Commands.** A line that's taken is read as its words say, including a hoop's shape, sides and corner. `PLACE`'s angle is only tested. A line is only read as `unknown` if its first word isn't a command. A design with a bad line is never taken.
- **Setup.** A setting changes only what it names, and no other command changes the setup, apart from `LOAD`'s one spool and an order's counts. A job under way has the plan of the hoop, design, placement and limits that are set, and the `BACKUP` count that's set.
- **Refusals.** A command that's refused leaves the setup, the order and the job as they were. `ERR unknown` and `ERR line` also close the connection, and the machine goes with it.
- **A job under way.** A `SEW` or `CANCEL` with no mistake in its arguments is taken just when a job is under way, and otherwise gets `missing`. A `CANCEL` that's taken leaves the job canceled. `BREAK` and `RETHREAD` are never taken without a job under way.
- **Sending again.** No job starts on a connection while its latest attempt at any setting is a refused one. A setting has to be sent again from when it's refused until it's taken, and no other line changes that. `PLAN` gets `resend` just when some setting has to be, and so does `START`, unless it gets `busy`. Which settings a refused line counts for, and the names in the reply, are only tested.
- **The hoop.** Every stitch of a plan, including those that splitting adds, has cloth for 1 mm on each side, and a job sews only its plan's stitches. If a design is refused for the hoop, the place that's named is too close to it, and is that stitch or on the line that's sewn to it.
- **Position.** A plan has the design's stitches in order and in their colors, with nothing between them but the even pieces of a stitch that's too long. Error never builds up. Along each axis, a stitch is within 0.05 mm of where `PLACE` puts it, given the angle's sine and cosine. A piece ends within 0.05 mm of its place on the line between two placed stitches, and the last piece ends exactly on the stitch.
- **Thread.** No planned stitch is over `MAX-STITCH`. A design's own `JUMP` or `TRIM` is never sewn across. A plan trims at each `TRIM`, color change and jump over `MAX-JUMP`, and nowhere else between two stitches. A job's log has those same jumps and trims, except that it has a trim wherever it backed up.
- **No gaps.** Whatever the `BACKUP`, sewing resumes at or before the first missed stitch. At a stop for a break, every stitch before `next` is in the cloth, and when the job is done, all of them are. Each is joined to the one before as planned, except that backing up may turn a jump into a trim.
- **Backing up.** At a stop for a break, `next` is `noticed` less the `BACKUP` count, and at least 1. It's only earlier if that would skip a missed stitch or the thread that leads to one, and then no earlier than it must be. The needle that's named did miss a stitch, at `noticed` or in the five before. That the machine stops where `BREAK` asked, and goes on from exactly `next` after `RETHREAD`, is only tested.
- **Color.** Every stroke in a job's log has the color that the plan gives its stitch. A swap is only asked for when no needle has the next stitch's color, and it loads that color.
- **The report's counts.** `sewn` is the number of different stitches at which the log has a stroke with thread, `missed` is its strokes with none, and `resewn` is the rest.
- **An order's napkins.** An order begins with nothing counted. Each napkin that the needle went down on is counted once, when its job ends, with that job's counts. It's good if the job is done, and then it has every stitch in the cloth. If the job was canceled, it's spoiled. After that only a `SPOIL` of its number changes it, and never back to good. `swaps` is the number of `LOAD`s that were taken.
- **Completing an order.** An order never has more good napkins than were ordered, or more than 2,000 in all. Unless a setting has to be sent again, `START` and `PLAN` get `complete` just when it has as many as were ordered. That `START` gets `limit` no sooner than it should is only tested.

## What's only tested
The gaps that are named above are only tested, and so is everything below.

- **Angles.** For every angle that can be given, tests check that it's read as it's written, and that its sine and cosine are right.
- **Reading requests.** Tests check that a mistake in a command's arguments gets one refusal, which words `SPOIL` takes for numbers, and that a design's lines are collected through `END`.
- **Limits and timeouts.** Tests check the limits, and the timeouts for silent callers and for a shutdown.
- **Sending again.** Tests check which settings a refused line counts for, and that `ERR resend` names just those. With generated settings, mistakes and jobs, every other reply is compared with that of a caller who sent no refused setting.
- **Fitting and splitting.** Tests check that a design which fits isn't refused for its size, and that a stitch isn't split into many more pieces than it needs.
- **A job's swaps.** The planned swaps are compared with the fewest that a search of every choice finds, in small jobs and in some of 1,000 blocks. Tests also check that a job with no breaks asks for just those swaps, and that the machine sews with the spools that are on it.
- **An order's swaps.** The same searches check that a whole order takes the fewest swaps, and tests check that it takes as many as `PLAN` quotes. A plain model of generated orders, with breaks, cancels, spoiled napkins and new designs, predicts each swap's needle and the whole `TALLY`.
- **Jobs with breaks.** A plain model predicts that jobs finish, which of several breaks a stop names, the report's `breaks`, and when `LOAD` is refused. It also predicts each stop and the whole report, with generated breaks, `BACKUP` counts and operator mistakes.
- **`BACKUP`.** Tests check that it starts at 6, and makes no difference to `PLAN`'s listing or to a job with no breaks.
- **Reading late.** Tests check that a caller who reads late or slowly, within 15 minutes, loses no reply and keeps its order. Generated callers run on a simulated network. On the built server, test/closing.stet waits a few seconds, and slow/late_reading.stet waits nearly the whole time.
- **Several callers.** Tests check that callers' machines are separate. On the built server, test/run.stet checks that other callers are served during a long `SEW`.
- **The largest sizes.** test/run.stet also sews the largest job with `BACKUP` 1, 6 and 20, checks the largest order's quote and its time, and sews the longest order.

## Running the checks
These two commands prove the claims and run the tests, and a change has to pass both:

    stet prove --thorough
    stet test --thorough --scripts

They leave out slow/late_reading.stet, which takes 15 minutes. Run it after any change to how a connection is closed:

    stet build
    PROGRAM=$PWD/tmp/main PORT=7071 stet run slow/late_reading.stet

## The code
The modules in src/ are listed here in the order that a request reaches them.

| Module | What it does |
|-|-|
| main.stet | Starts the listener. |
| connections.stet | Sets the timeouts, and keeps a connection open until its last replies are delivered. |
| talk.stet | Answers one caller's lines in turn, and notes which settings were refused. |
| protocol.stet | Parses a line into a command, or into an instruction of a design. |
| reading.stet | Reads a design's lines through `END`. |
| commands.stet | Runs one command on the machine. |
| machine.stet | Holds one caller's setup, job and order. |
| design.stet | Holds a stitch list as it was sent. |
| plan.stet | Turns a design into the stitches to sew, with placement.stet, split.stet, hoop.stet and geometry.stet. |
| job.stet | Sews a plan, with the spools in rack.stet and the breaks in faults.stet. |
| order.stet | Counts the napkins of the jobs that have ended. |
| replies.stet | Words the replies that begin with `OK`. |
| refusal.stet | Words the replies that begin with `ERR`. |

A module's own tests are beside it, and share src/samples.tests. The tests of the protocol are in src/scenes/, with a file for each topic, and they run the whole server on a simulated network and clock. The scripts in test/ and slow/ run the built server, and talk to it through test/client.stet.
