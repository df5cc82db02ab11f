// Runs generated jobs beside a plain model of the needles and the thread sensor.
import ./design { Link }
import ./replies
import ./samples { design_of, Few, square_hoop }

// With few colors and needles, breaks often meet color changes, swaps and each other.
type JobShade = red | blue | gold
type StitchCount = Int where 1 <= it <= 12

type JobStep =
  | sew(StitchCount)
  | break_ahead(StitchCount, Delay)
  | load(needle: Few, shade: JobShade)
  | help  // The operator does what the machine asks.

// Stitch n is at x = n, `shades[n - 1]` is its color, and `links[n - 1]` is how the design gets to
// it.
data Model {
  shades: List<JobShade>,
  links: List<Link>,
  spools: List<JobShade?>,
  backup: Int? = none,  // This is none if the caller never sends BACKUP.
  next: Int = 1,
  breaks: List<(Int, Delay)> = [],
  broken: Set<Int> = Set(),
  sensors: List<(Int, Int)> = [],  // each broken needle, and the stitch at which it will be noticed
  stop: Text? = none,
  break_count: Int = 0,
  strokes: List<Text> = [],
  caught: List<Int> = [],
  missed: List<Int> = [],    // since the last stop
  joined: Set<Int> = Set(),  // the stitches that have thread sewn to them from the one before
  is_cut: Bool = true,       // whether the thread has been trimmed since the last stroke
  thread: Text = "",         // the last NEEDLE line
  listing: Text = "",
}

fn Model.sew_one(edit self) {
  if @stop is not none or @next > @shades.size { return }
  shade = @shades[@next - 1]
  needle = @spools.find(shade) else return
  stitch = @next
  if not @broken.has(needle) and @breaks.find_where(each => each.0 == stitch) is some(found) {
    @sensors.push((needle, min(stitch + @breaks.remove(found).1, @shades.size)))
    @break_count += 1
    @broken.add(needle)
  }

  verb = if @broken.has(needle) { "MISSED" } else { "STITCH" }
  @strokes.push("{needle + 1} {shade.name} {verb} {stitch} {stitch} 0")
  if @broken.has(needle) {
    @missed.push(stitch)
  } else {
    @caught.push(stitch)
    if not @is_cut and not @missed.has(stitch - 1) { @joined.add(stitch) }
  }

  thread = "NEEDLE {needle + 1} {shade.name}\n"
  if not @is_cut and @links[stitch - 1] is :jump { @listing.add("JUMP\n") }
  if thread != @thread { @listing.add(thread) }
  @listing.add("{verb} {stitch} {stitch} 0\n")
  @thread = thread

  @next += 1
  if @sensors.first_where(((_, due)) => due == stitch) is some((broken, _)) {
    @next = max(stitch - (@backup else 6), 1)
    if @backup is not none {
      while @would_leave_gap() { @next -= 1 }
    }

    @missed = []
    @stop = "OK BREAK needle={broken + 1} noticed={stitch} next={@next}"
  }

  @is_cut = @stop is not none or @shades.get(stitch) != shade or @links[stitch] is :trim
  if @is_cut { @listing.add("TRIM\n") }
}

// Whether resuming at `next` would skip a missed stitch, or the thread that's sewn to that one.
fn Model.would_leave_gap(self) -> Bool {
  is_sewn_to = @shades.get(@next - 2) == @shades[@next - 1] and @links[@next - 1] is :sew
  @missed.any(stitch => stitch < @next) or (is_sewn_to and not @joined.has(@next))
}

fn Model.report(self) -> Text {
  sewn = Set.of(@caught).size
  counts = "sewn={sewn} resewn={@caught.size - sewn} missed={@strokes.size - @caught.size}"
  "OK stitches={@shades.size} {counts} breaks={@break_count}\n{@listing}END"
}

fn load_both(edit machine: Machine, edit model: Model, needle: Int, shade: JobShade) {
  machine.load(needle, shade.name)
  model.spools[needle - 1] = shade
  model.broken.swap_remove(needle - 1)
}

fn take_step(edit machine: Machine, edit model: Model, step: JobStep) {
  match step {
    :sew(count) => if model.next > model.shades.size {
      expect machine.sew(count) fails :missing(_)
    } else {
      machine.sew(count)
      for _ in 0..count { model.sew_one() }
    }
    :break_ahead(distance, delay) => {
      stitch = model.next + distance - 1
      if stitch > model.shades.size { return }
      machine.add_break(stitch, delay)
      model.breaks.push((stitch, delay))
    }
    :load(needle, shade) => if needle > model.spools.size {
      expect machine.load(needle, shade.name) fails :range(..)
    } else if model.is_cut {
      load_both(edit machine, edit model, needle, shade)
    } else {
      expect machine.load(needle, shade.name) fails :mid_thread
    }
    :help => match machine.state() {
      :needs_swap(swap) => {
        expect swap.remove == model.spools[swap.needle].map(shade => Text(shade.name))
        expect swap.load == model.shades[model.next - 1].name
        load_both(edit machine, edit model, swap.needle + 1, model.shades[model.next - 1])
      }
      :needs_thread(_) => {
        machine.rethread()
        model = Model { ..model, broken: Set(), sensors: [], stop: none }
      }
      :ready(_) | :done | :canceled => {}
    }
  }

  expect machine.last_job().next + 1 == model.next
  expect (machine.state() is :needs_thread(_)) == (model.stop is not none)
  if model.stop is some(stop) { expect replies.status(machine) == stop }
}

table link_line(link: Link) -> Str {
  :sew  => ""
  :jump => "JUMP;"
  :trim => "TRIM;"
}

fn start_job(model: Model) -> Machine {
  lines = List.filled_by(
    model.shades.size,
    i => "{link_line(model.links[i])} COLOR {model.shades[i].name}; STITCH {i + 1} 0",
  )
  var machine = Machine()
  machine.set(:hoop(square_hoop))
  machine.set(:needles(Rack(List.filled(model.spools.size, none))))
  machine.set(:design(design_of(lines.join(";"))))
  if model.backup is some(count) { machine.set(:backup(count)) }
  machine.start()
  machine
}

// Finishes the job, and then reads its report as a caller would.
fn expect_same_napkin(edit machine: Machine, edit model: Model) {
  while model.next <= model.shades.size {
    take_step(edit machine, edit model, :help)
    take_step(edit machine, edit model, :sew(12))
  }

  expect machine.state() is :done
  report = replies.report(machine.last_job())
  var thread = "", strokes = List<Text>(), held_at: Int? = none, joined = Set<Int>()
  for line in report.lines() {
    match line.words().list() {
      ["NEEDLE", needle, color] => thread = "{needle} {color}"
      ["STITCH", number, ..] => {
        strokes.push("{thread} {line}")
        stitch = number.to_int() else panic("no number")
        if held_at is some(before) {
          expect before == stitch - 1
          joined.add(stitch)
        }

        held_at = stitch
      }
      ["MISSED", ..] => {
        strokes.push("{thread} {line}")
        held_at = none
      }
      else => held_at = none
    }
  }

  expect strokes == model.strokes
  expect report == model.report()
  total = model.shades.size
  missed = strokes.size - model.caught.size
  expect report.contains(" sewn={total} resewn={model.caught.size - total} missed={missed} ")

  // Thread runs between every two neighbors of one color that the design joins, and no others.
  for stitch in 2..=total {
    is_same_color = model.shades[stitch - 1] == model.shades[stitch - 2]
    expect joined.has(stitch) == (is_same_color and model.links[stitch - 1] is :sew)
  }
}

type Blocks = List<(Link, JobShade, StitchCount)> where 1 <= it.size <= 10

test "a job agrees with the model, and leaves no gap" (
  blocks: Blocks,
  needles: Few,
  steps: List<JobStep>,
) {
  expect_same_job(blocks, needles, none, steps)
}

// The short counts are drawn more often, since only they can fall short of a break.
test "a job with any BACKUP agrees with the model, and leaves no gap" (
  blocks: Blocks,
  needles: Few,
  short: Few,
  backup: Backup?,
  steps: List<JobStep>,
) {
  expect_same_job(blocks, needles, backup else short, steps)
}

fn expect_same_job(blocks: Blocks, needles: Few, backup: Backup?, steps: [JobStep]) {
  shades = blocks.flat_map(((_, shade, length)) => List.filled(length, shade))
  links = blocks.flat_map(((link, _, length)) => [link] + List.filled(length - 1, Link.sew))
  var model = Model { shades, links, spools: List.filled(needles, none), backup }
  var machine = start_job(model)
  for step in steps {
    take_step(edit machine, edit model, step)
    expect replies.report(machine.last_job()) == model.report()
  }

  expect_same_napkin(edit machine, edit model)
}

type JobShades = List<JobShade> where 1 <= it.size <= 30

// rack.tests shows that PLAN's swaps are the fewest, and this that they're the ones asked for.
test "a job with no breaks asks for the swaps that PLAN listed, and sews that listing" (
  shades: JobShades,
  needles: Few,
  backup: Backup?,
) {
  var machine = start_job(Model {
    shades,
    links: List.filled_by(shades.size, i => Link.all[i % 3]),
    spools: List.filled(needles, none),
    backup,
  })

  listing = replies.plan_listing(machine.plan(), machine).lines()[1..]

  var asked = List<Text>()
  loop {
    machine.sew(30)
    :needs_swap(swap) = machine.state() else break
    asked.push("SWAP needle={swap.needle + 1} remove={swap.remove else "-"} load={swap.load}")
    machine.load(swap.needle + 1, swap.load)
  }

  expect asked.join("\n") == listing.filter(line => line.starts_with("SWAP")).join("\n")
  expect replies.report(machine.last_job()).lines()[1..]
    == listing.filter(line => not line.starts_with("SWAP"))
}

test "every pair of breaks in a short job is covered" {
  shades: List<JobShade> = [
    :red,
    :red,
    :red,
    :red,
    :red,
    :red,
    :red,
    :blue,
    :blue,
    :gold,
    :red,
    :red,
  ]
  needles = each(1, 2, 3)
  backup: Backup? = each(none, some(1), some(3))
  for first in 0..12 * 6 {
    for second in 0..12 * 6 {
      var model = Model {
        shades,
        links: List.filled(12, :sew),
        spools: List.filled(needles, none),
        backup,
      }

      var machine = start_job(model)
      for choice in [first, second] {
        take_step(edit machine, edit model, :break_ahead(choice / 6 + 1, choice % 6))
      }

      expect_same_napkin(edit machine, edit model)
    }
  }
}
