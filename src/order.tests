// Runs generated orders beside a plain model, which is written from the rules and only reads the
// machine's replies.
import ./design { Color }
import ./faults { Delay }
import ./machine { Machine }
import ./rack { Rack }
import ./replies
import ./samples { design_of, Few, square_hoop }

type OrderShade = red | blue | gold | rose
type NapkinCount = Int where 1 <= it <= 5
type OrderShades = List<OrderShade> where 1 <= it.size <= 6
type Spools = List<OrderShade?> where 1 <= it.size <= 3
type Number = Int where 0 <= it <= 4

type OrderStep =
  | order(NapkinCount?)
  | design(OrderShades)
  | start
  | sew(Few)
  | finish  // The operator starts a job if there's none, and helps it to its end.
  | break_next(Delay)
  | load(needle: Few, shade: OrderShade)
  | cancel
  | spoil(Number)

type OrderSteps = List<OrderStep> where it.size <= 40

// `counts` is the end of the first line of the napkin's REPORT.
data Linen { word: Text, counts: Text }

// Each stitch of the design has its color in `shades`.
data Shop {
  machine: Machine,
  shades: List<OrderShade>,
  ordered: Int? = none,
  napkins: List<Linen> = [],
  loads: Int = 0,
}

fn Shop.new(spools: [OrderShade?], shades: [OrderShade]) -> Shop {
  var shop = Shop { machine: Machine(), shades: [] }
  shop.machine.set(:hoop(square_hoop))
  shop.machine.set(:needles(Rack(spools.map(spool => spool.map(shade => Color(shade.name))))))
  shop.take_step(:design(shades))
  shop
}

fn Shop.status(self) -> Text {
  replies.status(@machine) catch _ { "ERR missing" }
}

fn Shop.is_sewing(self) -> Bool {
  @status().words().list() is ["OK", "READY" | "SWAP" | "BREAK", ..]
}

fn Shop.count(self, word: Str) -> Int { @napkins.count(napkin => napkin.word == word) }

fn Shop.left(self) -> Int? { @ordered.map(ordered => ordered - @count("GOOD")) }

// The number after `name=` in a reply.
fn field(reply: Str, name: Str) -> Int {
  word = reply.lines()[0].words().first_where(each => each.starts_with("{name}="))
  word?.trim_prefix("{name}=").to_int() else panic("no {name} in {reply}")
}

fn Shop.take_step(edit self, step: OrderStep) {
  match step {
    :order(count) => if not @is_sewing() {
      @machine.set(:order(count.map(ordered => Order(ordered))))
      @ordered = count
      @napkins = []
      @loads = 0
    }
    :design(shades) => if not @is_sewing() {
      lines = shades.map(shade => "COLOR {shade.name}; STITCH 0 0")
      @machine.set(:design(design_of(lines.join(";"))))
      @shades = shades
    }
    :start => if @is_sewing() {
      expect @machine.start() fails :busy
    } else if @left() == 0 {
      expect @machine.start() fails :complete
      expect @machine.plan() fails :complete
    } else {
      @machine.start()
      if @ordered is not none { @napkins.push(Linen { word: "SEWING", counts: "" }) }
    }
    :sew(count) => if @is_sewing() {
      @machine.sew(count)
    } else {
      expect @machine.sew(count) fails :missing(_)
    }
    :finish => {
      @take_step(:start)
      while @is_sewing() { @help() }
    }
    :break_next(delay) => if @is_sewing() { @machine.add_break(field(@status(), "next"), delay) }
    :load(needle, shade) => {
      @machine.load(needle, shade.name) catch :range(..) | :mid_thread { return }
      @loads += 1
    }
    :cancel => if @is_sewing() {
      @machine.cancel()
      expect @status() == "OK CANCELED"
    } else {
      expect @machine.cancel() fails :missing(_)
    }
    :spoil(number) => if @ordered is none {
      expect @machine.spoil(number) fails :missing(_)
    } else if @napkins.get(number - 1)?.word is none | some("SEWING") {
      expect @machine.spoil(number) fails :no_napkin
    } else {
      @machine.spoil(number)
      @napkins[number - 1].word = "SPOILED"
    }
  }

  @inspect()
  @compare()
}

fn Shop.help(edit self) {
  status = @status()
  if status.starts_with("OK BREAK ") {
    @machine.rethread()
  } else if status.starts_with("OK SWAP ") {
    @take_step(:load(field(status, "needle"), @shades[field(status, "next") - 1]))
  } else {
    @take_step(:sew(3))
  }
}

// Updates the napkin that was under way, from its STATUS and REPORT.
fn Shop.inspect(edit self) {
  if @napkins.last()?.word != "SEWING" { return }
  status = @status()
  report = replies.report(@machine.last_job())
  _ = @napkins.pop()
  if status == "OK CANCELED" and not report.contains("\nNEEDLE ") { return }
  if status == "OK DONE" { expect field(report, "sewn") == @shades.size }
  word = match status {
    "OK DONE" => "GOOD"
    "OK CANCELED" => "SPOILED"
    else => "SEWING"
  }

  @napkins.push(Linen { word, counts: report.lines()[0].words().list()[2..].join(" ") })
}

fn Shop.compare(self) {
  status = @status()
  if status.starts_with("OK SWAP ") {
    expect field(status, "needle") == @needle_to_give_up(field(status, "next")) + 1
  }

  ordered = @ordered else {
    expect replies.tally(@machine) fails :missing(_)
    return
  }

  good = @count("GOOD")
  expect good <= ordered
  var tally = "OK ordered={ordered} good={good} spoiled={@count("SPOILED")} left={ordered - good}"
  tally.add(" swaps={@loads}\n")
  for index, napkin in @napkins {
    tally.add("NAPKIN {index + 1} {napkin.word} {napkin.counts}\n")
  }

  expect replies.tally(@machine) == "{tally}END"
}

// Writes out every stitch that's still to come, in this napkin and the others that are left.
fn Shop.needle_to_give_up(self, next: Int) -> Int {
  var later = copy @shades[next..]
  for _ in 1..(@left() else 1) { later.extend(@shades) }

  spools = @machine.needles().spools
  if spools.find(none) is some(empty) { return empty }
  for needle, spool in spools {
    if spools[..needle].has(spool) { return needle }
  }

  waits = spools.map(spool => later.find_where(shade => spool == shade.name) else later.size)
  waits.find_where(wait => waits.max() == wait) else panic("there are no needles")
}

test "an order agrees with the model, and ends with just the good napkins that were ordered" (
  spools: Spools,
  shades: OrderShades,
  ordered: Few,
  steps: OrderSteps,
) {
  var shop = Shop(spools, shades)
  shop.take_step(:order(ordered))
  for step in steps { shop.take_step(step) }

  for _ in 0..5 { shop.take_step(:finish) }
  expect shop.left() is none | some(0)
}

test "an order with no mishaps makes the swaps that PLAN lists, and as many as it quotes" (
  spools: Spools,
  shades: OrderShades,
  ordered: NapkinCount,
) {
  var shop = Shop(spools, shades)
  shop.take_step(:order(ordered))

  var quotes = List<Int>()  // Each is the swaps so far, and those that PLAN says are to come.
  for napkin in 0..ordered {
    listing = replies.plan_listing(shop.machine.plan(), shop.machine)
    expect field(listing, "left") == ordered - napkin
    quotes.push(shop.loads + field(listing, "order-swaps"))

    var asked = List<Text>()
    shop.take_step(:start)
    while shop.is_sewing() {
      if shop.status().words().list() is ["OK", "SWAP", needle, remove, load, _] {
        asked.push("SWAP {needle} {remove} {load}")
      }

      shop.help()
    }

    expect asked.join("\n") == listing.lines().filter(line => line.starts_with("SWAP")).join("\n")
  }

  expect quotes.all(quote => quote == shop.loads)
}
