// The spools on the machine's needles, and which one to give up when another color is needed.
import ./design { Color }
import ./refusal { Refusal }

const max_needles = 64

// A needle is a position in `spools`.
pub type Rack { pub readonly spools: List<Color?> }
  claim @spools.size > 0

pub fn Rack.new(take spools: List<Color?>) -> Rack {
  require spools.size > 0

  if spools.size > max_needles { fail Refusal.too_many("needles", max_needles) }
  Rack { spools }
}

pub fn Rack.load(edit self, needle: Size, color: Color) {
  require needle < @spools.size

  @spools[needle] = color
}

pub fn Rack.needle_with(self, color: Color) -> Size? {
  claim (result is not none) == @spools.has(color)
  claim if result is some(needle) { needle < @spools.size and @spools[needle] == color }

  @spools.find(color)
}

pub data Swap { needle: Size, remove: Color?, load: Color }

// The swap to make for a color that isn't loaded, given the colors that come after it. Giving up
// the spool that's needed last takes the fewest swaps overall (Belady's rule for caches).
pub fn Rack.swap_for(self, color: Color, later: [Color]) -> Swap {
  claim result.needle < @spools.size and result.load == color
  claim result.remove == @spools[result.needle]

  // An empty needle is used first, and then a second spool of a color. Otherwise no spool is needed
  // later than the one that's given up.
  claim match result.remove {
    none => true
    some(_) if @spools.has(none) => false
    some(removed) => is_second_spool(@spools, result.needle) or every needle, spool in @spools {
      not is_second_spool(@spools, needle)
        and spool is some(kept)
        and next_use(later, kept) <= next_use(later, removed)
    }
  }

  // A spool's wait is the position in `later` where it's next needed, and the longest wait is given
  // up. These three are past every position, and are ranked by which needle should be used first.
  unneeded_wait = later.size
  second_spool_wait = unneeded_wait + 1
  empty_wait = unneeded_wait + 2

  var best: Size = 0, best_wait = -1
  for needle, spool in @spools {
    invariant best < @spools.size
    invariant best_wait == if needle == 0 { -1 } else { wait_of(@spools, best, later) }
    invariant every other in 0..needle { wait_of(@spools, other, later) <= best_wait }

    wait = match spool {
      none => empty_wait
      some(loaded) if @needle_with(loaded) != needle => second_spool_wait
      some(loaded) => later.find(loaded) else unneeded_wait
    }

    if wait > best_wait {
      best = needle
      best_wait = wait
    }
  }

  Swap { needle: best, remove: @spools[best], load: color }
}

// The swap to make for a block of a design, when that many more napkins of it come after this one.
pub fn Rack.swap_at(self, colors: [Color], block: Size, napkins_after: Size) -> Swap {
  require block < colors.size

  rest = colors[block + 1..]
  if napkins_after == 0 { return @swap_for(colors[block], rest) }

  // A spool that the next napkin doesn't need isn't needed by any after it.
  @swap_for(colors[block], rest + colors)
}

spec fn is_second_spool(spools: [Color?], needle: Size) -> Bool {
  needle < spools.size and spools[..needle].has(spools[needle])
}

spec fn next_use(later: [Color], color: Color) -> Int { later.find(color) else later.size }

// The needle that sews a block, and the swap that has to come first.
pub data Assignment { needle: Size, swap: Swap? }

// Returns an assignment for each block of one napkin.
pub fn Rack.assign(self, colors: [Color], napkins_after: Size) -> List<Assignment> {
  claim result.size == colors.size

  var rack = copy self, assignments = List<Assignment>()
  for block, color in colors {
    if rack.needle_with(color) is some(needle) {
      assignments.push(Assignment { needle, swap: none })
    } else {
      swap = rack.swap_at(colors, block, napkins_after)
      rack.load(swap.needle, color)
      assignments.push(Assignment { needle: swap.needle, swap })
    }
  }

  assignments
}

// The number of swaps that this many whole napkins of a design take, starting from these spools.
//
// An order can have a million blocks, which is too many to search ahead from as `assign` does. So
// this numbers the blocks through the whole order, and keeps just the one that each spool is next
// due at. Spools that aren't due again may be given up in another order, which saves no swap.
pub fn Rack.count_swaps(self, colors: [Color], napkins: Size) -> Size {
  // How many blocks it is from each to the next of its color, which may be on the next napkin.
  twice = colors + colors
  gaps = List.filled_by(colors.size, block => {
    1 + (twice[block + 1..].find(colors[block]) else panic("the next napkin has every color"))
  })

  blocks = colors.size * napkins
  var due = List.filled_by(@spools.size, needle => match @spools[needle] {
    some(color) if @needle_with(color) == needle => colors.find(color) else blocks
    else => blocks  // It's empty, or a second spool.
  })

  var swaps: Size = 0
  for block in 0..blocks {
    needle = due.find(block) else {
      swaps += 1
      due.find_max_by(at => at) else panic("a rack has a needle")
    }

    due[needle] = block + gaps[block % colors.size]
  }

  swaps
}

// ## Proofs

spec fn wait_of(spools: [Color?], needle: Size, later: [Color]) -> Int {
  loaded = spools.get(needle) else return -1
  color = loaded else return later.size + 2
  if is_second_spool(spools, needle) { later.size + 1 } else { next_use(later, color) }
}
