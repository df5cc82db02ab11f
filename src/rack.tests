import random

fn swaps(spools: List<Color?>, colors: [Color]) -> List<Swap> {
  Rack(spools).assign(colors, napkins_after: 0).filter_map(assignment => assignment.swap)
}

expect swaps(["red", "blue"], ["blue", "red", "blue"]) == []

test "the spool that's needed last is given up" {
  expect swaps(["red", "blue"], ["gold", "red", "blue"]) == [
    Swap { needle: 1, remove: "blue", load: "gold" },
    Swap { needle: 0, remove: "red", load: "blue" },
  ]
}

test "an empty needle is used first, and then one whose color is on another" {
  needles = swaps(["tan", "red", "red", none], ["gold", "blue", "gold"]).map(swap => swap.needle)
  expect needles == [3, 2]
}

expect Rack(List.filled(64, none)).spools.size == 64
expect Rack(List.filled(65, none)) fails :too_many("needles", 64)

// Tries every needle for every swap.
fn fewest_swaps(spools: [Color?], colors: [Color]) -> Int {
  [color, ..] = colors else return 0
  if spools.has(color) { return fewest_swaps(spools, colors[1..]) }

  var fewest = colors.size
  for needle in 0..spools.size {
    var swapped = copy spools
    swapped[needle] = color
    fewest = min(fewest, 1 + fewest_swaps(swapped, colors[1..]))
  }

  fewest
}

test "every job of six blocks in four colors gets the right spools, by the fewest swaps" {
  racks: List<List<Color?>> = [
    [none],
    ["a", "b"],
    ["b", "b"],
    [none, "c", "z"],
    ["a", "d", "a"],
    ["c", "b", "a"],
  ]
  palette: List<Color> = ["a", "b", "c", "d"]
  spools = racks[each(0..6)]
  for job in 0..4096 {
    colors = List.filled_by(6, block => palette[(job >> (2 * block)) & 3])
    expect swaps(spools, colors).size == fewest_swaps(spools, colors)

    var loaded = copy spools
    for block, assignment in Rack(spools).assign(colors, napkins_after: 0) {
      if assignment.swap is some(swap) {
        expect loaded[swap.needle] == swap.remove
        loaded[swap.needle] = swap.load
      }

      expect loaded[assignment.needle] == colors[block]
    }
  }
}

// Keeps the fewest swaps that leave each set of colors loaded, where a set is a bit for each color.
fn fewest_swaps_from_empty(needles: Int, colors: [Int]) -> Int {
  var costs = Map.of_pairs([(0, 0)])
  for color in colors {
    var next = Map<Int, Int>()
    for loaded, cost in costs {
      held = [0, 1, 2, 3, 4, 5, 6].map(each => 1 << each).filter(bit => (loaded & bit) != 0)
      is_loaded = held.has(1 << color)
      removals: List<Int> = if is_loaded or held.size < needles { [0] } else { held }
      for removed in removals {
        set = (loaded - removed) | (1 << color)
        total = cost + Int(not is_loaded)
        next[set] = min(next.get(set) else total, total)
      }
    }

    costs = next
  }

  costs.values().min() else panic("there's always a way")
}

test "the longest jobs take the fewest swaps too" {
  needles = each(2, 4, 6)
  var rng = random.new(each(1, 2, 3))

  // Two colors are rare, so the choice can depend on a block that's far ahead.
  colors =
    List.filled_by(1_000, _ => if rng.below(40) == 0 { 5 + rng.below(2) } else { rng.below(5) })
  expect swaps(List.filled(needles, none), colors.map(color => "c{color}")).size
    == fewest_swaps_from_empty(needles, colors)
}

// Returns the swaps for each napkin in turn.
fn order_swaps(spools: List<Color?>, colors: [Color], napkins: Size) -> List<Int> {
  var rack = Rack(spools), counts = List<Int>()
  for napkins_after in reverse 0..napkins {
    made = rack.assign(colors, napkins_after).filter_map(assignment => assignment.swap)
    expect made.size == swaps(rack.spools, colors).size  // Looking ahead costs this napkin nothing.
    for swap in made { rack.load(swap.needle, swap.load) }
    counts.push(made.size)
  }

  counts
}

test "every small order takes the fewest swaps" {
  racks: List<List<Color?>> = [[none], ["a", "b"], ["b", "b"], [none, "c", "z"], ["a", "d", "a"]]
  palette: List<Color> = ["a", "b", "c", "d"]
  spools = racks[each(0..5)]
  napkins = each(1, 2, 3)
  for design in 0..256 {
    colors = List.filled_by(4, block => palette[(design >> (2 * block)) & 3])
    whole = List.filled_by(4 * napkins, block => colors[block % 4])
    fewest = fewest_swaps(spools, whole)
    expect order_swaps(spools, colors, napkins).sum() == fewest
    expect Rack(spools).count_swaps(colors, napkins) == fewest
  }
}

test "long orders take the fewest swaps too" {
  needles = each(2, 4, 6)
  (blocks, napkins) = each((9, 100), (30, 30), (300, 3))
  var rng = random.new(each(1, 2))
  design = List.filled_by(blocks, _ => rng.below(7))
  colors: List<Color> = design.map(color => "c{color}")
  whole = List.filled_by(blocks * napkins, block => design[block % blocks])
  fewest = fewest_swaps_from_empty(needles, whole)
  expect order_swaps(List.filled(needles, none), colors, napkins).sum() == fewest
  expect Rack(List.filled(needles, none)).count_swaps(colors, napkins) == fewest
}

test "the quote is the number of swaps that are asked for, whatever is on the needles" (seed: u64) {
  var rng = random.new(seed)
  palette = 1 + rng.below(20)
  spools: List<Color?> = List.filled_by(1 + rng.below(12), _ => if rng.below(5) == 0 {
    none
  } else {
    "c{rng.below(palette + 2)}"
  })

  colors: List<Color> = List.filled_by(1 + rng.below(40), _ => "c{rng.below(palette)}")
  napkins = 1 + rng.below(30)
  expect Rack(spools).count_swaps(colors, napkins) == order_swaps(spools, colors, napkins).sum()
}
