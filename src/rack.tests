fn swaps(spools: List<Color?>, colors: [Color]) -> List<Swap> {
  Rack(spools).assign(colors).filter_map(assignment => assignment.swap)
}

expect swaps(["red", "blue"], ["blue", "red", "blue"]) == []

test "the spool that's needed last is given up" {
  expect swaps(["red", "blue"], ["gold", "red", "blue"]) == [
    Swap { needle: 1, remove: "blue", load: "gold" },
    Swap { needle: 0, remove: "red", load: "blue" },
  ]
}

test "an empty needle is used first, and then one whose color is on another" {
  needles = swaps(["tan", "red", "red", none], ["gold", "blue", "gold"]).map(swap => swap.needle)
  expect needles == [3, 2]
}

expect Rack(List.filled(64, none)).spools.size == 64
expect Rack(List.filled(65, none)) fails :too_many("needles", 64)

// Tries every needle for every swap.
fn fewest_swaps(spools: [Color?], colors: [Color]) -> Int {
  [color, ..] = colors else return 0
  if spools.has(color) { return fewest_swaps(spools, colors[1..]) }

  var fewest = colors.size
  for needle in 0..spools.size {
    var swapped = copy spools
    swapped[needle] = color
    fewest = min(fewest, 1 + fewest_swaps(swapped, colors[1..]))
  }

  fewest
}

test "every job of six blocks in four colors gets the right spools, by the fewest swaps" {
  racks: List<List<Color?>> = [
    [none],
    ["a", "b"],
    ["b", "b"],
    [none, "c", "z"],
    ["a", "d", "a"],
    ["c", "b", "a"],
  ]
  palette: List<Color> = ["a", "b", "c", "d"]
  spools = racks[each(0..6)]
  for job in 0..4096 {
    colors = List.filled_by(6, block => palette[(job >> (2 * block)) & 3])
    expect swaps(spools, colors).size == fewest_swaps(spools, colors)

    var loaded = copy spools
    for block, assignment in Rack(spools).assign(colors) {
      if assignment.swap is some(swap) {
        expect loaded[swap.needle] == swap.remove
        loaded[swap.needle] = swap.load
      }

      expect loaded[assignment.needle] == colors[block]
    }
  }
}
