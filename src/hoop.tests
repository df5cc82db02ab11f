fn has_room(hoop: Hoop, x: Int, y: Int) -> Bool { hoop.has_room_at(Point { x, y }) }

test "the needle keeps more than 1 mm from each side of a rectangle" {
  hoop = Hoop.rectangle(Rectangle { width: 1000, height: 601, corner: 0 })
  side = each(-1, 1)
  expect has_room(hoop, side * 489, 290)
  expect has_room(hoop, 489, side * 290)
  expect not has_room(hoop, side * 490, 0)
  expect not has_room(hoop, 0, side * 291)
}

test "a rounded corner takes room from the corner alone" {
  hoop = Hoop.rectangle(Rectangle { width: 1000, height: 1000, corner: 100 })
  expect has_room(hoop, 489, 390)
  expect has_room(hoop, 449, 470)
  expect not has_room(hoop, 450, 470)  // 60, 80, 100 is a right triangle.
}

test "an oval has less room than the rectangle around it" {
  hoop = Hoop.oval(Oval { width: 2000, height: 1000 })
  expect has_room(hoop, 989, 0)
  expect has_room(hoop, 0, -489)
  expect has_room(hoop, -589, 390)
  expect not has_room(hoop, -590, 390)
  expect not has_room(hoop, 990, 0)
}

test "the smallest and largest hoops" {
  expect not has_room(:oval(Oval { width: 1, height: 1 }), 0, 0)

  largest = Hoop.oval(Oval { width: 20_000, height: 20_000 })
  expect has_room(largest, 9989, 0)
  expect not has_room(largest, 9989, 9989)
  expect not has_room(largest, -300_000, 300_000)
}
