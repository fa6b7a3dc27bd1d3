const levels: List<Coordinate> = [1000, 850, 500, 0.995]

test "a range is two numbers, or one for both ends" {
  expect Range.read("-10.5:20") == Range { from: -10.5, to: 20 }
  expect Range.read("850") == Range { from: 850, to: 850 }
  expect Range.read(each("", ":", "1:", ":1", "1:2:3", "north", "0.1234567")) is none
}

test "a range reads back as it's printed" (range: Range) { expect Range.read("{range}") == range }

test "a range includes both ends, in either order" {
  expect select(levels, Range { from: 500, to: 850 }) == [1, 2]
  expect select(levels, Range { from: 850, to: 500 }) == [1, 2]
  expect select(levels, Range { from: 500.000001, to: 849.999999 }).is_empty()
  expect select(levels, none) == [0, 1, 2, 3]
}

test "a margin moves each edge outward, in either order, and stops at the pole" {
  expect widened(each(Range { from: 10, to: 20 }, Range { from: 20, to: 10 }), 0.5)
    == Range { from: 9.5, to: 20.5 }
  expect widened(Range { from: 89.5, to: 89.5 }, 2) == Range { from: 87.5, to: 90 }
  expect widened(Range { from: -80, to: -89 }, 2) == Range { from: -90, to: -78 }
  expect widened(Range { from: 90, to: 90 }, 179.999999) == Range { from: -89.999999, to: 90 }
  expect widened(Range { from: 90, to: 90 }, 180) == Range { from: -90, to: 90 }
}

test "an axis may rise or fall, but can't turn or repeat" {
  expect is_one_way(levels) and is_one_way(levels.reversed())
  expect not is_one_way([1, 3, 2])
  expect not is_one_way([1, 1])
}
