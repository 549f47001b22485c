import ./sketches { Sketch, are_within, at }

const far = plane.max_coordinate

test "discs touch at one point, and not when they're a step apart" {
  disc = Figure.disc(at(0, 0), 4000)
  expect disc.touches(Figure.disc(at(3000, 4000), 6000))
  expect not disc.touches(Figure.disc(at(3000, 4000), 5999))
  expect not disc.touches(Figure.disc(at(3001, 4000), 6000))
}

test "a line's ends are round" {
  line = Figure.stroke(at(-100, 0), at(0, 0), 10)
  expect line.touches(Figure.rectangle(at(3, 4), at(9, 9)))
  expect not line.touches(Figure.rectangle(at(4, 4), at(9, 9)))
}

test "rectangles touch at a corner" {
  square = Figure.rectangle(at(5, 0), at(0, 5))
  expect square.touches(Figure.rectangle(at(5, 5), at(9, 9)))
  expect not square.touches(Figure.rectangle(at(5, 6), at(9, 9)))
}

test "figures that cross or nest touch, though their corners are far apart" {
  bar = Figure.rectangle(at(-50, -5), at(50, 5))
  expect bar.touches(Figure.rectangle(at(30, -90), at(31, 40)))
  expect bar.touches(Figure.stroke(at(0, -90), at(80, 90), 1))
  expect bar.touches(Figure.disc(at(20, 0), 1))
  expect Figure.stroke(at(-9, -9), at(9, 9), 1).touches(Figure.stroke(at(-9, 9), at(9, -9), 1))
}

test "a tangent is exact on the longest lines" {
  step = far / 4
  line = Figure.stroke(at(-3 * step, -4 * step), at(3 * step, 4 * step), 4)
  expect line.touches(Figure.disc(at(4, -3), 6))
  expect not line.touches(Figure.disc(at(4, -3), 5))
  expect not Figure.disc(at(-far, -far), far).touches(Figure.disc(at(far, far), far))
}

test "contact matches the model on a small grid" (a: Sketch, b: Sketch) {
  expect a.figure().touches(b.figure()) == are_within(a.figure(), b.figure(), 0)
}

test "contact matches the model at any size" (a: Figure, b: Figure) {
  expect a.touches(b) == are_within(a, b, 0)
}

test "contact matches the model for every thin line near a line or a rectangle" {
  fixed = each(Figure.stroke(at(-2, -1), at(2, 1), 0), Figure.rectangle(at(-2, -1), at(2, 1)))
  spots = List.filled_by(49, i => at(i % 7 - 3, i / 7 - 3))
  for from in spots {
    for to in spots {
      line = Figure.stroke(from, to, 0)
      expect fixed.touches(line) == are_within(fixed, line, 0)
    }
  }
}

test "contact matches the model for every rectangle near a rectangle or a line" {
  fixed = each(Figure.rectangle(at(-1, -2), at(1, 1)), Figure.stroke(at(-2, -1), at(2, 1), 1))
  spots = List.filled_by(49, i => at(i % 7 - 3, i / 7 - 3))
  for low in spots {
    for high in spots.filter(spot => spot.x >= low.x and spot.y >= low.y) {
      rectangle = Figure.rectangle(low, high)
      expect fixed.touches(rectangle) == are_within(fixed, rectangle, 0)
    }
  }
}

test "the way between two figures runs from edge to edge" {
  pad = Figure.disc(at(0, 0), 200)
  line = Figure.stroke(at(300, 400), at(900, 400), 100)
  expect pad.gap(line) == 350
  expect pad.way_to(line) == Segment { from: at(60, 80), to: at(270, 360) }
}

test "the way between crossing lines is their intersection" {
  way = Figure.stroke(at(0, 0), at(40, 0), 2).way_to(Figure.stroke(at(0, -10), at(40, 30), 8))
  expect way == Segment { from: at(10, 0), to: at(10, 0) }
}

fn check_gap(a: Figure, b: Figure) {
  gap = a.gap(b)
  expect are_within(a, b, gap)
  expect gap == 0 or not are_within(a, b, gap - 1)

  // The ends are rounded to the grid twice, so each may be two steps out.
  way = a.way_to(b)
  from = Figure.disc(way.from, 0)
  to = Figure.disc(way.to, 0)
  expect are_within(from, a, 2) and are_within(to, b, 2)
  expect are_within(from, to, if gap == 0 { 0 } else { gap + 4 })
}

test "gaps and ways match the model on a small grid" (a: Sketch, b: Sketch) {
  scale = each(1, 1000)
  check_gap(a.figure(scale), b.figure(scale))
}

test "gaps and ways match the model at any size" (a: Figure, b: Figure) { check_gap(a, b) }

test "the widest gap is measured" {
  check_gap(Figure.disc(at(-far, -far), 1), Figure.disc(at(far, far), 1))
}
