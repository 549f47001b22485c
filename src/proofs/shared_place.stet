// Why two figures share a place just when their cores are within the sum of their radii.
part of figure

proof fn dot_is_bounded(x: Int, y: Int, u: Int, v: Int, first: Int, second: Int) {
  require first >= 0, x * x + y * y <= first * first
  require second >= 0, u * u + v * v <= second * second
  claim x * u + y * v <= first * second

  dot = x * u + y * v
  cross = x * v - y * u
  mul_monotonic(x * x + y * y, first * first, u * u + v * v)
  plane.side_is_bounded(dot, cross, first * second)
}

proof fn triangle_inequality(a: Place, middle: Place, b: Place, first: Int, second: Int) {
  require a.scale > 0, middle.scale > 0, b.scale > 0, first >= 0, second >= 0
  require a.is_within(middle, first * first), b.is_within(middle, second * second)
  claim a.is_within(b, (first + second) * (first + second))

  x = 2 * (a.x * middle.scale - middle.x * a.scale)
  y = 2 * (a.y * middle.scale - middle.y * a.scale)
  u = 2 * (middle.x * b.scale - b.x * middle.scale)
  v = 2 * (middle.y * b.scale - b.y * middle.scale)
  length_scales(x, y, first * a.scale * middle.scale, b.scale)
  length_scales(u, v, second * b.scale * middle.scale, a.scale)
  lengths_add(
    x * b.scale,
    y * b.scale,
    u * a.scale,
    v * a.scale,
    first * a.scale * middle.scale * b.scale,
    second * b.scale * middle.scale * a.scale,
  )
  length_scales(
    2 * (a.x * b.scale - b.x * a.scale),
    2 * (a.y * b.scale - b.y * a.scale),
    (first + second) * a.scale * b.scale,
    middle.scale,
  )
}

spec fn is_no_longer(x: Int, y: Int, length: Int) -> Bool { x * x + y * y <= length * length }

proof fn length_scales(x: Int, y: Int, length: Int, factor: Int) {
  claim (factor == 0 or is_no_longer(x, y, length))
    == is_no_longer(x * factor, y * factor, length * factor)
}

proof fn lengths_add(x: Int, y: Int, u: Int, v: Int, first: Int, second: Int) {
  require first >= 0, second >= 0, is_no_longer(x, y, first), is_no_longer(u, v, second)
  claim is_no_longer(x + u, y + v, first + second)

  dot_is_bounded(x, y, u, v, first, second)
}

// The place that divides the way from a to b in the ratio of `first` to `second`.
spec fn dividing(a: Place, b: Place, first: Int, second: Int) -> Place {
  Place {
    x: a.x * b.scale * second + b.x * a.scale * first,
    y: a.y * b.scale * second + b.y * a.scale * first,
    scale: a.scale * b.scale * (first + second),
  }
}

proof fn is_within_by_offsets(a: Place, b: Place, width: Int, x: Int, y: Int, length: Int) {
  require x == 2 * (a.x * b.scale - b.x * a.scale), y == 2 * (a.y * b.scale - b.y * a.scale)
  require length == width * a.scale * b.scale
  claim a.is_within(b, width * width) == is_no_longer(x, y, length)
}

proof fn dividing_is_near(a: Place, b: Place, first: Int, second: Int) {
  require a.is_within(b, (first + second) * (first + second))
  claim a.is_within(dividing(a, b, first, second), first * first)

  x = 2 * (a.x * b.scale - b.x * a.scale)
  y = 2 * (a.y * b.scale - b.y * a.scale)
  length = (first + second) * a.scale * b.scale
  factor = a.scale * first
  length_scales(x, y, length, factor)
  is_within_by_offsets(
    a,
    dividing(a, b, first, second),
    first,
    x * factor,
    y * factor,
    length * factor,
  )
}

proof fn near_cores_share_a_place(a: Figure, p: Place, b: Figure, q: Place) {
  require a.core.has(p), b.core.has(q), p.is_within(q, (a.width + b.width) * (a.width + b.width))
  claim a.shares_a_place(b)

  if a.width + b.width == 0 {
    prove q.is_within(q, b.width * b.width)
  } else {
    // They share the place that divides the way between the cores in the ratio of their widths.
    prove dividing(p, q, a.width, b.width) == dividing(q, p, b.width, a.width)
    dividing_is_near(p, q, a.width, b.width)
    dividing_is_near(q, p, b.width, a.width)
  }
}

proof fn shared_place_is_near_both(a: Figure, b: Figure, place: Place) {
  spec limit = (a.width + b.width) * (a.width + b.width)

  require a.has(place), b.has(place)

  claim a.core.reaches(b.core, limit)

  prove every p: Place {
    every q: Place {
      if a.core.has(p)
          and p.is_within(place, a.width * a.width)
          and b.core.has(q)
          and q.is_within(place, b.width * b.width) {
        a.core.reaches(b.core, limit)
      }
    }
  } by {
    triangle_inequality(p, place, q, a.width, b.width)
  }
}

pub proof fn sharing_is_reaching(a: Figure, b: Figure) {
  spec limit = (a.width + b.width) * (a.width + b.width)
  claim a.shares_a_place(b) == a.core.reaches(b.core, limit)

  prove every place: Place {
    if a.has(place) and b.has(place) { a.core.reaches(b.core, limit) }
  } by {
    shared_place_is_near_both(a, b, place)
  }

  prove every p: Place {
    every q: Place {
      if a.core.has(p) and b.core.has(q) and p.is_within(q, limit) { a.shares_a_place(b) }
    }
  } by {
    near_cores_share_a_place(a, p, b, q)
  }
}
