// Why boxes are never further apart than the figures in them.
part of bounds

pub proof fn boxes_hide_no_contact(a: Figure, b: Figure) {
  claim if a.shares_a_place(b) { Bounds.of(a).overlaps(Bounds.of(b)) }

  if a.shares_a_place(b) {
    widths = a.width + b.width
    figure.sharing_is_reaching(a, b)
    figure.boxes_are_as_near(a.core, b.core, widths * widths)
    (across, up) = plane.clearances(a.core.box(), b.core.box())
    plane.side_is_bounded(2 * across, 2 * up, widths)
  }
}

proof fn margins_come_off(across: Int, up: Int, margin: Int, distance: Int) {
  require across >= 0, up >= 0, margin >= 0, distance >= 0
  require across * across + up * up <= (distance + margin) * (distance + margin)

  spec x = max(0, across - margin)
  spec y = max(0, up - margin)
  claim x * x + y * y <= distance * distance

  plane.side_is_bounded(across, up, distance + margin)
  if x + y <= distance {
    prove (x + y) * (x + y) <= distance * distance
  } else {
    prove x > 0 and y > 0
    mul_monotonic(distance, x + y, margin)
  }
}

pub proof fn boxes_hide_no_gap(a: Figure, b: Figure, distance: Int) {
  require a.is_within(b, distance)
  claim Bounds.of(a).is_within(Bounds.of(b), distance)

  doubled = 2 * distance + a.width + b.width
  margin = a.width.ceil_div(2) + b.width.ceil_div(2)
  figure.boxes_are_as_near(a.core, b.core, doubled * doubled)
  (across, up) = plane.clearances(a.core.box(), b.core.box())
  plane.squares_grow(doubled, 2 * (distance + margin))
  margins_come_off(across, up, margin, distance)
}

pub proof fn larger_is_nearer(
  a: Bounds,
  b: Bounds,
  distance: Int,
  outer_a: Bounds,
  outer_b: Bounds,
  reach: Int,
) {
  require a.is_within(b, distance), outer_a.contains(a), outer_b.contains(b), distance <= reach
  claim outer_a.is_within(outer_b, reach)
}
