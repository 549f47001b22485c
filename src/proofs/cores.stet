// Why any two cores whose diagonals don't cross are nearest at a corner of one of them.
part of figure

spec fn Core.reaches_point(self, point: Point, limit: Int) -> Bool {
  match self {
    :segment(segment) => segment.reaches(point, limit)
    :rectangle(rectangle) => rectangle.reaches(point, limit)
  }
}

spec fn Core.reaches_a_corner(self, other: Core, limit: Int) -> Bool {
  opaque
  match other {
    :segment(segment) => @reaches_point(segment.from, limit) or @reaches_point(segment.to, limit)
    :rectangle(rectangle) => {
      [a, b, c, d] = rectangle.corners()
      @reaches_point(a, limit)
        or @reaches_point(b, limit)
        or @reaches_point(c, limit)
        or @reaches_point(d, limit)
    }
  }
}

spec fn Core.diagonal(self, is_rising: Bool) -> Segment {
  match self {
    :segment(segment) => segment
    :rectangle(rectangle) => if is_rising {
      rectangle.diagonals()[0]
    } else {
      rectangle.diagonals()[1]
    }
  }
}

spec fn Core.diagonals_cross(self, other: Core) -> Bool {
  opaque
  @diagonal(true).crosses(other.diagonal(true))
    or @diagonal(true).crosses(other.diagonal(false))
    or @diagonal(false).crosses(other.diagonal(true))
    or @diagonal(false).crosses(other.diagonal(false))
}

proof fn has_its_diagonals(core: Core, is_rising: Bool, t: Fraction) {
  require t.is_proper()
  claim core.has(core.diagonal(is_rising).place_at(t))

  if core is :rectangle(rectangle) {
    plane.segment_stays_inside(rectangle, core.diagonal(is_rising), t)
  }
}

proof fn crossing_is_enough(a: Core, is_a_rising: Bool, b: Core, is_b_rising: Bool, limit: Int) {
  spec ours = a.diagonal(is_a_rising)
  spec theirs = b.diagonal(is_b_rising)

  require limit >= 0

  claim if ours.crosses(theirs) { a.reaches(b, limit) }

  plane.nearest_at_an_end(ours, theirs, limit)
  prove every s: Fraction {
    every t: Fraction {
      if s.is_proper() and t.is_proper() and ours.is_within_other(s, theirs, t, limit) {
        a.reaches(b, limit)
      }
    }
  } by {
    // Where the diagonals meet is in both cores.
    has_its_diagonals(a, is_a_rising, s)
    has_its_diagonals(b, is_b_rising, t)
    plane.segment_places(ours, s, theirs, t, limit)
  }
}

proof fn point_is_enough(a: Core, point: Point, b: Core, limit: Int) {
  require a.has(point.place())
  claim if b.reaches_point(point, limit) { a.reaches(b, limit) }

  if b is :segment(segment) {
    prove every t: Fraction {
      if t.is_proper() and segment.is_within(t, point, limit) { a.reaches(b, limit) }
    } by {
      plane.point_is_a_place(segment, t, point, limit)
    }
  }
}

proof fn corner_is_enough(a: Core, b: Core, limit: Int) {
  claim if b.reaches_a_corner(a, limit) { a.reaches(b, limit) }

  match a {
    :segment(segment) => {
      prove segment.from.place() == segment.place_at(Fraction { part: 0, whole: 1 })
      prove segment.to.place() == segment.place_at(Fraction { part: 1, whole: 1 })

      // A segment's corners are its two ends.
      point_is_enough(a, segment.from, b, limit)
      point_is_enough(a, segment.to, b, limit)  // The other end is just like the first.
    }
    :rectangle(rectangle) => {
      point_is_enough(a, rectangle.corners()[0], b, limit)
      point_is_enough(a, rectangle.corners()[1], b, limit)
      point_is_enough(a, rectangle.corners()[2], b, limit)
      point_is_enough(a, rectangle.corners()[3], b, limit)
    }
  }
}

// What Core.separation looks for.
spec fn is_found_near(a: Core, b: Core, limit: Int) -> Bool {
  a.diagonals_cross(b) or a.reaches_a_corner(b, limit) or b.reaches_a_corner(a, limit)
}

proof fn reaches_what_its_diagonal_does(core: Core, is_rising: Bool, point: Point, limit: Int) {
  spec diagonal = core.diagonal(is_rising)
  claim if diagonal.reaches(point, limit) { core.reaches_point(point, limit) }

  prove every t: Fraction {
    if t.is_proper() and diagonal.is_within(t, point, limit) { core.reaches_point(point, limit) }
  } by {
    has_its_diagonals(core, is_rising, t)
  }
}

proof fn diagonal_is_found_near(segment: Segment, b: Core, is_rising: Bool, limit: Int) {
  require limit >= 0
  claim if segment.reaches_other(b.diagonal(is_rising), limit) {
    is_found_near(:segment(segment), b, limit)
  }

  plane.nearest_at_an_end(segment, b.diagonal(is_rising), limit)
  reaches_what_its_diagonal_does(b, is_rising, segment.from, limit)
  reaches_what_its_diagonal_does(b, is_rising, segment.to, limit)
}

proof fn segment_is_found_near(segment: Segment, s: Fraction, b: Core, q: Place, limit: Int) {
  require limit >= 0, s.is_proper(), b.has(q), segment.place_at(s).is_within(q, limit)
  claim is_found_near(:segment(segment), b, limit)

  match b {
    :segment(other) => {
      prove every t: Fraction {
        if t.is_proper() and q == other.place_at(t) { segment.reaches_other(other, limit) }
      }

      diagonal_is_found_near(segment, b, true, limit)
    }
    :rectangle(rectangle) => {
      plane.nearest_at_an_end_or_diagonal(segment, s, rectangle, q, limit)
      diagonal_is_found_near(segment, b, true, limit)
      diagonal_is_found_near(segment, b, false, limit)
    }
  }
}

proof fn places_are_found_near(a: Core, p: Place, b: Core, q: Place, limit: Int) {
  require limit >= 0, a.has(p), b.has(q), p.is_within(q, limit)
  claim is_found_near(a, b, limit)

  if a is :segment(segment) {
    prove every s: Fraction {
      if s.is_proper() and p == segment.place_at(s) { is_found_near(a, b, limit) }
    } by {
      segment_is_found_near(segment, s, b, q, limit)
    }
  } else if b is :segment(segment) {
    prove every s: Fraction {
      if s.is_proper() and q == segment.place_at(s) { is_found_near(b, a, limit) }
    } by {
      segment_is_found_near(segment, s, a, p, limit)
    }
  } else if a is :rectangle(ours) and b is :rectangle(theirs) {
    plane.nearest_at_a_corner(ours, theirs, limit)
  }
}

proof fn nearest_at_a_corner_or_crossing(a: Core, b: Core, limit: Int) {
  require limit >= 0
  claim a.reaches(b, limit) == is_found_near(a, b, limit)

  prove every p: Place {
    every q: Place {
      if a.has(p) and b.has(q) and p.is_within(q, limit) { is_found_near(a, b, limit) }
    }
  } by {
    places_are_found_near(a, p, b, q, limit)
  }

  // The other way around, whatever is found near is a place in each core.
  corner_is_enough(a, b, limit)
  corner_is_enough(b, a, limit)
  crossing_is_enough(a, true, b, true, limit)
  crossing_is_enough(a, true, b, false, limit)
  crossing_is_enough(a, false, b, true, limit)
  crossing_is_enough(a, false, b, false, limit)
}

proof fn stays_in_its_box(core: Core, place: Place) {
  require core.has(place)
  claim core.box().has(place)

  if core is :segment(segment) {
    prove every t: Fraction {
      if t.is_proper() { core.box().has(segment.place_at(t)) }
    } by {
      plane.segment_stays_inside(core.box(), segment, t)
    }
  }
}

pub proof fn boxes_are_as_near(a: Core, b: Core, limit: Int) {
  require a.reaches(b, limit)
  claim plane.box_separation(a.box(), b.box()) <= limit

  prove every p: Place {
    every q: Place {
      if a.has(p) and b.has(q) and p.is_within(q, limit) {
        plane.box_separation(a.box(), b.box()) <= limit
      }
    }
  } by {
    // Each place is in its own core's box.
    stays_in_its_box(b, q)
    stays_in_its_box(a, p)
    plane.boxes_are_no_further(a.box(), p, b.box(), q, limit)
  }
}
