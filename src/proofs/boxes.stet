// Why things that are near each other have boxes that are near each other.
part of plane

proof fn root_is_bounded(x: Int, y: Int, bound: Int) {
  require bound >= 0, 4 * (x * x + y * y) <= bound * bound
  claim 2 * x.abs() <= bound and 2 * y.abs() <= bound
}

proof fn stays_between(from: Int, to: Int, t: Fraction, factor: Int) {
  require t.is_proper(), factor > 0
  claim min(from, to) * (t.whole * factor)
    <= offset(from, to, t, 0) * factor
    <= max(from, to) * (t.whole * factor)
}

proof fn ranges_are_near(a: Int, b: Int, s: Fraction, c: Int, d: Int, t: Fraction, widths: Int) {
  require s.is_proper(), t.is_proper()
  require 2 * (offset(a, b, s, 0) * t.whole - offset(c, d, t, 0) * s.whole).abs()
    <= widths * (s.whole * t.whole)
  claim 2 * (min(a, b) - max(c, d)) <= widths and 2 * (min(c, d) - max(a, b)) <= widths

  stays_between(a, b, s, t.whole)
  stays_between(c, d, t, s.whole)
}

pub proof fn segment_boxes_are_near(a: Segment, b: Segment, widths: Int) {
  require widths >= 0, a.reaches_other(b, widths * widths)
  claim Rectangle.between(a.from, a.to).is_near(Rectangle.between(b.from, b.to), widths)

  prove every s: Fraction {
    every t: Fraction {
      if s.is_proper() and t.is_proper() and a.is_within_other(s, b, t, widths * widths) {
        Rectangle.between(a.from, a.to).is_near(Rectangle.between(b.from, b.to), widths)
      }
    }
  } by {
    x = offset(a.from.x, a.to.x, s, 0) * t.whole - offset(b.from.x, b.to.x, t, 0) * s.whole
    y = offset(a.from.y, a.to.y, s, 0) * t.whole - offset(b.from.y, b.to.y, t, 0) * s.whole
    root_is_bounded(x, y, widths * (s.whole * t.whole))
    ranges_are_near(a.from.x, a.to.x, s, b.from.x, b.to.x, t, widths)
    ranges_are_near(a.from.y, a.to.y, s, b.from.y, b.to.y, t, widths)
  }
}

pub proof fn crossing_boxes_overlap(a: Segment, b: Segment) {
  claim if a.crosses(b) {
    Rectangle.between(a.from, a.to).is_near(Rectangle.between(b.from, b.to), 0)
  }
}

pub proof fn point_is_near_segment_box(segment: Segment, point: Point, widths: Int) {
  require widths >= 0
  claim if segment.reaches(point, widths * widths) {
    Rectangle.between(segment.from, segment.to).is_near(Rectangle.between(point, point), widths)
  }

  spot = Segment { from: point, to: point }
  nearest_at_an_end(segment, spot, widths * widths)
  if segment.reaches(point, widths * widths) { segment_boxes_are_near(segment, spot, widths) }
}

pub proof fn point_is_near_rectangle(rectangle: Rectangle, point: Point, widths: Int) {
  require widths >= 0
  claim if rectangle.separation(point) <= widths * widths {
    rectangle.is_near(Rectangle.between(point, point), widths)
  }
}
