import ./sketches { at }

fn shape(kind: Kind, x: Int = 0) -> Shape {
  Shape { kind, figure: Figure.disc(at(x, 0), 10), source: Source { file: "board", line: 1 } }
}

test "shapes in the same place touch on one side, and not through the board" {
  top = shape(each(Kind.pad("A", :top), Kind.line(:top), Kind.rectangle(:top)))
  expect top.touches(shape(:line(:top)))
  expect not top.touches(shape(:line(:bottom)))
}

test "a plated hole touches what it reaches on either side" {
  kind = each(Kind.line(:top), Kind.line(:bottom), Kind.hole)
  expect shape(:hole).touches(shape(kind, 10)) and shape(kind, 10).touches(shape(:hole))
  expect not shape(:hole).touches(shape(kind, 11))
}
