// Finds shapes by where they are. They're known by their positions in a list that the caller keeps.
import ./board { Shape, ShapeId }
import ./bounds { Bounds }
import ./box_tree { BoxTree, Entry }

pub type Index { tree: BoxTree? }
  claim if @tree is some(tree) { tree.is_nested() }

pub spec fn Index.has(self, shapes: [Shape], id: ShapeId) -> Bool {
  tree = @tree else return false
  id < shapes.size and tree.holds(Entry { id, bounds: Bounds.of(shapes[id].figure) })
}

pub spec fn Index.covers(self, shapes: [Shape]) -> Bool {
  every id in 0..shapes.size { @has(shapes, id) }
}

pub fn Index.of(shapes: [Shape]) -> Index {
  claim result.covers(shapes)

  Index.of_some(shapes, List.filled_by(shapes.size, id => ShapeId(id)))
}

pub fn Index.of_some(shapes: [Shape], ids: [ShapeId]) -> Index {
  claim every id in ids { result.has(shapes, id) }

  Index { tree: BoxTree.of(box_tree.entries_of(shapes, ids)) }
}

// The shapes that touch `probe`, which needn't be one of them.
pub fn Index.touching(self, shapes: [Shape], probe: Shape) -> List<ShapeId> {
  proved require @covers(shapes)
  claim every id in result { id < shapes.size and probe.is_in_contact(shapes[id]) }

  claim every id, shape in shapes {
    if probe.is_in_contact(shape) { result.has(id) }
  }

  @near(shapes, probe).filter(id => probe.touches(shapes[id]))
}

// Those of its shapes that touch `probe`, and others whose boxes do.
pub fn Index.near(self, shapes: [Shape], probe: Shape) -> List<ShapeId> {
  claim every id, shape in shapes {
    if @has(shapes, id) and probe.is_in_contact(shape) { result.has(id) }
  }

  var nearby = List<ShapeId>()
  if @tree is some(tree) { tree.find_overlapping(Bounds.of(probe.figure), edit nearby) }

  prove every id in 0..shapes.size {
    if @has(shapes, id) and probe.figure.shares_a_place(shapes[id].figure) { nearby.has(id) }
  } by {
    bounds.boxes_hide_no_contact(probe.figure, shapes[id].figure)
  }

  nearby
}
