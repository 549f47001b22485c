// Spreads along links, nearest shapes first, and remembers the way back from each.
import ./board { ShapeId }
import ./links { Links }

// How a shape was reached: in `steps` links from `origin`, of which the last came from `previous`.
pub data Mark { origin: ShapeId, previous: ShapeId, steps: Size }

pub type Flood { pub readonly marks: List<Mark?> }

pub fn Flood.new(links: Links) -> Flood { Flood { marks: List.filled(links.size, none) } }

// Marks all that can be reached from `origins`. What's marked already stays as it is.
pub fn Flood.spread(edit self, links: Links, origins: [ShapeId]) {
  var queue = List<ShapeId>(), next = 0
  for origin in origins {
    if @marks[origin] is none {
      @marks[origin] = Mark { origin, previous: origin, steps: 0 }
      queue.push(origin)
    }
  }

  while next < queue.size {
    shape = queue[next]
    mark = @mark(shape)
    for neighbor in links[shape] {
      if @marks[neighbor] is none {
        @marks[neighbor] = Mark { origin: mark.origin, previous: shape, steps: mark.steps + 1 }
        queue.push(neighbor)
      }
    }

    next += 1
  }
}

pub fn Flood.mark(self, shape: ShapeId) -> Mark {
  @marks[shape] else panic("the flood has reached this shape")
}

// A shortest chain of linked shapes from `shape` back to its origin, including both.
pub fn Flood.trail(self, shape: ShapeId) -> List<ShapeId> {
  var trail: List<ShapeId> = [shape], at = shape
  while @mark(at).steps > 0 {
    at = @mark(at).previous
    trail.push(at)
  }

  trail
}
