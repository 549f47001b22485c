// Spreads along links, nearest shapes first, and remembers the way back from each.
import ./board { ShapeId }
import ./links { Links, are_connected, is_chain, is_symmetric, leads }

// How a shape was reached: in `steps` links from `origin`, of which the first led to `first` and
// the last came from `previous`.
pub data Mark { origin: ShapeId, first: ShapeId, previous: ShapeId, steps: Size }

// The shape that comes after the origin, on the way through this mark's shape to `next`.
pub fn Mark.first_toward(self, next: ShapeId) -> ShapeId {
  if @steps == 0 { next } else { @first }
}

pub type Flood { pub readonly marks: List<Mark?> }

// Whether the shape is its own origin, or is linked to one that's a step nearer to the same origin.
spec fn has_way_back(marks: [Mark?], links: Links, shape: ShapeId, mark: Mark) -> Bool {
  if mark.steps == 0 { return mark.origin == shape }
  shape < links.size
    and links[shape].has(mark.previous)
    and mark.previous < marks.size
    and marks[mark.previous] is some(before)
    and before.origin == mark.origin
    and before.steps == mark.steps - 1
}

// Every mark was made by following links.
pub spec fn Flood.follows(self, links: Links) -> Bool {
  @marks.size == links.size and every shape in 0..links.size {
    if @marks[shape] is some(mark) { has_way_back(@marks, links, shape, mark) }
  }
}

pub spec fn Flood.has(self, shape: ShapeId) -> Bool {
  shape < @marks.size and @marks[shape] is not none
}

// No link leads out of the flood.
pub spec fn Flood.is_complete(self, links: Links) -> Bool {
  every shape in 0..links.size {
    if @has(shape) {
      every neighbor in links[shape] { @has(neighbor) }
    }
  }
}

pub fn Flood.new(links: Links) -> Flood { Flood { marks: List.filled(links.size, none) } }

// Marks all that can be reached from `origins`. What's marked already stays as it is.
pub fn Flood.spread(edit self, links: Links, origins: [ShapeId]) {
  proved require is_symmetric(links), @follows(links), @is_complete(links)
  claim @follows(links) and @is_complete(links)
  claim every origin in origins { @has(origin) }
  claim every shape in 0..links.size {
    if (old self).has(shape) {
      @marks[shape] == (old @marks)[shape]
    } else if @marks[shape] is some(mark) {
      origins.has(mark.origin) and (mark.origin == shape or not origins.has(shape))
    }
  }

  var queue = List<ShapeId>(), next = 0
  for origin in origins {
    invariant every shape in 0..links.size {
      if (old self).has(shape) {
        @marks[shape] == (old @marks)[shape]
      } else if @marks[shape] is some(mark) {
        origins.has(mark.origin) and mark.origin == shape and queue.has(shape)
      }
    }

    if @marks[origin] is none {
      @marks[origin] = Mark { origin, first: origin, previous: origin, steps: 0 }
      queue.push(origin)
    }
  }

  while next < queue.size {
    invariant @follows(links) and 0 <= next <= queue.size
    invariant every origin in origins { @has(origin) }
    invariant every shape in queue { @has(shape) and not (old self).has(shape) }
    invariant every i in 0..next {
      every neighbor in links[queue[i]] { @has(neighbor) }
    }

    invariant every shape in 0..links.size {
      if (old self).has(shape) {
        @marks[shape] == (old @marks)[shape]
      } else if @marks[shape] is some(mark) {
        origins.has(mark.origin)
          and (mark.origin == shape or not origins.has(shape))
          and queue.has(shape)
      }
    }

    @mark_neighbors(links, queue[next], edit queue)
    next += 1
  }
}

// Marks the shape's unmarked neighbors, and adds them to the queue.
fn Flood.mark_neighbors(edit self, links: Links, from: ShapeId, edit queue: List<ShapeId>) {
  proved require is_symmetric(links), @follows(links), @has(from)
  claim @follows(links)
  claim every neighbor in links[from] { @has(neighbor) }
  claim (old queue).is_prefix_of(queue)
  claim every shape in queue {
    (old queue).has(shape) or (@has(shape) and not (old self).has(shape))
  }

  claim every shape in 0..links.size {
    if (old self).has(shape) {
      @marks[shape] == (old @marks)[shape]
    } else if @marks[shape] is some(mark) {
      mark.origin == (old @marks)[from]?.origin and queue.has(shape)
    }
  }

  start = @mark(from)
  for neighbor in links[from] {
    invariant every shape in 0..links.size {
      if (old self).has(shape) {
        @marks[shape] == (old @marks)[shape]
      } else if @marks[shape] is some(mark) {
        mark.origin == start.origin and queue.has(shape)
      }
    }

    if @marks[neighbor] is none {
      @marks[neighbor] = Mark {
        origin: start.origin,
        first: start.first_toward(neighbor),
        previous: from,
        steps: start.steps + 1,
      }

      queue.push(neighbor)
    }
  }
}

pub fn Flood.mark(self, shape: ShapeId) -> Mark {
  @marks[shape] else panic("the flood has reached this shape")
}

// A shortest chain of linked shapes from `shape` back to its origin, including both.
pub fn Flood.trail(self, shape: ShapeId) -> List<ShapeId> {
  require @marks[shape] is not none
  claim every links: Links {
    if @follows(links) { is_chain(links, result, shape, @mark(shape).origin) }
  }

  var trail: List<ShapeId> = [shape], at = shape
  while @mark(at).steps > 0 {
    invariant every links: Links {
      if @follows(links) {
        is_chain(links, trail, shape, at)
          and @has(at)
          and @marks[at]?.origin == @marks[shape]?.origin
      }
    }

    at = @mark(at).previous
    trail.push(at)
  }

  trail
}

pub proof fn leads_to_origin(flooded: Flood, links: Links, shape: ShapeId) {
  require flooded.follows(links), shape < links.size
  decreases flooded.marks[shape]?.steps else 0
  claim if flooded.marks[shape] is some(mark) {
    leads(links, shape, mark.origin, mark.steps) and are_connected(links, shape, mark.origin)
  }

  if flooded.marks[shape] is some(mark) and mark.steps > 0 {
    leads_to_origin(flooded, links, mark.previous)
  }
}
