// Why following links is the same as following copper.
part of links

pub proof fn chain_conducts(board: Board, shapes: [ShapeId], from: ShapeId, to: ShapeId) {
  require is_copper_chain(board, shapes, from, to)
  claim conducts(board, from, to)
}

proof fn chain_grows(board: Board, from: ShapeId, to: ShapeId, extra: ShapeId) {
  require conducts(board, from, to)
  claim if are_joined(board, extra, from) { conducts(board, extra, to) }
  claim if are_joined(board, to, extra) { conducts(board, from, extra) }

  prove every chain: Chain {
    if is_copper_chain(board, chain.shapes, from, to) and are_joined(board, extra, from) {
      conducts(board, extra, to)
    }
  } by {
    chain_conducts(board, [extra] + chain.shapes, extra, to)
  }

  prove every chain: Chain {
    if is_copper_chain(board, chain.shapes, from, to) and are_joined(board, to, extra) {
      conducts(board, from, extra)
    }
  } by {
    chain_conducts(board, chain.shapes + [extra], from, extra)
  }
}

proof fn walks_meet(
  board: Board,
  links: Links,
  a: ShapeId,
  b: ShapeId,
  common: ShapeId,
  a_steps: Int,
  b_steps: Int,
) {
  require describes(links, board), is_symmetric(links), a_steps >= 0, b_steps >= 0
  require leads(links, a, common, a_steps), leads(links, b, common, b_steps)
  decreases a_steps + b_steps
  claim conducts(board, a, b)

  if a_steps > 0 {
    prove every next in links[a] {
      if leads(links, next, common, a_steps - 1) { conducts(board, a, b) }
    } by {
      walks_meet(board, links, next, b, common, a_steps - 1, b_steps)
      chain_grows(board, next, b, a)
    }
  } else if b_steps > 0 {
    prove every next in links[b] {
      if leads(links, next, common, b_steps - 1) { conducts(board, a, b) }
    } by {
      walks_meet(board, links, a, next, common, a_steps, b_steps - 1)
      chain_grows(board, a, next, b)
    }
  } else {
    chain_conducts(board, [a], a, b)
  }
}

pub proof fn conducts_by_way_of(
  board: Board,
  links: Links,
  a: ShapeId,
  b: ShapeId,
  common: ShapeId,
) {
  require describes(links, board), is_symmetric(links)
  require are_connected(links, a, common), are_connected(links, b, common)
  claim conducts(board, a, b)

  prove every a_steps: Size {
    every b_steps: Size {
      if leads(links, a, common, a_steps) and leads(links, b, common, b_steps) {
        conducts(board, a, b)
      }
    }
  } by {
    walks_meet(board, links, a, b, common, a_steps, b_steps)
  }
}

// Any two shapes that are joined have the same label.
pub spec fn respects_joins(board: Board, labels: [Size]) -> Bool {
  labels.size == board.shapes.size and every a in 0..labels.size {
    every b in 0..labels.size {
      if are_joined(board, a, b) { labels[a] == labels[b] }
    }
  }
}

proof fn chain_keeps_label(
  board: Board,
  labels: [Size],
  shapes: [ShapeId],
  from: ShapeId,
  to: ShapeId,
) {
  require respects_joins(board, labels), is_copper_chain(board, shapes, from, to)
  decreases shapes.size
  claim labels.get(from) == labels.get(to)

  if shapes.size > 1 {
    chain_keeps_label(board, labels, shapes[..shapes.size - 1], from, shapes[shapes.size - 2])
  }
}

pub proof fn copper_keeps_label(board: Board, labels: [Size], from: ShapeId, to: ShapeId) {
  require respects_joins(board, labels)
  claim if conducts(board, from, to) { labels.get(from) == labels.get(to) }

  prove every chain: Chain {
    if is_copper_chain(board, chain.shapes, from, to) { labels.get(from) == labels.get(to) }
  } by {
    chain_keeps_label(board, labels, chain.shapes, from, to)
  }
}
