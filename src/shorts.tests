import ./models/contact { are_joined, connections }
import ./samples { load, random_board }
import ./shape_index { Index }

fn shorts_of(traced: Board) -> List<Short> {
  find(traced, links.find(traced, Index.of(traced.shapes)))
}

// Shapes 0 to 3 are the pads, and 4 and 5 the rails.
const rails = """
  pad A1 top 0,0 1
  pad A2 top 20,0 1
  pad B1 top 0,4 1
  pad B2 top 20,4 1
  line top 0,0 20,0 1
  line top 0,4 20,4 1
  net A A1 A2
  net B B1 B2

  """

fn chains(text: Str) -> List<List<ShapeId>> { shorts_of(load(text)).map(short => short.chain) }

test "copper that only reaches one net, or an unlisted pad, is no short" {
  expect chains(rails + "line bottom 9,0 9,4 1\npad X top 5,1 1").is_empty()
}

test "a short is the chain from one net's pad to the other's" {
  expect shorts_of(load(rails + "line top 9,0 9,4 1"))
    == [Short { nets: (0, 1), chain: [0, 4, 6, 5, 2] }]
  expect chains(rails + "wire B2 A1") == [[0, 3]]
}

test "separate shorts between the same nets are each reported" {
  expect chains(rails + "line top 0,0 0,4 1\nline top 20,0 20,4 1") == [[0, 6, 2], [1, 7, 3]]
}

test "a pin that's bridged to a ground pin on each side has two shorts" {
  pins = """
    pad G1 top 0,0 1.6
    pad S top 2.54,0 1.6
    pad G2 top 5.08,0 1.6
    line top 0.7,0 1.9,0 0.3
    line top 3.2,0 4.4,0 0.3
    net GND G1 G2
    net SIGNAL S
    """

  expect chains(pins).sorted() == [[0, 3, 1], [2, 4, 1]]
}

test "a second short is shown, though the nearest way to it is along the first" {
  // Shape 5 is nearest to A by way of shape 2, but also reaches it by shapes 3 and 4.
  two_ways = """
    pad A top 0,0 1
    pad B top 10,0 1
    line top 0,0 10,0 0.2
    line top 0,0 0,4 3,4 3,-4 10,-4 10,0 0.2
    net M A
    net N B
    """

  expect chains(two_ways) == [[0, 2, 1], [0, 3, 4, 5, 6, 7, 1]]
}

test "one stray shape is reported once, though it reaches several pads" {
  expect chains(rails + "rect top 0,0 20,4").size == 1
}

test "a pad that overlaps two of a net's pads is one short, but each wire to them is another" {
  pads = "pad G1 top 0,0 2\npad G2 top 8,0 2\nnet GND G1 G2\nnet SIGNAL S\n"
  expect chains(pads + "pad S top 4,0 7") == [[0, 2]]
  expect chains(pads + "pad S top 4,0 1\nwire S G1\nwire G1 S\nwire S G2") == [[0, 2], [1, 2]]
  expect chains(pads + "pad S top 1,0 1\nwire S G1\nwire S G2") == [[0, 2], [1, 2]]
}

test "every chain is real, and runs between the nets that it names" (seed: u32) {
  sample = random_board(seed)
  for short in shorts_of(sample) {
    chain = short.chain
    expect short.nets.0 != short.nets.1
    expect sample.shapes[chain[0]].net == short.nets.0
    expect sample.shapes[chain[chain.size - 1]].net == short.nets.1
    expect chain[1..chain.size - 1].all(id => sample.shapes[id].net is none)
    expect Set.of(chain).size == chain.size
    for i in 1..chain.size { expect are_joined(sample, chain[i - 1], chain[i]) }
  }
}

test "two shorts between the same nets differ, and have at most their pads in common" (seed: u32) {
  found = shorts_of(random_board(seed))
  for i, short in found {
    between = short.chain[1..short.chain.size - 1]
    for other in found[..i].filter(other => other.nets == short.nets) {
      expect short.chain != other.chain and not between.any(id => other.chain.has(id))
    }
  }
}

test "a net that's connected to another is named in a short" (seed: u32) {
  sample = random_board(seed)
  found = shorts_of(sample)
  for a, row in connections(sample) {
    net = sample.shapes[a].net else continue
    for b, is_connected in row {
      if is_connected and sample.shapes[b].net is some(other) and other != net {
        expect found.any(short => short.nets.0 == net or short.nets.1 == net)
      }
    }
  }
}
