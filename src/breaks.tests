import ./board { Source, Wire }
import ./links
import ./models/contact { all_gaps, connections }
import ./samples { load, random_board }
import ./shape_index { Index }

fn breaks_of(traced: Board) -> List<Break> {
  index = Index.of(traced.shapes)
  find(traced, index, groups.find(links.find(traced, index)))
}

test "a crack is bridged between the ends of the lines, and not between the pads" {
  [found] = breaks_of(load("""
    pad A top 0,0 2
    pad B top 20,0 2
    line top 0,0 9,0 1
    line top 11,0 20,0 1
    net N A B
    """))
    else panic("expected one break")

  expect found.pieces.map(piece => piece.pads) == [[0], [1]]
  expect found.bridges.map(
    bridge => (bridge.route.gap.from, bridge.route.gap.to, bridge.route.gap.length)
  ) == [(2, 3, 1_000_000)]
}

test "a wire mends a net, and a net of one pad is whole" {
  text = "pad A top 0,0 1\npad B bottom 9,0 1\npad C top 5,5 1\nnet N A B\nnet M C\n"
  expect breaks_of(load(text)).size == 1
  expect breaks_of(load(text + "wire A B")).is_empty()
}

// For each piece of the net, all the shapes that the model connects to it.
fn model_pieces(sample: Board, connected: [List<Bool>], net: NetId) -> List<List<Size>> {
  ids = List.filled_by(sample.shapes.size, id => Size(id))
  var pieces = List<List<Size>>()
  for pad in ids.filter(id => sample.shapes[id].net == net) {
    pieces.push_unique(ids.filter(id => connected[pad][id]))
  }

  pieces
}

// Prim's algorithm. Every shortest spanning tree has the same lengths.
fn model_gaps(sample: Board, take pieces: List<List<Size>>) -> List<(Int, Bool)> {
  var joined = pieces.remove(0), gaps = List<(Int, Bool)>()
  while not pieces.is_empty() {
    best = pieces.map(piece => all_gaps(sample, joined, piece).sorted()[0])
    next = best.find_min_by(gap => gap) else panic("there are pieces left")
    gaps.push(best[next])
    joined.append(pieces.remove(next))
  }

  gaps.sorted()
}

test "every broken net is reported, with the shortest bridges" (seed: u32) {
  sample = random_board(seed)
  found = breaks_of(sample)
  connected = connections(sample)
  for net in 0..sample.net_names.size {
    pieces = model_pieces(sample, connected, net)
    expect found.count(fault => fault.net == net) == Int(pieces.size > 1)

    fault = found.first_where(fault => fault.net == net) else continue
    gaps = fault.bridges.map(bridge => (bridge.route.gap.length, bridge.route.gap.is_through_board))
    expect gaps.sorted() == model_gaps(sample, pieces)
    for bridge in fault.bridges {
      expect pieces[bridge.from].has(bridge.route.gap.from)
        and pieces[bridge.to].has(bridge.route.gap.to)
    }
  }
}

type RankedGap = (Int, Bool, Size, Size)

// Kruskal's algorithm, with the ties settled as NOTES.md says, so that there's just one answer.
fn model_bridges(sample: Board, pieces: [List<Size>]) -> List<RankedGap> {
  var choices = List<(RankedGap, Size, Size)>()
  for to in 0..pieces.size {
    for from in 0..to {
      gaps = pieces[from].flat_map(a => pieces[to].map(b => {
        (length, is_through_board) = all_gaps(sample, [a], [b])[0]
        (length, is_through_board, a, b)
      }))

      choices.push((gaps.sorted()[0], from, to))
    }
  }

  var labels = List.filled_by(pieces.size, piece => piece), chosen = List<RankedGap>()
  for (gap, from, to) in choices.sorted() {
    if labels[from] == labels[to] { continue }
    chosen.push(gap)
    labels = labels.map(label => if label == labels[to] { labels[from] } else { label })
  }

  chosen
}

test "of bridges that tie, one on a side wins, and then the first shapes" (seed: u32) {
  sample = random_board(seed)
  connected = connections(sample)
  for fault in breaks_of(sample) {
    gaps = fault.bridges.map(bridge => bridge.route.gap)
    expect gaps.map(gap => (gap.length, gap.is_through_board, gap.from, gap.to)).sorted()
      == model_bridges(sample, model_pieces(sample, connected, fault.net))
  }
}

test "pads in pairs of pairs, which take a round for each level, are bridged to their neighbors" {
  var places: List<Int> = [0]
  for level in 1..=6 { places += places.map(x => x + 3.pow(level)) }

  text = places.map(x => "pad P{x} top {x},0 1\nnet N P{x}\n").join("")
  expect breaks_of(load(text))[0].bridges.map(bridge => (Int(bridge.from), Int(bridge.to)))
    == List.filled_by(63, i => (Int(i), i + 1))
}

test "just a bridge through the board has an alternative, which is the nearest on a side" (
  seed: u32,
) {
  sample = random_board(seed)
  connected = connections(sample)
  for fault in breaks_of(sample) {
    pieces = model_pieces(sample, connected, fault.net)
    for bridge in fault.bridges {
      on_a_side = all_gaps(sample, pieces[bridge.from], pieces[bridge.to]).filter(gap => not gap.1)
      expect bridge.alternative.map(route => (route.gap.length, route.gap.is_through_board))
        == if bridge.route.gap.is_through_board { on_a_side.min() } else { none }
    }
  }
}

test "making the bridges leaves no breaks" (seed: u32) {
  var sample = random_board(seed)
  source = Source { file: "repairs", line: 1 }
  for bridge in breaks_of(sample).flat_map(fault => fault.bridges) {
    sample.wires.push(Wire { from: bridge.route.gap.from, to: bridge.route.gap.to, source })
  }

  expect breaks_of(sample).is_empty()
}
