import ./models/cutting { Model }
import ./samples { faulty_board, load, mendable_board }
import ./shape_index { Index }

fn cuts_of(traced: Board) -> List<NodeId> {
  choose(traced, circuit.find_neighbors(traced, Index.of(traced.shapes))).cuts
}

// The nodes are numbered as if `copper` came first.
fn cuts_between_pads(copper: Str) -> List<NodeId> {
  cuts_of(load("{copper}\npad A top 0,0 1\npad B top 10,0 1\nnet M A\nnet N B"))
}

test "the narrowest part of a short is cut, and then the last that was written" {
  expect cuts_between_pads("line top 0,0 5,0 0.2\nline top 5,0 10,0 0.4") == [0]
  expect cuts_between_pads("line top 0,0 5,0 10,0 0.4") == [1]
  expect cuts_between_pads("rect top 0,0 5,0.3\nline top 5,0 10,0 0.4") == [0]
  expect cuts_between_pads("rect top 0,0 5,0.5\nline top 5,0 10,0 0.4") == [1]
}

test "a hole outlasts a wider line, and a wire outlasts no shape" {
  expect cuts_between_pads("line top 0,0 9,0 0.9\nhole 9.5,0 0.2") == [0]
  expect cuts_between_pads("pad X top 5,0 1\nwire A X\nline top 5,0 10,0 0.01") == [4]
}

test "pads that join several nets name the first pair, even if those two don't touch" {
  pads = "pad A top 0,0 2\npad B top 2,0 2\npad C top 4,0 2\npad D top 9,0 2\npad E top 9,1 2"
  nets = "net N0 C\nnet N1 D\nnet N2 E\nnet N3 A\nnet N4 B"
  expect cuts_of(load("{pads}\n{nets}")) fails JoinedByPads { nets: (0, 3) }
}

test "there are no cuts to choose just when pads alone join two nets" (seed: u32) {
  sample = faulty_board(seed)
  model = Model.of(sample)
  if model.joined_nets(model.items()).min() is some(first) {
    expect cuts_of(sample) fails JoinedByPads(joined) and joined.nets == first
  } else {
    expect cuts_of(sample) == model.cuts().1
  }
}

test "the cuts are those that the rule gives" (seed: u32) {
  sample = mendable_board(seed)
  expect cuts_of(sample) == Model.of(sample).cuts().1
}

test "the first 200 boards include cut wires, holes and needed items, and second chances" {
  var seen = Set<Text>()
  for seed in 0..200 {
    sample = mendable_board(u32(seed))
    model = Model.of(sample)
    (left_out, cuts) = model.cuts()
    expect cuts_of(sample) == cuts
    needed_by = model.needs()
    if left_out != cuts { seen.add("second chance") }
    for cut in cuts {
      if cut >= sample.shapes.size { seen.add("wire") }
      if sample.shapes.get(cut)?.kind == :hole { seen.add("hole") }
      if needed_by[cut] is not none { seen.add("needed") }
    }
  }

  expect seen.size == 4
}

test "the cuts leave no short, none is spare and none is a pad" (seed: u32) {
  sample = mendable_board(seed)
  model = Model.of(sample)
  cuts = cuts_of(sample)
  expect model.joined_nets(cuts).is_empty()
  expect cuts.is_empty() == model.joined_nets([]).is_empty()
  for cut in cuts {
    expect not model.joined_nets(cuts.filter(other => other != cut)).is_empty()
    expect not sample.pads().has(cut)
  }
}
