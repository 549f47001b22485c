import ./models/cutting { Model }
import ./samples { faulty_board, load }
import ./shape_index { Index }

fn needs_of(traced: Board) -> List<NetId?> {
  find(traced, circuit.find_neighbors(traced, Index.of(traced.shapes)))
}

// Only those of the nodes after the two pads.
fn needs_between_pads(copper: Str) -> List<NetId?> {
  copy needs_of(load("pad A top 0,0 1\npad B top 10,0 1\nnet N A B\n{copper}"))[2..]
}

test "a net needs each part of its only way between two pads, but not a stub" {
  expect needs_between_pads("line top 0,0 5,5 10,0 10,-5 0.4") == [0, 0, none]
  expect needs_between_pads("wire A B") == [0]
}

test "a net needs neither of two ways, nor copper that doesn't reach its other pad" {
  expect needs_between_pads("line top 0,0 10,0 0.4\nwire A B") == [none, none]
  expect needs_between_pads("wire A B\nwire B A") == [none, none]
  expect needs_between_pads("line top 0,0 8,0 0.4") == [none]
}

test "an item that several nets need is the first one's" {
  pads = "pad A top 0,0 1\npad B top 3,0 1\npad C top 6,0 1\npad D top 9,0 1"
  nets = each("net M A D\nnet N B C", "net M B C\nnet N A D", "net M C D\nnet N A B")
  expect needs_of(load("line top 0,0 9,0 0.4\n{pads}\n{nets}")) == [0, none, none, none, none]
}

test "the needs are those that are found by removing each item in turn" (seed: u32) {
  sample = faulty_board(seed)
  expect needs_of(sample) == Model.of(sample).needs()
}
