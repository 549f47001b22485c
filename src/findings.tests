import ./models/contact { connections }
import ./samples { random_board }

test "a board passes against a list that's made from its own copper" (seed: u32) {
  var sample = random_board(seed)
  connected = connections(sample)
  sample.net_names = List.filled_by(sample.shapes.size, net => "N{net}")
  for pad in sample.pads() {
    sample.shapes[pad].net = connected[pad].find(true) else panic("a pad is connected to itself")
  }

  expect not Findings.of(sample).has_faults()
}

test "a group is marked as shorted just when it has pads of two nets" (seed: u32) {
  sample = random_board(seed)
  found = Findings.of(sample)
  connected = connections(sample)
  listed = sample.listed_pads()
  for pad in listed {
    expect found.shorted_groups.has(found.group_of[pad]) == listed.any(
      other => connected[pad][other] and sample.shapes[other].net != sample.shapes[pad].net
    )
  }
}

test "each pad is listed once, and the findings are in the order that things were written" (
  seed: u32,
) {
  sample = random_board(seed)
  found = Findings.of(sample)
  expect found.pad_groups.flat_map(pads => pads).sorted() == sample.pads()
  expect found.pad_groups.is_sorted() and found.pad_groups.all(pads => pads.is_sorted())
  expect found.shorts.map(short => short.nets).is_sorted()
  expect found.breaks.map(fault => fault.net).is_sorted()
}
