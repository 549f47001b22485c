import ./models/contact { meet }
import ./samples { load, random_board }

fn expect_total(traced: Board, total: Int) {
  expect not are_too_many(traced, total)
  if total > 0 { expect are_too_many(traced, total - 1) }
}

test "a pad counts each other net once, however many of its pads it touches" {
  expect_total(load("pad A top 0,0 2\npad B top 1,0 2\npad C top 2,0 2\nnet M A\nnet N B C"), 3)
}

test "nets that are joined in any way but by their own pads touching don't count" {
  joined = load("""
    pad A top 0,0 1
    pad B bottom 0,0 1
    hole 0,0 1
    pad X top 1,0 1
    pad C top 2,0 1
    line top 0,0 2,0 1
    wire A C
    net M A
    net N B C
    """)

  expect_total(joined, 0)
}

test "the total is the one that a search of all pairs finds" (seed: u32) {
  sample = random_board(seed)
  listed = sample.shapes.filter(shape => shape.net is not none)
  var total = 0
  for pad in listed {
    for net in 0..sample.net_names.size {
      if pad.net != net and listed.any(other => other.net == net and meet(pad, other)) {
        total += 1
      }
    }
  }

  expect_total(sample, total)
}
