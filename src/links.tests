import ./models/contact
import ./samples { load, random_board }

fn links_of(board: Board) -> Links { find(board, Index.of(board.shapes)).map(ids => ids.sorted()) }

test "a hole and a wire link the sides, and nothing else does" {
  loaded = load("""
    pad A top 0,0 2
    pad B bottom 0,0 2
    pad C top 9,0 2
    pad D bottom 9,0 2
    hole 9,0 1
    wire B C
    """)

  expect links_of(loaded) == [[0], [1, 2], [1, 2, 4], [3, 4], [2, 3, 4]]
}

test "boxes don't hide a contact between odd widths" {
  expect links_of(load("pad A top 0,0 0.000003\npad B top 0.000003,0 0.000003")) == [[0, 1], [0, 1]]
}

test "an empty board has no links" { expect links_of(load("")).is_empty() }

test "the links are the pairs that the model joins" (seed: u32) {
  sample = random_board(seed)
  found = links_of(sample)
  for a in 0..sample.shapes.size {
    for b in 0..sample.shapes.size { expect found[a].has(b) == contact.are_joined(sample, a, b) }
  }
}
