import ./board { Board }
import ./models/contact { connections }
import ./samples { load, random_board }
import ./shape_index { Index }

fn groups_of(traced: Board) -> List<GroupId> { find(links.find(traced, Index.of(traced.shapes))) }

test "a group follows copper through a hole, and passes under another" {
  loaded = load("""
    pad A top 0,0 2
    pad B bottom 20,0 2
    pad C top 15,-5 2
    pad D top 15,5 2
    pad E top 30,30 2
    line top 0,0 10,0 1
    hole 10,0 1
    line bottom 10,0 20,0 1
    line top 15,-5 15,5 1
    """)

  group_of = groups_of(loaded)
  expect group_of == [0, 0, 2, 2, 4, 0, 0, 0, 2]
  expect split(group_of, [0, 1, 2, 3, 4]).values() == [[0, 1], [2, 3], [4]]
}

test "shapes share a group just when the model connects them" (seed: u32) {
  sample = random_board(seed)
  group_of = groups_of(sample)
  for a, row in connections(sample) {
    for b, is_connected in row { expect (group_of[a] == group_of[b]) == is_connected }
  }
}
