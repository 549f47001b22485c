import ./samples { load }
import ./links

// The obstacles between the board's first two shapes.
fn obstacles(text: Str) -> List<ShapeId> {
  loaded = load(text)
  index = Index.of(loaded.shapes)
  group_of = groups.find(links.find(loaded, index))
  gap = nearest.measure(loaded, 0, 1)
  Route.across(gap, loaded, index, group_of).obstacles
}

const crossing_lines = "line top 4,-5 4,5 1\nline bottom 6,-5 6,5 1\nline top 3,2 7,2 1"

test "a bridge meets the copper on its own side" {
  expect obstacles("pad A top 0,0 1\npad B top 10,0 1\n{crossing_lines}") == [2]
  expect obstacles("hole 0,0 1\npad B bottom 10,0 1\n{crossing_lines}") == [3]
}

test "a bridge through the board, or between holes, meets the copper on both sides" {
  expect obstacles("pad A top 0,0 1\npad B bottom 10,0 1\n{crossing_lines}") == [2, 3]
  expect obstacles("hole 0,0 1\nhole 10,0 1\n{crossing_lines}") == [2, 3]
}

test "copper that only grazes the bridge is in its way" {
  expect obstacles("pad A top 0,0 1\npad B top 9,3 1\nrect top 3,0 4,1") == [2]
  expect obstacles("pad A top 0,0 1\npad B top 9,3 1\nrect top 3,0 4,0.999").is_empty()
}
