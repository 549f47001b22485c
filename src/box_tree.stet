// A tree of boxes within boxes, for finding what's near a place without trying everything.
import ./bounds { Bounds }

pub data Item { id: Size, bounds: Bounds }

pub type BoxTree = leaf(Item) | fork(Bounds, BoxTree, BoxTree)

// Returns none if there are no items.
pub fn BoxTree.of(take items: List<Item>) -> BoxTree? {
  if items.is_empty() { none } else { build(items) }
}

// Each level halves the items, so the tree is shallow whatever their layout.
fn build(take items: List<Item>) -> BoxTree {
  require items.size > 0

  if items.size == 1 { return :leaf(items[0]) }
  if spread(items, doubled_center_x) >= spread(items, doubled_center_y) {
    items.sort_by_int(doubled_center_x)
  } else {
    items.sort_by_int(doubled_center_y)
  }

  second = build(items.split_off(items.size / 2))
  first = build(items)
  :fork(first.bounds().union(second.bounds()), first, second)
}

fn doubled_center_x(item: Item) -> Int { item.bounds.left + item.bounds.right }

fn doubled_center_y(item: Item) -> Int { item.bounds.bottom + item.bounds.top }

fn spread(items: [Item], position: fn(Item) -> Int) -> Int {
  var low = position(items[0]), high = low
  for item in items {
    low = min(low, position(item))
    high = max(high, position(item))
  }

  high - low
}

pub fn BoxTree.bounds(self) -> Bounds {
  match self {
    :leaf(item) => item.bounds
    :fork(bounds, _, _) => bounds
  }
}

// Adds the id of each item whose box shares a point with `area`.
pub fn BoxTree.find_overlapping(self, area: Bounds, edit found: List<Size>) {
  if not @bounds().overlaps(area) { return }
  match self {
    :leaf(item) => found.push(item.id)
    :fork(_, first, second) => {
      first.find_overlapping(area, edit found)
      second.find_overlapping(area, edit found)
    }
  }
}
