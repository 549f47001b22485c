// A tree of boxes within boxes, for finding what's near a place without trying everything.
import ./bounds { Bounds }

pub data Item { id: Size, bounds: Bounds }

pub type BoxTree = leaf(Item) | fork(Bounds, BoxTree, BoxTree)

pub spec fn BoxTree.holds(self, item: Item) -> Bool {
  match self {
    :leaf(held) => held == item
    :fork(_, first, second) => first.holds(item) or second.holds(item)
  }
}

// Every fork's box contains the boxes below it.
pub spec fn BoxTree.is_nested(self) -> Bool {
  :fork(bounds, first, second) = self else return true
  bounds.contains(first.bounds())
    and bounds.contains(second.bounds())
    and first.is_nested()
    and second.is_nested()
}

proof fn covers_its_items(tree: BoxTree, item: Item) {
  claim if tree.is_nested() and tree.holds(item) { tree.bounds().contains(item.bounds) }
}

// Returns none if there are no items.
pub fn BoxTree.of(take items: List<Item>) -> BoxTree? {
  claim (result is none) == (old items).is_empty()
  claim if result is some(tree) {
    tree.is_nested() and every item in old items { tree.holds(item) }
  }

  if items.is_empty() { none } else { build(items) }
}

// Each level halves the items, so the tree is shallow whatever their layout.
fn build(take items: List<Item>) -> BoxTree {
  require items.size > 0
  claim result.is_nested() and every item in old items { result.holds(item) }

  if items.size == 1 { return :leaf(items[0]) }
  if spread(items, doubled_center_x) >= spread(items, doubled_center_y) {
    items.sort_by_int(doubled_center_x)
  } else {
    items.sort_by_int(doubled_center_y)
  }

  second = build(items.split_off(items.size / 2))
  first = build(items)
  :fork(first.bounds().union(second.bounds()), first, second)
}

fn doubled_center_x(item: Item) -> Int { item.bounds.left + item.bounds.right }

fn doubled_center_y(item: Item) -> Int { item.bounds.bottom + item.bounds.top }

fn spread(items: [Item], position: fn(Item) -> Int) -> Int {
  var low = position(items[0]), high = low
  for item in items {
    low = min(low, position(item))
    high = max(high, position(item))
  }

  high - low
}

pub fn BoxTree.bounds(self) -> Bounds {
  match self {
    :leaf(item) => item.bounds
    :fork(bounds, _, _) => bounds
  }
}

// Adds the id of each item whose box shares a point with `area`.
pub fn BoxTree.find_overlapping(self, area: Bounds, edit found: List<Size>) {
  proved require @is_nested()
  claim every id in old found { found.has(id) }
  claim every item: Item {
    if @holds(item) and item.bounds.overlaps(area) { found.has(item.id) }
  } by {
    covers_its_items(self, item)
  }

  if not @bounds().overlaps(area) { return }
  match self {
    :leaf(item) => found.push(item.id)
    :fork(_, first, second) => {
      first.find_overlapping(area, edit found)
      second.find_overlapping(area, edit found)
    }
  }
}

// Calls `visit` with the ids of an item from each tree, if their boxes are at most `reach` apart.
// Nearer pairs tend to come first. `visit` returns the reach for the rest of the search, and the
// last reach is returned.
pub fn BoxTree.search_pairs(self, other: BoxTree, reach: Int, visit: fn(Size, Size) -> Int) -> Int {
  if @squared_gap(other) > i128(reach) * reach { return reach }
  if self is :leaf(ours) and other is :leaf(theirs) { return visit(ours.id, theirs.id) }

  if other is :fork(_, first, second) and (self is :leaf(_) or other.is_larger_than(self)) {
    (near, far) = @nearer_first(first, second)
    return @search_pairs(far, @search_pairs(near, reach, visit), visit)
  }

  :fork(_, first, second) = self else panic("a leaf was handled above")
  (near, far) = other.nearer_first(first, second)
  far.search_pairs(other, near.search_pairs(other, reach, visit), visit)
}

fn BoxTree.squared_gap(self, other: BoxTree) -> i128 { @bounds().squared_gap(other.bounds()) }

fn BoxTree.is_larger_than(self, other: BoxTree) -> Bool {
  @bounds().longer_side() > other.bounds().longer_side()
}

fn BoxTree.nearer_first(self, a: BoxTree, b: BoxTree) -> (read BoxTree, read BoxTree) {
  if @squared_gap(a) <= @squared_gap(b) { (a, b) } else { (b, a) }
}
