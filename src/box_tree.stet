// A tree of boxes within boxes, for finding what's near a place without trying everything.
import ./bounds { Bounds }

pub data Item { id: Size, bounds: Bounds }

pub type BoxTree = leaf(Item) | fork(Bounds, BoxTree, BoxTree)

pub spec fn BoxTree.holds(self, item: Item) -> Bool {
  match self {
    :leaf(held) => held == item
    :fork(_, first, second) => first.holds(item) or second.holds(item)
  }
}

// Every fork's box contains the boxes below it.
pub spec fn BoxTree.is_nested(self) -> Bool {
  :fork(bounds, first, second) = self else return true
  bounds.contains(first.bounds())
    and bounds.contains(second.bounds())
    and first.is_nested()
    and second.is_nested()
}

pub proof fn covers_its_items(tree: BoxTree, item: Item) {
  claim if tree.is_nested() and tree.holds(item) { tree.bounds().contains(item.bounds) }
}

// Returns none if there are no items.
pub fn BoxTree.of(take items: List<Item>) -> BoxTree? {
  claim (result is none) == (old items).is_empty()
  claim if result is some(tree) {
    tree.is_nested() and every item: Item { tree.holds(item) == (old items).has(item) }
  }

  if items.is_empty() { none } else { build(items) }
}

// Each level halves the items, so the tree is shallow whatever their layout.
fn build(take items: List<Item>) -> BoxTree {
  require items.size > 0
  claim result.is_nested() and every item: Item { result.holds(item) == (old items).has(item) }

  if items.size == 1 { return :leaf(items[0]) }
  if spread(items, doubled_center_x) >= spread(items, doubled_center_y) {
    items.sort_by_int(doubled_center_x)
  } else {
    items.sort_by_int(doubled_center_y)
  }

  second = build(items.split_off(items.size / 2))
  first = build(items)
  :fork(first.bounds().union(second.bounds()), first, second)
}

fn doubled_center_x(item: Item) -> Int { item.bounds.left + item.bounds.right }

fn doubled_center_y(item: Item) -> Int { item.bounds.bottom + item.bounds.top }

fn spread(items: [Item], position: fn(Item) -> Int) -> Int {
  var low = position(items[0]), high = low
  for item in items {
    low = min(low, position(item))
    high = max(high, position(item))
  }

  high - low
}

pub fn BoxTree.bounds(self) -> Bounds {
  match self {
    :leaf(item) => item.bounds
    :fork(bounds, _, _) => bounds
  }
}

// Adds the id of each item whose box shares a point with `area`.
pub fn BoxTree.find_overlapping(self, area: Bounds, edit found: List<Size>) {
  proved require @is_nested()
  claim every id in old found { found.has(id) }
  claim every item: Item {
    if @holds(item) and item.bounds.overlaps(area) { found.has(item.id) }
  } by {
    covers_its_items(self, item)
  }

  if not @bounds().overlaps(area) { return }
  match self {
    :leaf(item) => found.push(item.id)
    :fork(_, first, second) => {
      first.find_overlapping(area, edit found)
      second.find_overlapping(area, edit found)
    }
  }
}

// A search for an item from each of two trees whose boxes are near. Nearer pairs tend to come
// first.
pub type PairSearch {
  // This is kept apart, so that the many searches of two single items allocate nothing.
  next: Pair?,
  later: List<Pair>,
}
  claim every pair in pending(@next, @later) { pair.is_nested() }

spec fn pending(next: Pair?, later: [Pair]) -> [Pair] {
  if next is some(pair) { later + [pair] } else { later }
}

data Pair { ours: read BoxTree, theirs: read BoxTree }

spec fn Pair.is_nested(self) -> Bool { @ours.is_nested() and @theirs.is_nested() }

spec fn Pair.holds(self, a: Item, b: Item) -> Bool {
  opaque
  @ours.holds(a) and @theirs.holds(b)
}

// Whether the search has yet to come to these two.
pub spec fn PairSearch.awaits(self, a: Item, b: Item) -> Bool {
  opaque
  any pair in pending(@next, @later) { pair.holds(a, b) }
}

pub fn BoxTree.search_pairs(self, other: BoxTree) -> PairSearch {
  proved require @is_nested(), other.is_nested()
  claim every a: Item {
    every b: Item { result.awaits(a, b) == (@holds(a) and other.holds(b)) }
  }

  PairSearch { next: Pair { ours: self, theirs: other }, later: [] }
}

// The next pair whose boxes are at most `reach` apart. Those that are further may be dropped for
// good, so the reach shouldn't grow from one call to the next.
pub fn PairSearch.next_within(edit self, reach: Int) -> (Item, Item)? {
  claim if result is some((a, b)) { (old self).awaits(a, b) }
  claim every a: Item {
    every b: Item {
      if @awaits(a, b) { (old self).awaits(a, b) }
    }
  }

  // No pair that's within reach is passed over.
  claim every a: Item {
    every b: Item {
      if (old self).awaits(a, b) and a.bounds.is_within(b.bounds, reach) {
        result == (a, b) or (result is not none and @awaits(a, b))
      }
    }
  }

  while (@next.take() else @later.pop()) is some(pair) {
    invariant every a: Item {
      every b: Item {
        if any waiting in pending(@next, @later) { waiting.holds(a, b) } {
          (old self).awaits(a, b)
        } else {
          not ((old self).awaits(a, b) and a.bounds.is_within(b.bounds, reach))
        }
      }
    }

    if not pair.is_within(reach) { continue }
    if pair.ours is :leaf(ours) and pair.theirs is :leaf(theirs) { return (ours, theirs) }

    (near, far) = pair.split()
    @later.push(far)
    @next = near
  }

  none
}

fn Pair.is_within(self, reach: Int) -> Bool {
  proved require @is_nested()
  claim every a: Item {
    every b: Item {
      if @holds(a, b) and a.bounds.is_within(b.bounds, reach) { result }
    }
  } by {
    covers_its_items(@ours, a)
    covers_its_items(@theirs, b)
  }

  @ours.squared_gap(@theirs) <= i128(reach) * reach
}

// Divides the larger tree, and gives the nearer pair first.
fn Pair.split(self) -> (Pair, Pair) {
  proved require @is_nested()
  claim result.0.is_nested() and result.1.is_nested()
  claim every a: Item {
    every b: Item {
      @holds(a, b) == (result.0.holds(a, b) or result.1.holds(a, b))
    }
  }

  if @theirs is :fork(_, first, second) and (@ours is :leaf(_) or @theirs.is_larger_than(@ours)) {
    (near, far) = @ours.nearer_first(first, second)
    return (Pair { ours: @ours, theirs: near }, Pair { ours: @ours, theirs: far })
  }

  :fork(_, first, second) = @ours else panic("two leaves aren't split")
  (near, far) = @theirs.nearer_first(first, second)
  (Pair { ours: near, theirs: @theirs }, Pair { ours: far, theirs: @theirs })
}

fn BoxTree.squared_gap(self, other: BoxTree) -> i128 { @bounds().squared_gap(other.bounds()) }

fn BoxTree.is_larger_than(self, other: BoxTree) -> Bool {
  @bounds().longer_side() > other.bounds().longer_side()
}

fn BoxTree.nearer_first(self, a: BoxTree, b: BoxTree) -> (read BoxTree, read BoxTree) {
  if @squared_gap(a) <= @squared_gap(b) { (a, b) } else { (b, a) }
}
