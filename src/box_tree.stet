// A tree of boxes within boxes, for finding what's near a place without trying everything.
import ./board { Shape, ShapeId }
import ./bounds { Bounds }

// The box around something, which the caller knows by its id.
pub data Entry { id: Size, bounds: Bounds }

pub fn entries_of(shapes: [Shape], ids: [ShapeId]) -> List<Entry> {
  ids.map(id => Entry { id, bounds: Bounds.of(shapes[id].figure) })
}

pub type BoxTree = leaf(Entry) | fork(Bounds, BoxTree, BoxTree)

pub spec fn BoxTree.holds(self, entry: Entry) -> Bool {
  match self {
    :leaf(held) => held == entry
    :fork(_, first, second) => first.holds(entry) or second.holds(entry)
  }
}

// Every fork's box contains the boxes below it.
pub spec fn BoxTree.is_nested(self) -> Bool {
  :fork(bounds, first, second) = self else return true
  bounds.contains(first.bounds())
    and bounds.contains(second.bounds())
    and first.is_nested()
    and second.is_nested()
}

pub proof fn covers_its_entries(tree: BoxTree, entry: Entry) {
  claim if tree.is_nested() and tree.holds(entry) { tree.bounds().contains(entry.bounds) }
}

// Returns none if there are no entries.
pub fn BoxTree.of(take entries: List<Entry>) -> BoxTree? {
  claim (result is none) == (old entries).is_empty()
  claim if result is some(tree) {
    tree.is_nested() and every entry: Entry { tree.holds(entry) == (old entries).has(entry) }
  }

  if entries.is_empty() { none } else { build(entries) }
}

// Each level halves the entries, so the tree is shallow whatever their layout.
fn build(take entries: List<Entry>) -> BoxTree {
  require entries.size > 0
  claim result.is_nested()
    and every entry: Entry { result.holds(entry) == (old entries).has(entry) }

  if entries.size == 1 { return :leaf(entries[0]) }
  if spread(entries, doubled_center_x) >= spread(entries, doubled_center_y) {
    entries.sort_by_int(doubled_center_x)
  } else {
    entries.sort_by_int(doubled_center_y)
  }

  second = build(entries.split_off(entries.size / 2))
  first = build(entries)
  :fork(first.bounds().union(second.bounds()), first, second)
}

fn doubled_center_x(entry: Entry) -> Int { entry.bounds.left + entry.bounds.right }

fn doubled_center_y(entry: Entry) -> Int { entry.bounds.bottom + entry.bounds.top }

fn spread(entries: [Entry], position: fn(Entry) -> Int) -> Int {
  var low = position(entries[0]), high = low
  for entry in entries {
    low = min(low, position(entry))
    high = max(high, position(entry))
  }

  high - low
}

pub fn BoxTree.bounds(self) -> Bounds {
  match self {
    :leaf(entry) => entry.bounds
    :fork(bounds, _, _) => bounds
  }
}

// Adds the id of each entry whose box shares a point with `area`.
pub fn BoxTree.find_overlapping(self, area: Bounds, edit found: List<Size>) {
  proved require @is_nested()
  claim every id in old found { found.has(id) }
  claim every entry: Entry {
    if @holds(entry) and entry.bounds.overlaps(area) { found.has(entry.id) }
  } by {
    covers_its_entries(self, entry)
  }

  if not @bounds().overlaps(area) { return }
  match self {
    :leaf(entry) => found.push(entry.id)
    :fork(_, first, second) => {
      first.find_overlapping(area, edit found)
      second.find_overlapping(area, edit found)
    }
  }
}

// Whether any entry whose box shares a point with `area` is wanted. It stops at the first.
fn BoxTree.has_overlapping(self, area: Bounds, is_wanted: fn(Size) -> Bool) -> Bool {
  if not @bounds().overlaps(area) { return false }
  match self {
    :leaf(entry) => is_wanted(entry.id)
    :fork(_, first, second) =>
      first.has_overlapping(area, is_wanted) or second.has_overlapping(area, is_wanted)
  }
}

// How many wanted entries have a partner in the other tree. Only those whose boxes overlap are
// tried as partners, and the pairs are never listed.
pub fn BoxTree.count_with_partner(
  self,
  other: BoxTree,
  is_wanted: fn(Size) -> Bool,
  are_partners: fn(Size, Size) -> Bool,
) -> Int {
  match self {
    :leaf(entry) => Int(
      is_wanted(entry.id) and other.has_overlapping(entry.bounds, id => are_partners(entry.id, id))
    )
    :fork(area, first, second) => {
      if not other.has_overlapping(area, _ => true) { return 0 }
      first.count_with_partner(other, is_wanted, are_partners)
        + second.count_with_partner(other, is_wanted, are_partners)
    }
  }
}

// A search for an entry from each of two trees whose boxes are near. Nearer pairs tend to come
// first.
pub type PairSearch {
  // This is kept apart, so that the many searches of two single entries allocate nothing.
  next: Pair?,
  later: List<Pair>,
}
  claim every pair in pending(@next, @later) { pair.is_nested() }

spec fn pending(next: Pair?, later: [Pair]) -> [Pair] {
  if next is some(pair) { later + [pair] } else { later }
}

data Pair { ours: read BoxTree, theirs: read BoxTree }

spec fn Pair.is_nested(self) -> Bool { @ours.is_nested() and @theirs.is_nested() }

spec fn Pair.holds(self, a: Entry, b: Entry) -> Bool {
  opaque
  @ours.holds(a) and @theirs.holds(b)
}

// Whether the search has yet to come to these two.
pub spec fn PairSearch.awaits(self, a: Entry, b: Entry) -> Bool {
  opaque
  any pair in pending(@next, @later) { pair.holds(a, b) }
}

pub fn BoxTree.search_pairs(self, other: BoxTree) -> PairSearch {
  proved require @is_nested(), other.is_nested()
  claim every a: Entry {
    every b: Entry { result.awaits(a, b) == (@holds(a) and other.holds(b)) }
  }

  PairSearch { next: Pair { ours: self, theirs: other }, later: [] }
}

// The next pair whose boxes are at most `reach` apart. Those that are further may be dropped for
// good, so the reach shouldn't grow from one call to the next.
pub fn PairSearch.next_within(edit self, reach: Int) -> (Entry, Entry)? {
  claim if result is some((a, b)) { (old self).awaits(a, b) }
  claim every a: Entry {
    every b: Entry {
      if @awaits(a, b) { (old self).awaits(a, b) }
    }
  }

  // No pair that's within reach is passed over.
  claim every a: Entry {
    every b: Entry {
      if (old self).awaits(a, b) and a.bounds.is_within(b.bounds, reach) {
        result == (a, b) or (result is not none and @awaits(a, b))
      }
    }
  }

  while (@next.take() else @later.pop()) is some(pair) {
    invariant every a: Entry {
      every b: Entry {
        if any waiting in pending(@next, @later) { waiting.holds(a, b) } {
          (old self).awaits(a, b)
        } else {
          not ((old self).awaits(a, b) and a.bounds.is_within(b.bounds, reach))
        }
      }
    }

    if not pair.is_within(reach) { continue }
    if pair.ours is :leaf(ours) and pair.theirs is :leaf(theirs) { return (ours, theirs) }

    (near, far) = pair.split()
    @later.push(far)
    @next = near
  }

  none
}

fn Pair.is_within(self, reach: Int) -> Bool {
  proved require @is_nested()
  claim every a: Entry {
    every b: Entry {
      if @holds(a, b) and a.bounds.is_within(b.bounds, reach) { result }
    }
  } by {
    covers_its_entries(@ours, a)
    covers_its_entries(@theirs, b)
  }

  @ours.squared_gap(@theirs) <= i128(reach) * reach
}

// Divides the larger tree, and gives the nearer pair first.
fn Pair.split(self) -> (Pair, Pair) {
  proved require @is_nested()
  claim result.0.is_nested() and result.1.is_nested()
  claim every a: Entry {
    every b: Entry {
      @holds(a, b) == (result.0.holds(a, b) or result.1.holds(a, b))
    }
  }

  if @theirs is :fork(_, first, second) and (@ours is :leaf(_) or @theirs.is_larger_than(@ours)) {
    (near, far) = @ours.nearer_first(first, second)
    return (Pair { ours: @ours, theirs: near }, Pair { ours: @ours, theirs: far })
  }

  :fork(_, first, second) = @ours else panic("two leaves aren't split")
  (near, far) = @theirs.nearer_first(first, second)
  (Pair { ours: near, theirs: @theirs }, Pair { ours: far, theirs: @theirs })
}

fn BoxTree.squared_gap(self, other: BoxTree) -> i128 { @bounds().squared_gap(other.bounds()) }

fn BoxTree.is_larger_than(self, other: BoxTree) -> Bool {
  @bounds().longer_side() > other.bounds().longer_side()
}

fn BoxTree.nearer_first(self, a: BoxTree, b: BoxTree) -> (read BoxTree, read BoxTree) {
  if @squared_gap(a) <= @squared_gap(b) { (a, b) } else { (b, a) }
}
