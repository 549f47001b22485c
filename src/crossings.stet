// Finds the bridges that touch an earlier bare bridge of another net, as they're laid in order.
import ./board { NetId, Shape }
import ./shape_index { Index }

// The bare bridge that's touched, by its position in that order.
pub data Crossing { at: Size, net: NetId }

// Each list has a place for each bridge.
pub type Crossings {
  pub readonly nets: List<NetId>,
  pub readonly probes: List<Shape>,
  pub readonly first: List<Crossing?>,  // of those that have been laid bare so far
  index: Index,
}
  claim @nets.size == @probes.size and @first.size == @probes.size

pub spec fn Crossings.watches(self, at: Size) -> Bool { @index.has(@probes, at) }

// Whether the later bridge is watched, and would join two nets if both were bare.
spec fn Crossings.would_short(self, earlier: Size, later: Size) -> Bool {
  earlier < later < @nets.size
    and @watches(later)
    and @nets[later] != @nets[earlier]
    and @probes[later].is_in_contact(@probes[earlier])
}

pub spec fn Crossings.has_marked(self, at: Size) -> Bool {
  every later in 0..@first.size {
    if @would_short(at, later) { @first[later] is not none }
  }
}

// Only the crossings of the bridges at the `watched` positions are looked for.
pub fn Crossings.new(
  take nets: List<NetId>,
  take probes: List<Shape>,
  watched: [Size],
) -> Crossings {
  proved require nets.size == probes.size
  claim result.nets == old nets and result.probes == old probes
  claim every at in watched { result.watches(at) }

  Crossings {
    index: Index.of_some(probes, watched),
    first: List.filled(nets.size, none),
    nets,
    probes,
  }
}

// A bare bridge looks for the later ones, and not the other way round, since any number of nets can
// have theirs at the same place, and only one of those is bare.
pub fn Crossings.lay_bare(edit self, at: Size) {
  proved require at < @nets.size
  claim every i, crossing in old @first { crossing is none or @first[i] == crossing }
  claim @has_marked(at)

  nearby = @index.near(@probes, @probes[at])
  for done, other in nearby {
    invariant @first.size == @nets.size
      and every i, crossing in old @first { crossing is none or @first[i] == crossing }
    invariant every later in nearby[..done] {
      if @would_short(at, later) { @first[later] is not none }
    }

    is_open = other > at and @nets[other] != @nets[at] and @first[other] is none
    if is_open and @probes[other].touches(@probes[at]) {
      @first[other] = Crossing { at, net: @nets[at] }
    }
  }
}
