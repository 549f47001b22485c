import random
import ./cut_steps { Contact }
import ./models/contact { laid_shape }
import ./models/cutting { Model }
import ./samples { mendable_board, rotted_board }

// Takes none of the alternatives, then all of them, and then some.
fn check_mended(plan: Plan, seed: u32) {
  var rng = random.new(seed)
  check_mended_with(plan, plan.bridges.map(_ => false))
  if plan.bridges.all(bridge => bridge.alternative is none) { return }
  check_mended_with(plan, plan.bridges.map(_ => true))
  check_mended_with(plan, plan.bridges.map(_ => rng.below(2) == 0))
}

fn check_mended_with(plan: Plan, takes_alternative: [Bool]) {
  var mended = copy plan.remaining
  for at, bridge in plan.bridges {
    other_gap = if takes_alternative[at] { bridge.alternative?.gap } else { none }
    gap = other_gap else bridge.route.gap
    laid = laid_shape(plan.remaining, bridge.route, 0)
    mended.wires.push(board.Wire { from: gap.from, to: gap.to, source: laid.source })
    if other_gap is none and bridge.warning is none {
      // Its ends are rounded, so this makes sure that it's live.
      mended.wires.push(board.Wire { from: gap.from, to: mended.shapes.size, source: laid.source })
      mended.shapes.push(laid)
    }
  }

  group_of = Model.of(mended).groups([])
  for a in mended.listed_pads() {
    for b in mended.listed_pads() {
      expect (group_of[a] == group_of[b]) == (mended.net_of(a) == mended.net_of(b))
    }
  }
}

test "a board matches its list once every step is done, with bare bridges as copper" (seed: u32) {
  check_mended(Plan.of(mendable_board(seed)), seed)
}

test "bare bridges over a rotted board's scraps never short two nets" (seed: u32) {
  check_mended(Plan.of(rotted_board(seed)), seed)
}

test "what remains is all that isn't cut, and each cut has its nets' first shapes" (seed: u32) {
  sample = mendable_board(seed)
  plan = Plan.of(sample)
  model = Model.of(sample)
  items = plan.cuts.map(cut => cut.item)
  expect items == model.cuts().1

  kept = model.nodes().filter(node => not items.has(node))
  expect plan.remaining.shapes == kept.filter_map(node => copy sample.shapes.get(node))
  expect plan.remaining.wires.map(wire => (kept[wire.from], kept[wire.to], copy wire.source))
    == kept
      .filter_map(node => copy sample.wires.get(node - sample.shapes.size))
      .map(wire => (wire.from, wire.to, copy wire.source))

  group_of = model.groups(items)
  for cut in plan.cuts {
    var expected = List<Contact>()
    for net in 0..if cut.item < sample.shapes.size { sample.net_names.size } else { 0 } {
      pads = model.nodes().filter(node => model.listed_net(node) == net)
      first = model.neighbors[cut.item].first_where(node => {
        pads.any(pad => group_of[pad] == group_of[node])
      })

      if first is some(shape) { expected.push(Contact { net, shape }) }
    }

    expect cut.contacts == expected
  }
}
