import ./crossings { Crossing }
import ./models/contact { laid_shape, meet }
import ./models/cutting { Model }
import ./repair { Plan }
import ./samples { load, mendable_board, rotted_board }

fn BridgeStep.crosses(self) -> Size? {
  if @warning is some(:crosses(other)) { other.at } else { none }
}

fn BridgeStep.passes_over(self) -> List<ShapeId> {
  if @warning is some(:passes_over(shapes)) { shapes } else { [] }
}

// Each pair of pads is a net, and is given as their two sides and places.
fn crossed_steps(nets: [(Str, Str)]) -> List<Size?> {
  var text = ""
  for net, (from, to) in nets {
    text.add("pad A{net} {from} 1\npad B{net} {to} 1\nnet N{net} A{net} B{net}\n")
  }

  Plan.of(load(text)).bridges.map(bridge => bridge.crosses())
}

test "bridges only cross on a side that they share, and one through the board is on both" {
  across = ("top 0,0", "top 10,0")
  expect crossed_steps([across, ("top 5,-4", "top 5,4")]) == [none, 0]
  expect crossed_steps([across, ("bottom 5,-4", "bottom 5,4")]) == [none, none]
  expect crossed_steps([across, ("bottom 5,-4", "top 5,4")]) == [none, 0]
  expect crossed_steps([("top 0,0", "bottom 10,0"), ("bottom 5,-4", "bottom 5,4")]) == [none, 0]
}

test "a bridge that only meets the end of another touches it" {
  through = ("top 0,0", "bottom 10,0")
  expect crossed_steps([through, ("bottom 0.5,-4", "bottom 0.5,4")]) == [none, 0]
  expect crossed_steps([through, ("bottom 0.499995,-4", "bottom 0.499995,4")]) == [none, none]
}

test "a bridge names the first bare bridge that it crosses, and may cross an insulated one" {
  low = ("top 0,0", "top 10,0")
  high = ("top 0,2", "top 10,2")
  upright = ("top 5,6", "top 5,-4")
  expect crossed_steps([low, high, upright]) == [none, none, 0]
  expect crossed_steps([low, upright, high]) == [none, 0, none]
}

// Three nets' bridges run side by side from x = 0 to 20: at y = 0 and 4 on the top, and at y = 8 on
// the bottom. Returns the shapes of `copper` that each is warned of.
fn warnings_over(copper: Str) -> List<List<ShapeId>> {
  var text = "{copper}\n"
  for net, side in ["top", "top", "bottom"] {
    text.add("pad A{net} {side} 0,{4 * net} 1\npad B{net} {side} 20,{4 * net} 1\n")
    text.add("net N{net} A{net} B{net}\n")
  }

  Plan.of(load(text)).bridges.map(bridge => bridge.passes_over())
}

test "a bare bridge makes all of a scrap live, on both sides" {
  expect warnings_over("line top 5,0 5,2 5,4 5,6 1\nhole 5,6 1\nline bottom 5,6 5,8 1")
    == [[], [1, 2], [4]]
}

test "an insulated bridge leaves a scrap free for a later one" {
  scrap = "line top 5,0 5,4 1"
  expect warnings_over("{scrap}\npad X top 9,0 1") == [[1], [], []]
  expect warnings_over("{scrap}\nhole 9,4 1\nline bottom 9,4 9,8 1") == [[], [0], []]
}

test "a live scrap doesn't hide copper that reaches a pad" {
  expect warnings_over("line top 5,0 5,4 1\npad X top 9,4 1") == [[], [1], []]
}

test "bridges that cross on a scrap are just said to cross" {
  plan = Plan.of(load("""
    rect top 4,-1 6,1
    pad A1 top 0,0 1
    pad A2 top 10,0 1
    pad B1 top 5,-4 1
    pad B2 top 5,4 1
    net M A1 A2
    net N B1 B2
    """))

  expect plan.bridges.map(bridge => bridge.crosses()) == [none, 0]
  expect plan.bridges.all(bridge => bridge.passes_over().is_empty())
}

test "one net's bridges can all be bare on the same scrap" {
  plan = Plan.of(load("""
    line top 5,0 10,5 15,0 1
    pad A top 0,0 1
    pad B top 10,0 1
    pad C top 20,0 1
    net N A B C
    """))

  expect plan.bridges.map(bridge => bridge.warning is none) == [true, true]
}

// Returns how many bridges cross another.
fn check_bridges(plan: Plan) -> Int {
  reported = Findings.of(plan.remaining).breaks.flat_map(fault => {
    fault.bridges.map(bridge => (fault.net, copy bridge.route, copy bridge.alternative))
  })

  expect plan.bridges.size == reported.size

  group_of = Model.of(plan.remaining).groups([])
  pads = plan.remaining.pads()

  // Each may be two millionths out.
  laid = plan.bridges.map(bridge => laid_shape(plan.remaining, bridge.route, 4))
  var bare = List<Size>()
  for at, (net, route, alternative) in reported {
    rivals = bare.filter(other => plan.bridges[other].net != net)
    not_loose = route.obstacles.filter(shape => pads.any(pad => group_of[pad] == group_of[shape]))
    crosses = copy rivals.first_where(other => not_loose.is_empty() and meet(laid[other], laid[at]))
    under_rivals = rivals.flat_map(other => reported[other].1.obstacles)
    obstacles = if not_loose.is_empty() and crosses is none {
      route.obstacles.filter(shape => under_rivals.any(live => group_of[live] == group_of[shape]))
    } else {
      not_loose
    }

    warning: Warning? = match crosses {
      some(other) => :crosses(Crossing { at: other, net: reported[other].0 })
      none if obstacles.is_empty() => none
      none => :passes_over(obstacles)
    }

    expect plan.bridges[at] == BridgeStep { net, route, warning, alternative }
    if warning is none { bare.push(at) }
  }

  plan.bridges.count(bridge => bridge.crosses() is not none)
}

test "the bridges are the report's, and are warned as a search of all pairs finds" (seed: u32) {
  _ = check_bridges(Plan.of(mendable_board(seed)))
}

test "bridges between scattered pads often cross, and each is right" {
  var crossing = 0
  for seed in 0..200 {
    sample = mendable_board(u32(seed))
    pads = sample.listed_pads().map(pad => copy sample.shapes[pad])
    crossing += check_bridges(Plan.of(Board { ..sample, shapes: pads, wires: [] }))
  }

  expect crossing > 50
}

test "a rotted board's bridges are warned as a search of all pairs finds" (seed: u32) {
  _ = check_bridges(Plan.of(rotted_board(seed)))
}
