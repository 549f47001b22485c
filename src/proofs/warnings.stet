// What's known of the bridges that have been laid so far.
part of warnings

// The live groups are just those under the bare bridges, and each has its bridges' net.
spec fn LiveCopper.is_under(self, laid: [Advice]) -> Bool {
  (every advice in laid {
    if advice.warning is none {
      every shape in advice.candidate.route.obstacles {
        @group_of.get(shape) is some(group) and @nets.get(group) == advice.candidate.net
      }
    }
  })
    and every group, net in @nets {
      any advice in laid {
        advice.candidate.net == net and advice.is_bare_on(group, @group_of)
      }
    }
}

// Each bare bridge has marked the later ones that would make a short with it.
spec fn has_marked(crossed: Crossings, laid: [Advice]) -> Bool {
  every at, advice in laid {
    if advice.warning is none { crossed.has_marked(at) }
  }
}
