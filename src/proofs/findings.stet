// Why what's known about the links is true of the board.
part of findings

proof fn groups_follow_copper(traced: Board, linked: Links, group_of: [GroupId]) {
  require links.describes(linked, traced), links.is_symmetric(linked)
  require links.respects_joins(traced, group_of)
  require every shape in 0..linked.size { links.are_connected(linked, shape, group_of[shape]) }
  claim follows_copper(traced, group_of)

  prove every a in 0..group_of.size {
    every b in 0..group_of.size { (group_of[a] == group_of[b]) == links.conducts(traced, a, b) }
  } by {
    links.copper_keeps_label(traced, group_of, a, b)
    if group_of[a] == group_of[b] { links.conducts_by_way_of(traced, linked, a, b, group_of[a]) }
  }
}

proof fn short_is_in_one_group(traced: Board, group_of: [GroupId], short: Short) {
  require links.respects_joins(traced, group_of), short.is_on(traced)
  claim shorts.is_shorted(traced, group_of, short.nets.0)
  claim shorts.is_shorted(traced, group_of, short.nets.1)

  from = short.chain[0]
  to = short.chain[short.chain.size - 1]
  links.copper_keeps_label(traced, group_of, from, to)
}

proof fn shorts_match_groups(traced: Board, linked: Links, group_of: [GroupId], found: [Short]) {
  require links.describes(linked, traced), links.respects_joins(traced, group_of)
  require every shape in 0..linked.size { links.are_connected(linked, shape, group_of[shape]) }
  require every short in found { short.is_real(traced, linked) }
  require shorts.misses_none(found, traced, linked)
  claim every short in found { short.is_on(traced) }
  claim every net: NetId {
    shorts.is_shorted(traced, group_of, net) == shorts.names(found, net)
  }

  prove every short in found {
    shorts.is_shorted(traced, group_of, short.nets.0)
      and shorts.is_shorted(traced, group_of, short.nets.1)
  } by {
    short_is_in_one_group(traced, group_of, short)
  }
}

proof fn no_faults_is_a_match(
  traced: Board,
  group_of: [GroupId],
  shorted: [Short],
  broken: [Break],
) {
  require every net: NetId {
    shorts.is_shorted(traced, group_of, net) == shorts.names(shorted, net)
  }

  require every net: NetId {
    breaks.is_broken(traced, group_of, net) == any fault in broken { fault.net == net }
  }

  claim (shorted.size == 0 and broken.size == 0) == matches_list(traced, group_of)
}
