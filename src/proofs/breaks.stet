// Why the shortest spans between the pieces' copper are the shortest bridges on the board.
part of breaks

proof fn bridges_are_shortest(
  fault: Break,
  chosen: [Span],
  traced: Board,
  group_of: [GroupId],
  coppers: [read Copper],
) {
  require fault.bridges.map(bridge => bridge.span()) == chosen, coppers.size == fault.pieces.size
  require every i in 0..coppers.size { coppers[i].is_group(group_of, fault.pieces[i].group) }

  require chosen.size == coppers.size - 1, spans.joins_all(chosen, coppers.size)
  require every span in chosen { spanning.is_possible(span, traced, coppers) }
  require every rival: Span {
    if spanning.is_possible(rival, traced, coppers) { spans.undercuts(chosen, rival) }
  }

  claim fault.has_shortest_bridges(traced, group_of)

  prove every rivals: Rivals {
    if fault.is_mended_by(rivals.made, traced, group_of) {
      spans.total_length(chosen) <= spans.total_length(rivals.made)
    }
  } by {
    spans.total_is_least(chosen, rivals.made, coppers.size)
  }
}
