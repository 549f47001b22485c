// Puts the findings into words.
import ./board { Board, ShapeId }
import ./findings { Findings }

pub fn groups_text(traced: Board, found: Findings) -> Text {
  var text = ""
  for index, pads in found.pad_groups {
    text.add("Group {index + 1} ({nets_text(traced, pads)}): {pads_text(traced, pads)}\n")
  }

  text + "\n"
}

pub fn summary(traced: Board, found: Findings) -> Text {
  pads = traced.pads().size.with_noun("pad")
  "{pads} in {found.pad_groups.size.with_noun("group")}.\n"
}

fn nets_text(traced: Board, pads: [ShapeId]) -> Text {
  nets = Set.of(pads.filter_map(pad => traced.shapes[pad].net)).keys().sorted()
  if nets.is_empty() { "no net" } else { nets.map(net => traced.net_names[net]).join(", ") }
}

fn pads_text(traced: Board, pads: [ShapeId]) -> Text {
  pads.map(pad => pad_name(traced, pad)).join(" ")
}

fn pad_name(traced: Board, pad: ShapeId) -> Text {
  traced.shapes[pad].pad_name() else panic("only pads are listed")
}
