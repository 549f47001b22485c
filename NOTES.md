# Notes

## Rules that must always hold
1. Two shapes on the same side are connected if they share even one point, and not if there's any gap, however small.
2. The two sides connect only through a plated hole or a listed wire.
3. Every pad is in exactly one group, and two pads share a group only if a chain of copper joins them, and always if one does.
4. No shorted net is missed, nor any short whose copper is separate from those shown, and every chain that I'm shown really runs from one net to another.
5. No break is missed, each is shown at its nearest place, and making the bridges that I'm shown joins the whole net.
6. A board with a mistake in its files is never passed as good, unless the mistake is a misspelled net's name.
7. Exit code 0 for a board means that it was checked against at least one net, and matches its list.
8. A list with a net that's named after a pad that it doesn't list is always refused, whatever the order of the lines and files.
9. The printed report shows every short, break and warning that was found, each with its own shapes and wires.
10. Once I've done every step of a repair plan, the board matches its list, whichever alternatives I took, and no bare bridge touches another net's copper.
11. No cut is spare: with all the others made, putting it back would join two nets.
12. No pad is ever cut, and a board with no short gets no cuts.
13. In a report or a plan, no two nets' bridges touch unless one says to use insulated wire.

## Other rules
These are the ones that neither SPEC.md nor README.md gives.

### Input
- Names are case-sensitive. No two pads have the same name, and a pad is listed at most once. Repeating a net's name adds pads to that net.
- Widths and diameters are above 0, a rectangle has some area, and a wire's ends are different pads. Rectangles are parallel to the axes.
- A number may be written as `1e3`. One that's too large or too fine is refused, and never rounded.
- Lines end in LF or CR LF, and any other kind of line ending inside one is refused, even in a comment.
- Outside their comments, files are UTF-8, with no control characters but white space, and no hidden ones such as a no-break or zero-width space. An accented letter is the same whether it's typed as one character or two.
- Mistakes are listed on standard error with their files and lines. Names in wires and nets are only checked once every line can be read.
- A net that's named after a pad that it doesn't list is one mistake, at the net's first line, even if another net lists the pad.
- A board with no pads is refused. A board is only refused for too many overlapping pads if it has no other mistake.

### Groups and shorts
- A plated hole counts as a solid disc of its diameter on both sides, so a shape that's drawn wholly inside the bore is joined to it.
- Groups and their pads are in the order that the pads were written, and copper that reaches no pad isn't listed. Shorts and breaks are in the order of their nets.
- Chains between two nets count as one short if they share a shape other than their end pads, and so do a pad's overlaps with the pads of another net. So one stray shape is never reported twice for those nets, but a misplaced pad can get a short for each line that it touches.
- Where three or more nets are joined, each is named in a short, but not every pair of them.
- Each link of a chain is shown in one way: as a contact if the shapes touch, and otherwise as the first wire between them.

### Bridges
- A net in N pieces counts as N - 1 breaks.
- A bridge runs straight between two pieces, and makes no use of the copper between them. So a line that's cracked twice gets one long bridge.
- A gap is measured with no thickness for the board, and only shapes that overlap have none. Printed positions may be two millionths out. No rounding affects what's connected.
- Between gaps of the same length, one on a single side wins over one through the board, and then the shapes that were written first.

### Bridges' warnings
A report and a plan both take their bridges in printed order. Each gets the first of these warnings that applies, and is bare if none does.
1. It passes over copper that isn't loose, and isn't in either of its two pieces. The warning names the first such shape and counts the rest.
2. It comes within four millionths of an earlier bare bridge of another net, on a side that they share. A bridge through the board, or on either side, is on both. A report names the first such bridge's net, and a plan names its step.
3. It passes over loose copper that's connected, even by way of the other side, to some that's under an earlier bare bridge of another net. The warning names the first such shape and counts the rest.

In a plan, copper is loose if the cuts leave it connected to no pad, on either side, whether in a net or not. In a report, no copper counts as loose, and alternatives count as bridges. A piece's "Mend its short first" isn't a bridge's warning.

### Repair plans
- The cuts are chosen like this, where an item is anything that may be cut:
  1. A net needs an item if removing that alone would part two of its pads that are now connected, even by way of another net. If several nets need it, it's the first one's.
  2. Starting with just the pads, the items are put back singly: the needed ones, then other holes, then the rest. Within each, the widest is first, and then the first written. A hole's width is its diameter, a rectangle's is its shorter side, and a wire's is 0.
  3. An item that would join two nets is left out. A needed item counts as a pad of its net, both when it's tried and once it's back.
  4. Those left out are tried once more, in the same order, counting only listed pads. What's still left out is cut.
- Cut shapes are listed as they were written, and then the wires. A shape has a line for each net whose remaining copper it touches, in the nets' order, with the point that a chain would show from it to the first written shape that it touches there. Remaining copper is a net's if it's connected to one of its pads after the cuts, and before the bridges.
- A cut hole's warning of a pin names a top pad and a bottom pad that it touches, and that are different nets' remaining copper. Of several such pairs, it takes the first written top pad, and then the first written bottom pad.
- The bridges are in the report's order, and no pieces are shown. An alternative comes after its bridge's warning. It has no warning or number, and isn't counted.
- If touching pads alone join several pairs of nets, even by way of other pads, the first pair in the nets' order is named.
- `--faults-only` doesn't change a plan, but shortens a report that's printed in place of one.
