# Notes

## Questions about the spec
None is open. The owner has settled all of these.
- **What if two nets' bridges in a plan pass over the same loose copper?** The earlier is bare, and the later keeps its warning of that copper, which would otherwise short them. That holds even if they touch different shapes of it, on different sides.
- **Does a bridge get room for its wire's width?** No, since the unit is unknown.
- **How near is touching, for two bridges?** Their ends are rounded, and each may be two millionths out. So two bridges count as touching if they come within four millionths, which errs toward insulated wire.
- **Can a rectangle be a pad?** The spec names only round pads, but edge connectors and first pins are rectangular. A rectangle that's given a name counts as a pad.
- **What is a "listed wire"?** It's taken to be a real, insulated wire between two pads, listed with the copper. The wiring list only says what's expected, and never connects anything.
- **How does a plated hole touch copper?** It counts as a solid disc of its diameter on both sides. So a shape that's drawn wholly inside the bore is joined to it, though a drill would have removed that shape.
- **Is it a short if a net reaches a pad that's in no net?** No, since lists often leave out vias and a pin's second pad. To check that a pin is left unconnected, give it a net of its own.
- **When are two shorts the same one?** Chains between two nets count as one if they share a shape other than their end pads, and so do a pad's overlaps with the pads of another net. So one stray shape is never reported twice for those nets. But two whiskers between the same two lines show as one short, however far apart they are, until the first is mended, though a repair plan cuts both. And a pad that's misplaced or in the wrong net can get a short for each line that it touches. Showing every place where the nets meet would catch more, but would repeat one fault many times on a hatched plane. Where three or more nets are joined, each is named, but not every pair of them.
- **Can the nearest bridge go through the board?** Yes, since a lost plated hole is a break too. Gaps are measured as seen from above, with no thickness for the board.
- **Should a bridge use loose copper?** It doesn't. So a line that's cracked twice, by 0.2 each time and 10 apart, gets one bridge of 10.2, and the report warns that it passes over the middle part. Two bridges of 0.2 would be shorter, but loose copper could belong to any net.
- **Should a net whose name may be misspelled be refused?** No, since it can't be told from a new net. Nets of one pad, and names that differ only in case, are allowed.
- **Which copper is stray?** The tracing can't settle that, so a repair plan guesses, by the rule below. Any rule is a guess, so it stays, though the nets' order can decide a cut, even of a whole plane.
- **Can a wiring list that's cut short be noticed?** No, since it can't be told from a shorter one.
- **How large and how fine can a number be?** The spec doesn't say. Numbers have up to 12 digits before the point and 6 after it, and may be written as `1e3`. Any larger or finer one is refused, and never rounded.

## Rules that must always hold
1. Two shapes on the same side are connected if they share even one point, and not if there's any gap, however small.
2. The two sides connect only through a plated hole or a listed wire.
3. Every pad is in exactly one group, and two pads share a group only if a chain of copper joins them, and always if one does.
4. No shorted net is missed, nor any short whose copper is separate from those shown, and every chain that I'm shown really runs from one net to another.
5. No break is missed, each is shown at its nearest place, and making the bridges that I'm shown joins the whole net.
6. A board with a mistake in its files is never passed as good, unless the mistake is a misspelled net's name.
7. Exit code 0 for a board means that it was checked against at least one net, and matches its list.
8. A list with a net that's named after a pad that it doesn't list is always refused, whatever the order of the lines and files.
9. The printed report shows every short, break and warning that was found, each with its own shapes and wires.
10. Once I've done every step of a repair plan, the board matches its list, whichever alternatives I took, and no bare bridge touches another net's copper or bare bridge.
11. No cut is spare: with all the others made, putting it back would join two nets.
12. No pad is ever cut, and a board with no short gets no cuts.
13. In a report, no two nets' bridges touch unless one says to use insulated wire.

## Other rules
- Names are case-sensitive. No two pads have the same name, and a pad is listed at most once. Repeating a net's name adds pads to that net.
- Widths and diameters are above 0, a rectangle has some area, and a wire's ends are different pads. Rectangles are parallel to the axes.
- Lines end in LF or CR LF, and any other kind of line ending inside one is refused, even in a comment.
- Outside their comments, files are UTF-8, with no control characters but white space, and no hidden ones such as a no-break or zero-width space. An accented letter is the same whether it's typed as one character or two.
- Mistakes are listed on standard error with their files and lines, and then there's no report. Names in wires and nets are only checked once every line can be read.
- A net that's named after a pad that it doesn't list is one mistake, at the net's first line, even if another net lists the pad.
- A board with no pads is refused.
- A board is only refused for too many overlapping pads if it has no other mistake.
- Groups and their pads are in the order that the pads were written, and copper that reaches no pad isn't listed. Shorts and breaks are in the order of their nets.
- A net in N pieces counts as N - 1 breaks, whose bridges have the least total length. A bridge runs straight between two pieces.
- A gap is rounded up to a millionth of the unit, so only shapes that overlap have none. Printed positions may be two millionths out. Neither rounding affects what's connected.
- Between gaps of the same length, one on a single side wins over one through the board, and then the shapes that were written first.
- A bridge through the board also shows the nearest bridge between those pieces on one side, if they have a side in common.
- In the report, a bridge that would pass over another group's copper says to use insulated wire, names the first such shape and counts the rest. A piece that's also shorted says to mend that first.
- The report's bridges, alternatives included, are taken in printed order. One that would have no warning, but touches an earlier unwarned one of another net, says to use insulated wire and names the first such one's net. Touching is as in a plan. A piece's note about its short isn't a bridge's warning.
- Each link of a chain is shown in one way: as a contact if the shapes touch, and otherwise as the first wire between them.
- `--repair` prints a plan in place of the report: all cuts, then all bridges, and then its counts. Mistakes and exit codes are those of the board as traced.
- A cut removes one item: a rectangle, a hole, a wire or one straight part of a line. The cuts are chosen like this:
  1. A net needs an item if removing that alone would part two of its pads that are now connected, even by way of another net. If several nets need it, it's the first one's.
  2. Starting with just the pads, the items are put back singly: the needed ones, then other holes, then the rest. Within each, the widest is first, and then the first written. A hole's width is its diameter, a rectangle's is its shorter side, and a wire's is 0.
  3. An item that would join two nets is left out. A needed item counts as a pad of its net, both when it's tried and once it's back.
  4. Those left out are tried once more, in the same order, counting only listed pads. What's still left out is cut.
- Cut shapes are listed as they were written, and then the wires. A shape has a line for each net whose remaining copper it touches, in the nets' order, with the point that a chain would show from it to the first written shape that it touches there. Remaining copper is a net's if it's connected to one of its pads after the cuts, and before the bridges.
- If a cut hole touches a top pad and a bottom pad that are different nets' remaining copper, its step ends by saying not to solder a pin to both. Of several such pairs, it takes the first written top pad, and then the first written bottom pad.
- A plan's bridges are those that the report would give once the cuts are made, in its order, but with no pieces. An alternative comes after its bridge's warning. It's always insulated, has no warning or number, isn't counted, and changes no other step.
- Copper is loose if it's connected to no pad once the cuts are made, on either side, whether in a net or not. A plan's warnings are the report's, with loose shapes neither named nor counted. So a bridge over nothing but loose copper has a clear way.
- A bridge with no warning is bare. One that would be bare, but touches an earlier bare bridge of another net on a side that they share, says to use insulated wire and names the first such step. A bridge through the board, or on either side, is on both.
- A bare bridge makes the loose copper that it touches live, with all that's connected to it. A later bridge of another net that would otherwise be bare, but passes over that copper, says to use insulated wire, names the first such shape and counts the rest.
- If touching pads alone join two nets, even by way of other pads, `--repair` prints the usual report and then names the first such pair in the nets' order. With no nets, it prints just the usual report. `--faults-only` shortens those reports, and doesn't change a plan.
