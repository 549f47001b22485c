# Notes

## Open questions about the spec
- **Can a rectangle be a pad?** The spec names only round pads, but edge connectors and first pins are rectangular. A rectangle that's given a name counts as a pad.
- **What is a "listed wire"?** It's taken to be a real, insulated wire between two pads, listed with the copper. The wiring list only says what's expected, and never connects anything.
- **How does a plated hole touch copper?** It counts as a solid disc of its diameter on both sides. So a shape that's drawn wholly inside the bore is joined to it, though a drill would have removed that shape.
- **Is it a short if a net reaches a pad that's in no net?** No, since lists often leave out vias and a pin's second pad. To check that a pin is left unconnected, give it a net of its own.
- **Can the nearest bridge go through the board?** Yes, since a lost plated hole is a break too. Gaps are measured as seen from above, with no thickness for the board.
- **How large and how fine can a number be?** The spec doesn't say. Numbers have up to 12 digits before the point and 6 after it. Any other is refused, and never rounded.

## Rules that must always hold
1. Two shapes on the same side are connected if they share even one point, and not if there's any gap, however small.
2. The two sides connect only through a plated hole or a listed wire.
3. Every pad is in exactly one group, and two pads share a group only if a chain of copper joins them, and always if one does.
4. No short is missed, and every chain that I'm shown really runs from one net to another.
5. No break is missed, each is shown at its nearest place, and making the bridges that I'm shown joins the whole net.
6. A board with a mistake in its files is never passed as good.
