# Reviews

## 2027-01-07, at e5a282d
One bug was found, and it's one of speed. No answer broke the written rules.

### What was tried
- About 180,000 random boards of up to 21 shapes, with and without `--repair`, against a separate model in exact fractions. They had many ties and tangents, and sizes from a millionth up to the largest number allowed. Groups, chains, contact points, bridges, cuts, every kind of warning and the exit codes all agreed.
- Odd numbers and names, comments, line endings, byte-order marks and control characters. A file that's empty, cut short, given twice or reached through a link. A folder, the program's own output as input, closed streams and a full disk.
- Large boards: solid, striped and hatched planes with no clearance, sizes in the wrong unit, lost holes, no copper, both sides traced as one, fine arcs and 67,500 wrong wires. Each took under 3 seconds, apart from the bug below.

### Bug: minutes of work when many nets are broken between the same two hatched planes
The board has 2,000 pads and 1,600 lines, none of them slanting. Each side has a hatched plane that's traced with no clearance, both pads of each pin are listed, and the holes were left out. That takes two slips in tracing, so it should be rare.

    awk 'BEGIN {
      for (s = 0; s < 2; s++) {
        side = s ? "bottom" : "top"
        for (i = 0; i < 400; i++)
          printf "line %s 0,%d 399,%d 0.3\nline %s %d,0 %d,399 0.3\n", side, i, i, side, i, i
        for (i = 0; i < 1000; i++)
          printf "pad P%d.%d %s %d,%d 1.6\nnet N%d P%d.%d\n", i, s, side, i % 40 * 10, int(i / 40) * 10, i, i, s
      }
    }' | tmp/main -

- **Right:** the report within a few seconds. The same copper takes 0.2 s with all its pads in one net, and 0.07 s with its holes. README.md gives half a second for 90,000 pads, and only warns of slanting lines and of long or crossing bridges.
- **Seen:** nothing for 166 s, and then the report, with 5,868 shorts and 1,000 breaks. `--repair` takes as long. With 300 lines each way, a similar board took 92 s.

### For the owner to decide
These follow the rules as they're written, but could hurt a volunteer.

1. **Should a pin's second pad have to be listed?** README.md says that the list only needs one of them. Here a GND track touches the bottom pad of a D0 pin:

       pad U1.7 top 0,0 1.6
       pad U1.7b bottom 0,0 1.6
       hole 0,0 0.8
       pad G1 bottom -5,1 1
       pad G2 bottom 5,1 1
       line bottom -5,1 5,1 0.4
       net D0 U1.7
       net GND G1 G2

   The whole plan is "Remove plated hole at 0,0". That leaves U1.7b on GND, and the board then passes with exit code 0, though soldering the pin to its pads brings the short back. With U1.7b listed too, the plan cuts the track and keeps the hole.
2. **Should a bare bridge need room beside it?** One from `pad A1 top 0,0 1` to `pad A2 top 10,0 1` passes 0.001 from another net's `pad G top 5,0.501 1`, and gets no warning. In millimetres, any real wire would touch that pad. The settled four millionths allow for rounding, and not for the wire's width.
3. **Should the usual report warn of bridges that cross?** With one net's pads at 0,0 and 10,0, and another's at 5,-5 and 5,5, all on the top, it shows two bridges and no warning. Making both bare shorts the nets. Only `--repair` looks for crossings.

The open question in NOTES.md was tried too. Of two nets' bridges over one scrap, the later is told to use insulated wire, which is the safe answer.
