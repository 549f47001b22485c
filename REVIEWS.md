# Reviews

## 2027-01-07, at e5a282d
One bug was found, and it's one of speed. No answer broke the written rules.

### What was tried
- About 180,000 random boards of up to 21 shapes, with and without `--repair`, against a separate model in exact fractions. They had many ties and tangents, and sizes from a millionth up to the largest number allowed. Groups, chains, contact points, bridges, cuts, every kind of warning and the exit codes all agreed.
- Odd numbers and names, comments, line endings, byte-order marks and control characters. A file that's empty, cut short, given twice or reached through a link. A folder, the program's own output as input, closed streams and a full disk.
- Large boards: solid, striped and hatched planes with no clearance, sizes in the wrong unit, lost holes, no copper, both sides traced as one, fine arcs and 67,500 wrong wires. Each took under 3 seconds, apart from the bug below.

### Bug: minutes of work when many nets are broken between the same two hatched planes
The board has 2,000 pads and 1,600 lines, none of them slanting. Each side has a hatched plane that's traced with no clearance, both pads of each pin are listed, and the holes were left out. That takes two slips in tracing, so it should be rare.

    awk 'BEGIN {
      for (s = 0; s < 2; s++) {
        side = s ? "bottom" : "top"
        for (i = 0; i < 400; i++)
          printf "line %s 0,%d 399,%d 0.3\nline %s %d,0 %d,399 0.3\n", side, i, i, side, i, i
        for (i = 0; i < 1000; i++)
          printf "pad P%d.%d %s %d,%d 1.6\nnet N%d P%d.%d\n", i, s, side, i % 40 * 10, int(i / 40) * 10, i, i, s
      }
    }' | tmp/main -

- **Right:** the report within a few seconds. The same copper takes 0.2 s with all its pads in one net, and 0.07 s with its holes. README.md gives half a second for 90,000 pads, and only warns of slanting lines and of long or crossing bridges.
- **Seen:** nothing for 166 s, and then the report, with 5,868 shorts and 1,000 breaks. `--repair` takes as long. With 300 lines each way, a similar board took 92 s.

### For the owner to decide
These follow the rules as they're written, but could hurt a volunteer.

1. **Should a pin's second pad have to be listed?** README.md says that the list only needs one of them. Here a GND track touches the bottom pad of a D0 pin:

       pad U1.7 top 0,0 1.6
       pad U1.7b bottom 0,0 1.6
       hole 0,0 0.8
       pad G1 bottom -5,1 1
       pad G2 bottom 5,1 1
       line bottom -5,1 5,1 0.4
       net D0 U1.7
       net GND G1 G2

   The whole plan is "Remove plated hole at 0,0". That leaves U1.7b on GND, and the board then passes with exit code 0, though soldering the pin to its pads brings the short back. With U1.7b listed too, the plan cuts the track and keeps the hole.
2. **Should a bare bridge need room beside it?** One from `pad A1 top 0,0 1` to `pad A2 top 10,0 1` passes 0.001 from another net's `pad G top 5,0.501 1`, and gets no warning. In millimetres, any real wire would touch that pad. The settled four millionths allow for rounding, and not for the wire's width.
3. **Should the usual report warn of bridges that cross?** With one net's pads at 0,0 and 10,0, and another's at 5,-5 and 5,5, all on the top, it shows two bridges and no warning. Making both bare shorts the nets. Only `--repair` looks for crossings.

The open question in NOTES.md was tried too. Of two nets' bridges over one scrap, the later is told to use insulated wire, which is the safe answer.

## 2027-01-07, at 1c915e3
A second look at the same code. No bug was found.

### What was tried
- 2,600 routed boards of up to about 1,700 shapes, each built to match its list and then given lost copper and whiskers. The cuts agreed with a slow model of the rule, and each board matched its list after its plan, counting all that the bare bridges touch. These boards had no rectangles or wires.
- The same boards turned, moved far away and with their sides swapped. Groups, breaks and plans stayed the same. The chains shown for shorts can change, and on 10 boards so did their count. The rules allow that, since one chain can hide another.
- Both the built and the released program, with named pipes, a terminal, non-blocking streams, input that comes a byte at a time, a list replaced during the run, 5,000 files, and odd file names and flags.
- Speed on freehand lines, scanned planes, nested pieces, rings, a line of 300,000 points and unrouted boards. Each took under 7 seconds. Two long pads of different nets on a hatched plane took 0.6 s with 400 lines each way, 9 s with 1,000 and 69 s with 2,000, though a real board is unlikely to have so many.

### For the owner to decide
These follow the rules as they're written, but could hurt a volunteer. The first three would damage a board if the plan were followed.

1. **Should the order of the nets decide whether a whole plane is removed?** Here a cracked D0 track has a whisker to the ground plane on each side of its crack:

       rect top 0,0 100,50
       pad G1 top 10,10 1.6
       pad G2 top 50,40 1.6
       pad G3 top 90,10 1.6
       pad A top 0,52 1.6
       pad B top 100,52 1.6
       line top 0,52 49,52 0.4
       line top 50,52 100,52 0.4
       line top 20,50 20,52 0.05
       line top 80,50 80,52 0.05
       net D0 A B
       net GND G1 G2 G3

   The plan keeps both whiskers, removes the plane, and wires GND up again pad by pad. With 500 pads on the plane, it has 500 bridges. With the last two lines swapped, it removes the two whiskers and bridges the crack.
2. **Should a plan go through the board when a crack could be bridged on one side?**

       pad A top 0,0 1.6
       line top 0,0 9.4,0 0.4
       line top 10,0 20,0 20,5 0.4
       hole 20,5 0.8
       line bottom 20,5 5,5 5,-5 0.4
       pad B bottom 5,-5 1.6
       net D0 A B

   The plan's only step is to bridge "through the board, where they overlap", at 5,0. There's no hole there, so that means drilling through two sound tracks. The usual report also shows the crack of 0.2 on the top, but a plan leaves out alternatives.
3. **Should README.md warn that a slip in the list makes a plan remove good copper?** It only says that a misspelled net can hide a break. Take the first four lines of case 1, with `net GND G1 G2` and `net Gnd G3`. The board is sound, and the plan removes its plane. Likewise, a list that was cut off inside `U1.12`, leaving `U1.1`, got a plan that cut a good track and bridged to the wrong pin.
4. **Should there be a limit on the shorts shown?** This board of 6,000 pins in 1,500 nets has its positions in inches and its sizes in thousandths, so all its pins overlap:

       awk 'BEGIN {
         for (i = 0; i < 6000; i++) {
           at = i % 100 / 10 "," int(i / 100) / 10
           printf "pad P%d top %s 62\npad Q%d bottom %s 62\n", i, at, i, at
           printf "hole %s 32\nnet N%d P%d\n", at, i / 4, i
         }
       }' | tmp/main - | tail -n 1

   It takes about a minute and 6.6 GB of memory, and prints 2.3 GB with 13,491,000 shorts, as does `--repair`. With 2,000 pins, it takes 6 s and prints 250 MB. With the sizes in inches, all 6,000 take 0.04 s.
