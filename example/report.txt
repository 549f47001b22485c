Group 1 (GND, D0): J1.1 J1.2 U1.1 U1.2
Group 2 (D1): J1.3
Group 3 (D1): U1.3

Short between GND and D0:
  top pad J1.1 from 0,0 to 4,2 (example/copper.txt:2)
    touches at 4,1
  top line from 4,1 to 20,1 (example/copper.txt:9)
    touches at 7,1.3
  top line from 7,1.4 to 7,4.7 (example/copper.txt:19)
    touches at 7,4.8
  top line from 4,5 to 8,5 (example/copper.txt:11)
    touches at 4,5
  top pad J1.2 from 0,4 to 4,6 (example/copper.txt:3)

Net D1 is broken into 2 pieces:
  Piece 1: J1.3
  Piece 2: U1.3
  Bridge pieces 1 and 2 on the top, across a gap of 0.6:
    from 11.2,9 on top line from 4,9 to 11,9 (example/copper.txt:16)
    to 11.8,9 on top line from 12,9 to 20,9 (example/copper.txt:17)

6 pads in 3 groups, checked against 3 nets: 1 short and 1 break.
