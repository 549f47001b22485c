1. Remove top line from 7,1.4 to 7,4.7 (example/copper.txt:19)
    touches GND at 7,1.3
    touches D0 at 7,4.8
2. Bridge D1 on the top, across a gap of 0.6:
    from 11.2,9 on top line from 4,9 to 11,9 (example/copper.txt:16)
    to 11.8,9 on top line from 12,9 to 20,9 (example/copper.txt:17)

Repair plan: 1 cut and 1 bridge.
