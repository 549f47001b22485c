# A corner of a memory card, in millimetres, with both sides as seen from the top.
rect J1.1 top 0,0 4,2
rect J1.2 top 0,4 4,6
rect J1.3 top 0,8 4,10
pad U1.1 top 20,1 1.6
pad U1.2 top 20,5 1.6
pad U1.3 top 20,9 1.6

line top 4,1 20,1 0.6

line top 4,5 8,5 0.4
hole 8,5 0.8
line bottom 8,5 20,5 0.4
hole 20,5 0.8

line top 4,9 11,9 0.4  # corroded here
line top 12,9 20,9 0.4

line top 7,1.4 7,4.7 0.2  # a scratch, or a whisker of solder?
