cycle 1234     clarity 39.8%, longest skip 5
cycle 1243     clarity 60.6%, longest skip 8
cycle 1324     clarity 73.1%, longest skip 8
pairs 1234     clarity 71.7%, longest skip 6
pairs 1243     clarity 50.3%, longest skip 5
pairs 1324     clarity 38.6%, longest skip 7
threes 1234    clarity 56.4%, longest skip 9
threes 1243    clarity 52.2%, longest skip 7
threes 1324    clarity 66.4%, longest skip 7
quarters 1234  clarity 54.5%, longest skip 5
quarters 1243  clarity 27.6%, longest skip 5
quarters 1324  clarity 60.7%, longest skip 7
zigzag 1234    clarity 52.5%, longest skip 5
zigzag 1243    clarity 55.6%, longest skip 6
zigzag 1324    clarity 74.6%, longest skip 7
common 1234    clarity 78.8%, longest skip 6
common 1243    clarity 83.1%, longest skip 9  <- chosen
common 1324    clarity 79.0%, longest skip 6

Shaft 1: EGIQRUV
Shaft 2: DKMNTYZ
Shaft 3: BCFHOX 1 5 2
Shaft 4: AJLPSW 9

Column  1  2  3  4  5  6  7  8  9  10  11  12  13  14  15  16  17  18
Letter  M  +  A  R  +  G  A  R  +  E   T   +   A   +   N   +   N   1
Shaft   2  1  4  1  4  1  4  1  2  1   2   3   4   3   2   3   2   3
Row     A  D  D  D  D  D  D  A  A  A   B   C   C   B   B   B   B   C

Column  19  20  21  22  23  24  25  26  27  28  29  30  31  32  33  34  35  36
Letter  9   5   +   2   +   5   9   1   N   +   N   +   A   +   T   E   +   R
Shaft   4   3   4   3   4   3   4   3   2   3   2   3   4   3   2   1   2   1
Row     C   C   C   C   C   C   C   B   B   B   B   C   C   B   A   A   A   D

Column  37  38  39  40  41  42
Letter  A   G   +   R   A   +
Shaft   4   1   4   1   4   1
Row     D   D   D   D   D   A

The phrase is in columns 1-22, and then mirrored. A + marks an added thread.
Thread a border on shafts 1 2 3 4, in turn: 12 added threads.
Thread columns 34-42, then 1-42 (7 times), then 1-10: 313 threads.
Thread a border on shafts 4 3 2 1, in turn: 12 added threads.
Weave a border of rows A D C B, in turn: 12 rows.
Weave rows 1-42 (28 times): 1176 rows.
Weave a border of rows B C D A, in turn: 12 rows.
Follow each row with one of thin yarn (tabby), lifting 1 and 3, then 2 and 4, in turn.
Row A lifts 3 and 4, B lifts 1 and 4, C lifts 1 and 2, D lifts 2 and 3.

Size on the loom: 14.0 by 50.0 in.
Heddles on shafts 1 to 4: 86, 72, 83, 96.
Warp: 337 threads of 91 in, 852 yd.
Pattern yarn and tabby: 515 yd of each.

Saved draft.svg and cloth.svg in coverlet
