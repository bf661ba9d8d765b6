cycle 1234     clarity 25.0%, longest skip 9
cycle 1243     clarity 38.5%, longest skip 9
cycle 1324     clarity 38.5%, longest skip 9
pairs 1234     clarity 77.9%, longest skip 7
pairs 1243     clarity 71.5%, longest skip 7
pairs 1324     clarity 71.5%, longest skip 7  <- chosen
threes 1234    clarity 50.7%, longest skip 7
threes 1243    clarity 50.7%, longest skip 7
threes 1324    clarity 56.7%, longest skip 5
quarters 1234  clarity 49.3%, longest skip 5
quarters 1243  clarity 24.0%, longest skip 5
quarters 1324  clarity 69.8%, longest skip 7
zigzag 1234    clarity 67.4%, longest skip 5
zigzag 1243    clarity 68.3%, longest skip 7
zigzag 1324    clarity 61.3%, longest skip 7
common 1234    clarity 50.7%, longest skip 7
common 1243    clarity 27.4%, longest skip 5
common 1324    clarity 28.2%, longest skip 5

Shaft 1: ABIJQRYZ
Shaft 2: EFMNUV
Shaft 3: CDKLST
Shaft 4: GHOPWX

Column  1  2  3  4  5  6  7  8  9  10  11  12  13  14  15  16  17  18
Letter  M  A  +  R  +  Y  +  L  E  +   E   +   E   L   +   Y   +   R
Shaft   2  1  2  1  4  1  4  3  2  3   2   3   2   3   4   1   4   1
Row     A  A  A  D  D  D  C  B  B  B   B   B   B   C   D   D   D   A

Column  19  20
Letter  +   A
Shaft   2   1
Row     A   A

The phrase is in columns 1-11, and then mirrored. A + marks an added thread.
Thread a border on shafts 4 1 2 3, in turn: 9 added threads.
Thread columns 20, then 1-20 (7 times), then 1-2: 143 threads.
Thread a border on shafts 4 3 2 1, in turn: 9 added threads.
Weave a border of rows D A B C, in turn: 9 rows.
Weave rows 20, then 1-20 (5 times), then 1: 102 rows.
Weave a border of rows D C B A, in turn: 9 rows.
Follow each row with one of thin yarn (tabby), lifting 1 and 3, then 2 and 4, in turn.
Row A lifts 3 and 4, B lifts 1 and 4, C lifts 1 and 2, D lifts 2 and 3.

Size on the loom: 8.1 by 6.0 in.
Heddles on shafts 1 to 4: 48, 47, 32, 34.
Warp: 161 threads of 43 in, 193 yd.
Pattern yarn and tabby: 30 yd of each.

Saved draft.svg and cloth.svg in coverlet
