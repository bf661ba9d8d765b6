cycle 1234     clarity 28.8%, longest skip 5
cycle 1243     clarity 28.8%, longest skip 5
cycle 1324     clarity 28.8%, longest skip 5
pairs 1234     clarity 37.4%, longest skip 5
pairs 1243     clarity 49.3%, longest skip 5  <- chosen
pairs 1324     clarity 49.3%, longest skip 5
threes 1234    clarity 36.1%, longest skip 7
threes 1243    clarity 36.1%, longest skip 7
threes 1324    clarity 35.8%, longest skip 5
quarters 1234  clarity 24.8%, longest skip 3
quarters 1243  clarity 24.8%, longest skip 3
quarters 1324  clarity 39.1%, longest skip 4
zigzag 1234    clarity 35.8%, longest skip 5
zigzag 1243    clarity 36.1%, longest skip 7
zigzag 1324    clarity 36.1%, longest skip 7
common 1234    clarity 14.5%, longest skip 7
common 1243    clarity 26.5%, longest skip 4
common 1324    clarity 26.5%, longest skip 4

Shaft 1: ABIJQRYZ
Shaft 2: CDKLST
Shaft 3: GHOPWX
Shaft 4: EFMNUV

Column  1  2  3  4  5  6  7  8  9  10  11  12  13  14
Letter  E  +  M  +  M  A  +  +  +  A   M   +   M   +
Shaft   4  3  4  1  4  1  2  3  2  1   4   1   4   3
Row     C  C  D  D  D  A  B  B  A  D   D   D   C   C

The phrase is in columns 1-8, and then mirrored. A + marks an added thread.
Thread a border on shafts 2 1 4 3, in turn: 4 added threads.
Thread columns 9-14, then 1-14 (2 times), then 1-8: 42 threads.
Thread a border on shafts 4 1 2 3, in turn: 4 added threads.
Weave a border of rows C D A B, in turn: 4 rows.
Weave rows 14, then 1: 2 rows.
Weave a border of rows B A D C, in turn: 4 rows.
Follow each row with one of thin yarn (tabby), lifting 1 and 3, then 2 and 4, in turn.
Row A lifts 3 and 4, B lifts 1 and 4, C lifts 1 and 2, D lifts 2 and 3.

Size on the loom: 0.3 by 0.1 in.
Heddles on shafts 1 to 4: 14, 8, 11, 17.
Warp: 50 threads of 37 in, 52 yd.
Pattern yarn and tabby: 1 yd of each.

Saved draft.svg and cloth.svg in coverlet
