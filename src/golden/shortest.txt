cycle 1234     clarity 37.0%, longest skip 5
cycle 1243     clarity 55.1%, longest skip 7
cycle 1324     rejected: needs a width of 43
pairs 1234     rejected: needs a width of 43
pairs 1243     rejected: needs a width of 43
pairs 1324     clarity 52.0%, longest skip 6
threes 1234    rejected: needs a width of 43
threes 1243    clarity 67.3%, longest skip 7
threes 1324    rejected: needs a width of 43
quarters 1234  rejected: needs a width of 43
quarters 1243  rejected: needs a width of 43
quarters 1324  clarity 71.1%, longest skip 4
zigzag 1234    clarity 16.9%, longest skip 7
zigzag 1243    rejected: needs a width of 45
zigzag 1324    clarity 27.6%, longest skip 5
common 1234    clarity 23.6%, longest skip 3
common 1243    clarity 48.6%, longest skip 5
common 1324    clarity 74.8%, longest skip 5  <- chosen

Shaft 1: EGIQRUV
Shaft 2: AJLPSW
Shaft 3: DKMNTYZ
Shaft 4: BCFHOX

Column  1  2  3  4  5  6  7  8  9  10  11  12  13  14  15  16  17  18
Letter  E  L  I  +  Z  A  +  B  E  +   T   H   T   +   E   B   +   A
Shaft   1  2  1  2  3  2  3  4  1  4   3   4   3   4   1   4   3   2
Row     A  A  A  B  B  B  C  D  D  C   C   C   C   D   D   C   B   B

Column  19  20  21  22
Letter  Z   +   I   L
Shaft   3   2   1   2
Row     B   A   A   A

The phrase is in columns 1-12, and then mirrored. A + marks an added thread.
Thread a border on shafts 2 1 4 3, in turn: 8 added threads.
Thread columns 22, then 1-22, then 1-2: 25 threads.
Thread a border on shafts 3 4 1 2, in turn: 8 added threads.
Weave a border of rows A D C B, in turn: 8 rows.
Weave rows 22, then 1: 2 rows.
Weave a border of rows B C D A, in turn: 8 rows.
Follow each row with one of thin yarn (tabby), lifting 1 and 3, then 2 and 4, in turn.
Row A lifts 3 and 4, B lifts 1 and 4, C lifts 1 and 2, D lifts 2 and 3.

Saved draft.svg and cloth.svg in coverlet
