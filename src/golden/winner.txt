cycle 1234     clarity 41.3%, longest skip 5
cycle 1243     clarity 57.6%, longest skip 7
cycle 1324     clarity 51.3%, longest skip 5
pairs 1234     clarity 61.2%, longest skip 5
pairs 1243     clarity 65.0%, longest skip 6
pairs 1324     clarity 56.9%, longest skip 5
threes 1234    clarity 92.5%, longest skip 7  <- chosen
threes 1243    clarity 70.3%, longest skip 7
threes 1324    clarity 82.2%, longest skip 7
quarters 1234  clarity 62.1%, longest skip 5
quarters 1243  clarity 55.0%, longest skip 4
quarters 1324  clarity 74.0%, longest skip 4
zigzag 1234    clarity 18.5%, longest skip 7
zigzag 1243    clarity 53.3%, longest skip 7
zigzag 1324    clarity 29.4%, longest skip 7
common 1234    clarity 23.1%, longest skip 3
common 1243    clarity 49.3%, longest skip 5
common 1324    clarity 75.2%, longest skip 7

Shaft 1: ABCMNOYZ
Shaft 2: DEFPQR
Shaft 3: GHISTU
Shaft 4: JKLVWX

Column  1  2  3  4  5  6  7  8  9  10  11  12  13  14  15  16  17  18
Letter  E  +  L  I  +  Z  +  A  +  B   E   T   +   H   +   T   E   B
Shaft   2  3  4  3  4  1  4  1  2  1   2   3   2   3   2   3   2   1
Row     B  C  C  C  D  D  D  A  A  A   B   B   B   B   B   B   A   A

Column  19  20  21  22  23  24  25  26
Letter  +   A   +   Z   +   I   L   +
Shaft   2   1   4   1   4   3   4   3
Row     A   D   D   D   C   C   C   B

The phrase is in columns 1-14, and then mirrored. A + marks an added thread.
Thread columns 19-26, then 1-26 (4 times), then 1-9: 121 threads.
Weave rows 19-26, then 1-26 (4 times), then 1-8: 120 rows.
Follow each row with one of thin yarn (tabby), lifting 1 and 3, then 2 and 4, in turn.
Row A lifts 3 and 4, B lifts 1 and 4, C lifts 1 and 2, D lifts 2 and 3.

Saved draft.svg and cloth.svg in coverlet
