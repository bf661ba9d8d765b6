cycle 1234     clarity 69.3%, longest skip 9
cycle 1243     clarity 68.9%, longest skip 9
cycle 1324     clarity 62.1%, longest skip 5
pairs 1234     clarity 55.1%, longest skip 5
pairs 1243     clarity 60.2%, longest skip 7
pairs 1324     clarity 63.3%, longest skip 6
threes 1234    clarity 35.4%, longest skip 5
threes 1243    clarity 49.3%, longest skip 5
threes 1324    clarity 76.3%, longest skip 5
quarters 1234  clarity 51.6%, longest skip 5
quarters 1243  clarity 38.9%, longest skip 6
quarters 1324  clarity 43.4%, longest skip 9
zigzag 1234    clarity 47.0%, longest skip 7
zigzag 1243    clarity 65.9%, longest skip 5
zigzag 1324    clarity 40.1%, longest skip 5
common 1234    clarity 96.1%, longest skip 7  <- chosen
common 1243    clarity 61.4%, longest skip 7
common 1324    clarity 89.7%, longest skip 7

Shaft 1: EGIQRUV
Shaft 2: DKMNTYZ
Shaft 3: AJLPSW
Shaft 4: BCFHOX

Column  1  2  3  4  5  6  7  8  9  10  11  12  13  14  15  16  17  18
Letter  A  D  A  O  +  B  R  +  I  +   E   N   E   +   I   +   R   B
Shaft   3  2  3  4  3  4  1  4  1  2   1   2   1   2   1   4   1   4
Row     B  B  C  C  C  D  D  D  A  A   A   A   A   A   D   D   D   C

Column  19  20  21  22
Letter  +   O   A   D
Shaft   3   4   3   2
Row     C   C   B   B

The phrase is in columns 1-12, and then mirrored. A + marks an added thread.
Thread columns 18-22, then 1-22 (5 times), then 1-6: 121 threads.
Weave rows 18-22, then 1-22 (5 times), then 1-5: 120 rows.
Follow each row with one of thin yarn (tabby), lifting 1 and 3, then 2 and 4, in turn.
Row A lifts 3 and 4, B lifts 1 and 4, C lifts 1 and 2, D lifts 2 and 3.

Saved draft.svg and cloth.svg in coverlet
