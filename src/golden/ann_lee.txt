cycle 1234     clarity 51.0%, longest skip 7
cycle 1243     clarity 51.0%, longest skip 7
cycle 1324     clarity 51.0%, longest skip 7
pairs 1234     clarity 36.0%, longest skip 9
pairs 1243     clarity 38.6%, longest skip 9
pairs 1324     clarity 24.8%, longest skip 9
threes 1234    clarity 68.0%, longest skip 7
threes 1243    clarity 68.0%, longest skip 7
threes 1324    clarity 64.9%, longest skip 5
quarters 1234  clarity 54.4%, longest skip 5
quarters 1243  clarity 54.4%, longest skip 5
quarters 1324  clarity 74.4%, longest skip 7  <- chosen
zigzag 1234    clarity 48.2%, longest skip 7
zigzag 1243    clarity 62.5%, longest skip 7
zigzag 1324    clarity 70.6%, longest skip 5
common 1234    clarity 42.5%, longest skip 7
common 1243    clarity 54.9%, longest skip 5
common 1324    clarity 41.8%, longest skip 5

Shaft 1: ABCDEFG
Shaft 2: OPQRSTU
Shaft 3: HIJKLMN
Shaft 4: VWXYZ

Column  1  2  3  4  5  6  7  8  9  10  11  12  13  14  15  16  17  18
Letter  A  +  N  +  N  +  L  +  E  +   E   +   E   +   L   +   N   +
Shaft   1  2  3  2  3  4  3  4  1  4   1   4   1   4   3   4   3   2
Row     A  B  B  B  C  C  C  D  D  D   D   D   D   C   C   C   B   B

Column  19  20
Letter  N   +
Shaft   3   2
Row     B   A

The phrase is in columns 1-11, and then mirrored. A + marks an added thread.
Thread columns 1-20 (3 times), then 1: 61 threads.
Weave rows 1-20 (3 times): 60 rows.
Follow each row with one of thin yarn (tabby), lifting 1 and 3, then 2 and 4, in turn.
Row A lifts 3 and 4, B lifts 1 and 4, C lifts 1 and 2, D lifts 2 and 3.

Saved draft.svg and cloth.svg in coverlet
