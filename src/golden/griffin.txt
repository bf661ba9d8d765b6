cycle 1234     clarity 15.1%, longest skip 5
cycle 1243     clarity 22.8%, longest skip 5
cycle 1324     clarity 58.3%, longest skip 5
pairs 1234     clarity 67.0%, longest skip 4
pairs 1243     clarity 55.1%, longest skip 5
pairs 1324     clarity 38.5%, longest skip 7
threes 1234    clarity 28.3%, longest skip 7
threes 1243    clarity 61.4%, longest skip 5
threes 1324    clarity 21.1%, longest skip 7
quarters 1234  clarity 40.7%, longest skip 5
quarters 1243  clarity 40.7%, longest skip 5
quarters 1324  clarity 68.6%, longest skip 7  <- chosen
zigzag 1234    clarity 15.1%, longest skip 5
zigzag 1243    clarity 58.3%, longest skip 5
zigzag 1324    clarity 22.8%, longest skip 5
common 1234    clarity 35.3%, longest skip 5
common 1243    clarity 66.3%, longest skip 5
common 1324    clarity 44.0%, longest skip 5

Shaft 1: ABCDEFG
Shaft 2: OPQRSTU
Shaft 3: HIJKLMN
Shaft 4: VWXYZ

Column  1  2  3  4  5  6  7  8  9  10  11  12  13  14  15  16  17  18
Letter  G  R  I  +  F  +  F  +  I  +   N   +   I   +   F   +   F   +
Shaft   1  2  3  2  1  4  1  4  3  4   3   4   3   4   1   4   1   2
Row     A  B  B  A  D  D  D  C  C  C   C   C   C   D   D   D   A   B

Column  19  20
Letter  I   R
Shaft   3   2
Row     B   A

The phrase is in columns 1-11, and then mirrored. A + marks an added thread.
Thread columns 1-20 (6 times), then 1: 121 threads.
Weave rows 1-20 (6 times): 120 rows.
Follow each row with one of thin yarn (tabby), lifting 1 and 3, then 2 and 4, in turn.
Row A lifts 3 and 4, B lifts 1 and 4, C lifts 1 and 2, D lifts 2 and 3.

Saved draft.svg and cloth.svg in coverlet
