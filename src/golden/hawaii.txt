cycle 1234     clarity 58.3%, longest skip 5
cycle 1243     clarity 22.8%, longest skip 5
cycle 1324     clarity 15.1%, longest skip 5
pairs 1234     clarity 24.1%, longest skip 9
pairs 1243     clarity 44.6%, longest skip 5
pairs 1324     clarity 39.9%, longest skip 7
threes 1234    clarity 52.6%, longest skip 7
threes 1243    clarity 43.1%, longest skip 5
threes 1324    clarity 37.2%, longest skip 3
quarters 1234  clarity 34.7%, longest skip 5
quarters 1243  clarity 51.2%, longest skip 5
quarters 1324  clarity 67.1%, longest skip 5  <- chosen
zigzag 1234    clarity 61.3%, longest skip 5
zigzag 1243    clarity 37.3%, longest skip 9
zigzag 1324    clarity 48.3%, longest skip 9
common 1234    clarity 55.7%, longest skip 7
common 1243    clarity 50.5%, longest skip 7
common 1324    clarity 67.0%, longest skip 4

Shaft 1: ABCDEFG
Shaft 2: OPQRSTU
Shaft 3: HIJKLMN ʻ
Shaft 4: VWXYZ

Column  1  2  3  4  5  6  7  8  9  10  11  12  13  14  15  16  17  18
Letter  H  +  A  W  A  +  I  +  ʻ  +   I   +   ʻ   +   I   +   A   W
Shaft   3  2  1  4  1  4  3  4  3  2   3   2   3   4   3   4   1   4
Row     B  A  D  D  D  C  C  C  B  B   B   B   C   C   C   D   D   D

Column  19  20
Letter  A   +
Shaft   1   2
Row     A   B

The phrase is in columns 1-11, and then mirrored. A + marks an added thread.
Thread columns 1-20 (6 times), then 1: 121 threads.
Weave rows 1-20 (6 times): 120 rows.
Follow each row with one of thin yarn (tabby), lifting 1 and 3, then 2 and 4, in turn.
Row A lifts 3 and 4, B lifts 1 and 4, C lifts 1 and 2, D lifts 2 and 3.

Saved draft.svg and cloth.svg in coverlet
