cycle 1234     clarity 34.9%, longest skip 9
cycle 1243     clarity 42.9%, longest skip 9
cycle 1324     clarity 71.2%, longest skip 5
pairs 1234     clarity 75.0%, longest skip 5
pairs 1243     clarity 51.8%, longest skip 9
pairs 1324     clarity 66.3%, longest skip 9
threes 1234    clarity 67.1%, longest skip 5
threes 1243    clarity 63.4%, longest skip 5
threes 1324    clarity 66.5%, longest skip 5
quarters 1234  clarity 54.7%, longest skip 5
quarters 1243  clarity 61.4%, longest skip 7
quarters 1324  clarity 62.7%, longest skip 5
zigzag 1234    clarity 66.3%, longest skip 5
zigzag 1243    clarity 65.3%, longest skip 9
zigzag 1324    clarity 96.1%, longest skip 5  <- chosen
common 1234    clarity 22.9%, longest skip 9
common 1243    clarity 29.2%, longest skip 9
common 1324    clarity 47.6%, longest skip 6

Shaft 1: AGMSY
Shaft 2: CEIKOQUW
Shaft 3: BFHLNRTXZ
Shaft 4: DJPV

Column  1  2  3  4  5  6  7  8  9  10  11  12  13  14  15  16  17  18
Letter  H  E  N  +  R  +  Y  V  +  I   +   I   +   I   +   I   +   I
Shaft   3  2  3  4  3  4  1  4  1  2   1   2   3   2   3   2   1   2
Row     B  B  C  C  C  D  D  D  A  A   A   B   B   B   B   A   A   A

Column  19  20  21  22  23  24  25  26
Letter  +   V   Y   +   R   +   N   E
Shaft   1   4   1   4   3   4   3   2
Row     D   D   D   C   C   C   B   B

The phrase is in columns 1-14, and then mirrored. A + marks an added thread.
Thread columns 19-26, then 1-26 (4 times), then 1-9: 121 threads.
Weave rows 19-26, then 1-26 (4 times), then 1-8: 120 rows.
Follow each row with one of thin yarn (tabby), lifting 1 and 3, then 2 and 4, in turn.
Row A lifts 3 and 4, B lifts 1 and 4, C lifts 1 and 2, D lifts 2 and 3.

Saved draft.svg and cloth.svg in coverlet
