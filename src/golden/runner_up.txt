cycle 1234     clarity 25.5%, longest skip 4
cycle 1243     clarity 25.5%, longest skip 4
cycle 1324     clarity 53.5%, longest skip 5
pairs 1234     clarity 25.0%, longest skip 7
pairs 1243     clarity 38.6%, longest skip 7
pairs 1324     clarity 38.5%, longest skip 7
threes 1234    clarity 37.3%, longest skip 4
threes 1243    clarity 12.4%, longest skip 3
threes 1324    clarity 23.3%, longest skip 5
quarters 1234  clarity 44.1%, longest skip 5
quarters 1243  clarity 14.0%, longest skip 7
quarters 1324  clarity 22.2%, longest skip 7
zigzag 1234    clarity 52.0%, longest skip 5  <- chosen
zigzag 1243    clarity 52.0%, longest skip 5
zigzag 1324    clarity 44.4%, longest skip 7
common 1234    clarity 47.6%, longest skip 7
common 1243    clarity 16.1%, longest skip 5
common 1324    clarity 37.6%, longest skip 5

Shaft 1: AGMSY
Shaft 2: BFHLNRTXZ
Shaft 3: CEIKOQUW
Shaft 4: DJPV

Column  1  2  3  4  5  6  7  8  9  10  11  12  13  14
Letter  S  +  A  R  A  H  +  +  +  H   A   R   A   +
Shaft   1  4  1  2  1  2  3  4  3  2   1   2   1   4
Row     D  D  A  A  A  B  C  C  B  A   A   A   D   D

The phrase is in columns 1-8, and then mirrored. A + marks an added thread.
Thread columns 1-14 (24 times), then 1: 337 threads.
Weave rows 1-14 (24 times): 336 rows.
Follow each row with one of thin yarn (tabby), lifting 1 and 3, then 2 and 4, in turn.
Row A lifts 3 and 4, B lifts 1 and 4, C lifts 1 and 2, D lifts 2 and 3.

Saved draft.svg and cloth.svg in coverlet
