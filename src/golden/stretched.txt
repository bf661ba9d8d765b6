cycle 1234     clarity 31.9%, longest skip 7
cycle 1243     clarity 36.5%, longest skip 5
cycle 1324     clarity 36.5%, longest skip 5
pairs 1234     clarity 26.3%, longest skip 5
pairs 1243     clarity 38.5%, longest skip 5
pairs 1324     clarity 16.2%, longest skip 5
threes 1234    clarity 53.2%, longest skip 5  <- chosen
threes 1243    clarity 53.2%, longest skip 5
threes 1324    clarity 36.5%, longest skip 5
quarters 1234  clarity 22.6%, longest skip 7
quarters 1243  clarity 22.6%, longest skip 7
quarters 1324  clarity 25.6%, longest skip 3
zigzag 1234    clarity 25.6%, longest skip 3
zigzag 1243    clarity 22.6%, longest skip 7
zigzag 1324    clarity 22.6%, longest skip 7
common 1234    clarity 53.2%, longest skip 5
common 1243    clarity 53.2%, longest skip 5
common 1324    clarity 36.5%, longest skip 5

Shaft 1: ABCMNOYZ
Shaft 2: DEFPQR
Shaft 3: GHISTU م‎ ح‎
Shaft 4: JKLVWX د‎

Column  1  2  3  4  5  6  7  8  9  10  11  12  13  14
Letter  م‎  +  ح‎  +  م‎  د‎  +  +  +  د‎   م‎   +   ح‎   +
Shaft   3  2  3  4  3  4  1  2  1  4   3   4   3   2
Row     B  B  C  C  C  D  A  A  D  C   C   C   B   B

The phrase is in columns 1-8, and then mirrored. A + marks an added thread.
Thread columns 13-14, then 1-14 (4 times), then 1-3: 61 threads.
Weave rows 13-14, then 1-14 (4 times), then 1-2: 60 rows.
Follow each row with one of thin yarn (tabby), lifting 1 and 3, then 2 and 4, in turn.
Row A lifts 3 and 4, B lifts 1 and 4, C lifts 1 and 2, D lifts 2 and 3.

Saved draft.svg and cloth.svg in coverlet
