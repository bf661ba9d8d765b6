cycle 1234     clarity 26.3%, longest skip 5
cycle 1243     clarity 37.0%, longest skip 5
cycle 1324     clarity 39.4%, longest skip 4
pairs 1234     clarity 39.4%, longest skip 4
pairs 1243     clarity 37.0%, longest skip 5
pairs 1324     clarity 26.3%, longest skip 5
threes 1234    clarity 53.4%, longest skip 5  <- chosen
threes 1243    clarity 36.5%, longest skip 5
threes 1324    clarity 53.2%, longest skip 5
quarters 1234  clarity 25.6%, longest skip 3
quarters 1243  clarity 37.2%, longest skip 5
quarters 1324  clarity 37.2%, longest skip 5
zigzag 1234    clarity 18.8%, longest skip 9
zigzag 1243    clarity 34.7%, longest skip 3
zigzag 1324    clarity 18.8%, longest skip 9
common 1234    clarity 25.6%, longest skip 3
common 1243    clarity 37.2%, longest skip 5
common 1324    clarity 37.2%, longest skip 5

Shaft 1: ABCMNOYZ 年
Shaft 2: DEFPQR 七
Shaft 3: GHISTU
Shaft 4: JKLVWX 二 〇

Column  1   2  3   4  5   6  7   8   9   10  11  12  13  14
Letter  二  +  〇  +  二  +  七  年  七  +   二  +   〇  +
Shaft   4   3  4   1  4   1  2   1   2   1   4   1   4   3
Row     C   C  D   D  D   A  A   A   A   D   D   D   C   C

The phrase is in columns 1-8, and then mirrored. A + marks an added thread.
Thread columns 13-14, then 1-14 (4 times), then 1-3: 61 threads.
Weave rows 13-14, then 1-14 (4 times), then 1-2: 60 rows.
Follow each row with one of thin yarn (tabby), lifting 1 and 3, then 2 and 4, in turn.
Row A lifts 3 and 4, B lifts 1 and 4, C lifts 1 and 2, D lifts 2 and 3.

Saved draft.svg and cloth.svg in coverlet
