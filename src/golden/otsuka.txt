cycle 1234     clarity 17.8%, longest skip 3
cycle 1243     clarity 12.1%, longest skip 3
cycle 1324     clarity 17.8%, longest skip 3
pairs 1234     clarity 17.8%, longest skip 3
pairs 1243     clarity 17.8%, longest skip 3
pairs 1324     clarity 12.1%, longest skip 3
threes 1234    clarity 17.8%, longest skip 3
threes 1243    clarity 17.8%, longest skip 3
threes 1324    clarity 12.1%, longest skip 3
quarters 1234  clarity 26.3%, longest skip 5  <- chosen
quarters 1243  clarity 26.3%, longest skip 5
quarters 1324  clarity 26.3%, longest skip 5
zigzag 1234    clarity 17.8%, longest skip 3
zigzag 1243    clarity 12.1%, longest skip 3
zigzag 1324    clarity 17.8%, longest skip 3
common 1234    clarity 12.1%, longest skip 3
common 1243    clarity 17.8%, longest skip 3
common 1324    clarity 17.8%, longest skip 3

Shaft 1: ABCDEFG
Shaft 2: HIJKLMN 大 塚
Shaft 3: OPQRSTU
Shaft 4: VWXYZ

Column  1   2  3   4  5  6  7   8
Letter  大  +  塚  +  +  +  塚  +
Shaft   2   3  2   1  4  1  2   3
Row     B   B  A   D  D  A  B   B

The phrase is in columns 1-5, and then mirrored. A + marks an added thread.
Thread columns 7-8, then 1-8 (7 times), then 1-3: 61 threads.
Weave rows 7-8, then 1-8 (7 times), then 1-2: 60 rows.
Follow each row with one of thin yarn (tabby), lifting 1 and 3, then 2 and 4, in turn.
Row A lifts 3 and 4, B lifts 1 and 4, C lifts 1 and 2, D lifts 2 and 3.

Saved draft.svg and cloth.svg in coverlet
