cycle 1234     clarity 26.5%, longest skip 5
cycle 1243     clarity 24.4%, longest skip 3
cycle 1324     clarity 26.5%, longest skip 5
pairs 1234     clarity 26.5%, longest skip 5
pairs 1243     clarity 26.5%, longest skip 5
pairs 1324     clarity 24.4%, longest skip 3
threes 1234    clarity 26.5%, longest skip 5
threes 1243    clarity 26.5%, longest skip 5
threes 1324    clarity 24.4%, longest skip 3
quarters 1234  clarity 37.5%, longest skip 5  <- chosen
quarters 1243  clarity 37.5%, longest skip 5
quarters 1324  clarity 37.5%, longest skip 5
zigzag 1234    clarity 26.5%, longest skip 5
zigzag 1243    clarity 24.4%, longest skip 3
zigzag 1324    clarity 26.5%, longest skip 5
common 1234    clarity 26.5%, longest skip 5
common 1243    clarity 24.4%, longest skip 3
common 1324    clarity 26.5%, longest skip 5

Shaft 1: ABCDEFG
Shaft 2: HIJKLMN
Shaft 3: OPQRSTU
Shaft 4: VWXYZ

Column  1  2  3  4  5  6  7  8  9  10  11  12
Letter  A  +  D  +  A  +  +  +  A  +   D   +
Shaft   1  2  1  4  1  4  3  4  1  4   1   2
Row     A  A  D  D  D  C  C  D  D  D   A   A

The phrase is in columns 1-7, and then mirrored. A + marks an added thread.
Thread a border on shafts 4 1 2 3, in turn: 5 added threads.
Thread columns 1-12 (4 times), then 1-2: 50 threads.
Thread a border on shafts 3 4 1 2, in turn: 5 added threads.
Weave a border of rows D A B C, in turn: 5 rows.
Weave rows 1-12 (4 times), then 1: 49 rows.
Weave a border of rows B C D A, in turn: 5 rows.
Follow each row with one of thin yarn (tabby), lifting 1 and 3, then 2 and 4, in turn.
Row A lifts 3 and 4, B lifts 1 and 4, C lifts 1 and 2, D lifts 2 and 3.

Saved draft.svg and cloth.svg in coverlet
