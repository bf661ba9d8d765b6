cycle 1234     clarity 36.1%, longest skip 5
cycle 1243     clarity 48.4%, longest skip 5
cycle 1324     clarity 49.4%, longest skip 5
pairs 1234     clarity 34.5%, longest skip 5
pairs 1243     clarity 32.0%, longest skip 5
pairs 1324     clarity 16.3%, longest skip 5
threes 1234    clarity 17.4%, longest skip 5
threes 1243    clarity 42.4%, longest skip 5
threes 1324    clarity 30.4%, longest skip 5
quarters 1234  clarity 50.4%, longest skip 5  <- chosen
quarters 1243  clarity 26.3%, longest skip 3
quarters 1324  clarity 36.7%, longest skip 4
zigzag 1234    clarity 24.0%, longest skip 5
zigzag 1243    clarity 48.4%, longest skip 5
zigzag 1324    clarity 38.8%, longest skip 5
common 1234    clarity 24.0%, longest skip 5
common 1243    clarity 42.3%, longest skip 5
common 1324    clarity 22.6%, longest skip 4

Shaft 1: ABCDEFG
Shaft 2: HIJKLMN
Shaft 3: OPQRSTU
Shaft 4: VWXYZ

Column  1  2  3  4  5  6  7  8  9  10  11  12  13  14
Letter  M  A  +  R  Y  +  J  O  J  +   Y   R   +   A
Shaft   2  1  4  3  4  3  2  3  2  3   4   3   4   1
Row     A  D  C  C  C  B  B  B  B  C   C   C   D   A

The phrase is in columns 1-8, and then mirrored. A + marks an added thread.
Thread columns 10-14, then 1-14 (5 times), then 1-6: 81 threads.
Weave rows 10-14, then 1-14 (5 times), then 1-5: 80 rows.
Follow each row with one of thin yarn (tabby), lifting 1 and 3, then 2 and 4, in turn.
Row A lifts 3 and 4, B lifts 1 and 4, C lifts 1 and 2, D lifts 2 and 3.

Saved draft.svg and cloth.svg in gifts/mary
