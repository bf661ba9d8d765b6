cycle 1234     clarity 58.3%, longest skip 5  <- chosen
cycle 1243     clarity 32.9%, longest skip 4
cycle 1324     clarity 24.1%, longest skip 4
pairs 1234     clarity 27.8%, longest skip 9
pairs 1243     clarity 48.3%, longest skip 9
pairs 1324     clarity 63.9%, longest skip 4
threes 1234    clarity 31.7%, longest skip 7
threes 1243    clarity 31.7%, longest skip 7
threes 1324    clarity 39.9%, longest skip 7
quarters 1234  clarity 45.9%, longest skip 5
quarters 1243  clarity 33.4%, longest skip 5
quarters 1324  clarity 43.6%, longest skip 9
zigzag 1234    clarity 61.0%, longest skip 7
zigzag 1243    clarity 55.0%, longest skip 4
zigzag 1324    clarity 39.9%, longest skip 7
common 1234    clarity 48.8%, longest skip 4
common 1243    clarity 44.9%, longest skip 5
common 1324    clarity 59.0%, longest skip 4

Shaft 1: AEIMQUY Ë 0
Shaft 2: BFJNRVZ
Shaft 3: CGKOSW 2
Shaft 4: DHLPTX

Column  1  2  3  4  5  6  7  8  9  10  11  12  13  14  15  16  17  18
Letter  Z  O  +  Ë  +  2  +  0  +  0   +   2   +   0   +   0   +   2
Shaft   2  3  2  1  2  3  4  1  4  1   4   3   4   1   4   1   4   3
Row     B  B  A  A  B  C  D  D  D  D   C   C   D   D   D   D   C   B

Column  19  20  21  22
Letter  +   Ë   +   O
Shaft   2   1   2   3
Row     A   A   B   B

The phrase is in columns 1-12, and then mirrored. A + marks an added thread.
Thread columns 18-22, then 1-22 (5 times), then 1-6: 121 threads.
Weave rows 18-22, then 1-22 (5 times), then 1-5: 120 rows.
Follow each row with one of thin yarn (tabby), lifting 1 and 3, then 2 and 4, in turn.
Row A lifts 3 and 4, B lifts 1 and 4, C lifts 1 and 2, D lifts 2 and 3.

Saved draft.svg and cloth.svg in coverlet
