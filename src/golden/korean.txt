cycle 1234     clarity 37.2%, longest skip 5  <- chosen
cycle 1243     clarity 37.2%, longest skip 5
cycle 1324     clarity 26.3%, longest skip 5
pairs 1234     clarity 24.8%, longest skip 3
pairs 1243     clarity 26.3%, longest skip 5
pairs 1324     clarity 26.3%, longest skip 5
threes 1234    clarity 17.8%, longest skip 3
threes 1243    clarity 17.8%, longest skip 3
threes 1324    clarity 12.1%, longest skip 3
quarters 1234  clarity 25.3%, longest skip 4
quarters 1243  clarity 28.9%, longest skip 5
quarters 1324  clarity 25.3%, longest skip 4
zigzag 1234    clarity 17.8%, longest skip 3
zigzag 1243    clarity 17.8%, longest skip 3
zigzag 1324    clarity 12.1%, longest skip 3
common 1234    clarity 17.8%, longest skip 3
common 1243    clarity 12.1%, longest skip 3
common 1324    clarity 17.8%, longest skip 3

Shaft 1: AEIMQUY
Shaft 2: BFJNRVZ
Shaft 3: CGKOSW 수
Shaft 4: DHLPTX 김 민

Column  1   2  3   4   5  6  7  8   9   10
Letter  김  +  민  수  +  +  +  수  민  +
Shaft   4   1  4   3   2  1  2  3   4   1
Row     D   D  C   B   A  A  B  C   D   D

The phrase is in columns 1-6, and then mirrored. A + marks an added thread.
Thread columns 1-10 (6 times), then 1: 61 threads.
Weave rows 1-10 (6 times): 60 rows.
Follow each row with one of thin yarn (tabby), lifting 1 and 3, then 2 and 4, in turn.
Row A lifts 3 and 4, B lifts 1 and 4, C lifts 1 and 2, D lifts 2 and 3.

Saved draft.svg and cloth.svg in coverlet
