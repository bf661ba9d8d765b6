cycle 1234     clarity 48.7%, longest skip 7
cycle 1243     clarity 42.5%, longest skip 7
cycle 1324     clarity 24.8%, longest skip 5
pairs 1234     clarity 53.4%, longest skip 5
pairs 1243     clarity 64.9%, longest skip 5
pairs 1324     clarity 67.0%, longest skip 5  <- chosen
threes 1234    clarity 53.7%, longest skip 5
threes 1243    clarity 41.8%, longest skip 7
threes 1324    clarity 53.2%, longest skip 5
quarters 1234  clarity 60.0%, longest skip 4
quarters 1243  clarity 51.6%, longest skip 7
quarters 1324  clarity 39.1%, longest skip 7
zigzag 1234    clarity 35.0%, longest skip 4
zigzag 1243    clarity 32.2%, longest skip 7
zigzag 1324    clarity 39.3%, longest skip 4
common 1234    clarity 44.4%, longest skip 4
common 1243    clarity 53.2%, longest skip 5
common 1324    clarity 53.2%, longest skip 5

Shaft 1: ABIJQRYZ ፲ ፱ ፻
Shaft 2: EFMNUV ላ
Shaft 3: CDKLST
Shaft 4: GHOPWX ሰ ም

Column  1  2  3  4  5  6  7  8  9  10  11  12  13  14  15  16  17  18
Letter  ሰ  +  ላ  +  ም  ፲  +  ፱  +  ፻   +   ፱   +   ፲   ም   +   ላ   +
Shaft   4  3  2  3  4  1  4  1  2  1   2   1   4   1   4   3   2   3
Row     C  B  B  C  D  D  D  A  A  A   A   D   D   D   C   B   B   C

The phrase is in columns 1-10, and then mirrored. A + marks an added thread.
Thread columns 16-18, then 1-18 (3 times), then 1-4: 61 threads.
Weave rows 16-18, then 1-18 (3 times), then 1-3: 60 rows.
Follow each row with one of thin yarn (tabby), lifting 1 and 3, then 2 and 4, in turn.
Row A lifts 3 and 4, B lifts 1 and 4, C lifts 1 and 2, D lifts 2 and 3.

Saved draft.svg and cloth.svg in coverlet
