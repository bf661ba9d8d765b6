cycle 1234     clarity 18.1%, longest skip 3
cycle 1243     clarity 18.1%, longest skip 3
cycle 1324     clarity 11.9%, longest skip 3
pairs 1234     clarity 11.9%, longest skip 3
pairs 1243     clarity 18.1%, longest skip 3
pairs 1324     clarity 18.1%, longest skip 3
threes 1234    clarity 18.1%, longest skip 3
threes 1243    clarity 18.1%, longest skip 3
threes 1324    clarity 11.9%, longest skip 3
quarters 1234  clarity 35.9%, longest skip 5  <- chosen
quarters 1243  clarity 35.9%, longest skip 5
quarters 1324  clarity 25.6%, longest skip 5
zigzag 1234    clarity 25.0%, longest skip 4
zigzag 1243    clarity 25.0%, longest skip 4
zigzag 1324    clarity 26.7%, longest skip 5
common 1234    clarity 18.1%, longest skip 3
common 1243    clarity 18.1%, longest skip 3
common 1324    clarity 11.9%, longest skip 3

Shaft 1: ABCDEFG
Shaft 2: HIJKLMN
Shaft 3: OPQRSTU ש‎ ר‎
Shaft 4: VWXYZ ה‎

Column  1  2  3  4  5  6  7  8  9  10
Letter  ש‎  +  ר‎  ה‎  +  +  +  ה‎  ר‎  +
Shaft   3  2  3  4  1  2  1  4  3  2
Row     B  B  C  D  A  A  D  C  B  B

The phrase is in columns 1-6, and then mirrored. A + marks an added thread.
Thread columns 1-10 (4 times), then 1: 41 threads.
Weave rows 1-10 (4 times): 40 rows.
Follow each row with one of thin yarn (tabby), lifting 1 and 3, then 2 and 4, in turn.
Row A lifts 3 and 4, B lifts 1 and 4, C lifts 1 and 2, D lifts 2 and 3.

Saved draft.svg and cloth.svg in coverlet
