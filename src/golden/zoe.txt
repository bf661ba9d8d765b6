cycle 1234     clarity 68.8%, longest skip 5
cycle 1243     clarity 62.8%, longest skip 9
cycle 1324     clarity 55.4%, longest skip 4
pairs 1234     clarity 63.5%, longest skip 5
pairs 1243     clarity 78.6%, longest skip 9
pairs 1324     clarity 78.2%, longest skip 5
threes 1234    clarity 60.4%, longest skip 7
threes 1243    clarity 60.4%, longest skip 7
threes 1324    clarity 83.2%, longest skip 7  <- chosen
quarters 1234  clarity 83.1%, longest skip 9
quarters 1243  clarity 55.4%, longest skip 7
quarters 1324  clarity 62.0%, longest skip 6
zigzag 1234    clarity 65.0%, longest skip 6
zigzag 1243    clarity 68.8%, longest skip 5
zigzag 1324    clarity 46.0%, longest skip 6
common 1234    clarity 72.6%, longest skip 7
common 1243    clarity 68.1%, longest skip 6
common 1324    clarity 68.1%, longest skip 5

Shaft 1: ABCMNOYZ 2 0
Shaft 2: GHISTU
Shaft 3: DEFPQR Ë
Shaft 4: JKLVWX Ø

Column  1  2  3  4  5  6  7  8  9  10  11  12  13  14  15  16  17  18
Letter  Z  +  O  +  Ë  S  +  Ø  R  +   E   +   N   +   N   +   O   +
Shaft   1  2  1  2  3  2  3  4  3  4   3   4   1   4   1   2   1   2
Row     A  A  A  B  B  B  C  C  C  C   C   D   D   D   A   A   A   B

Column  19  20  21  22  23  24  25  26  27  28  29  30  31  32  33  34  35  36
Letter  Ë   L   2   +   0   +   0   +   2   +   0   +   0   +   2   L   Ë   +
Shaft   3   4   1   4   1   4   1   2   1   2   1   4   1   4   1   4   3   2
Row     C   D   D   D   D   D   A   A   A   A   D   D   D   D   D   C   B   A

Column  37  38  39  40  41  42  43  44  45  46  47  48  49  50  51  52
Letter  O   +   N   +   N   +   E   +   R   Ø   +   S   Ë   +   O   +
Shaft   1   2   1   4   1   4   3   4   3   4   3   2   3   2   1   2
Row     A   A   D   D   D   C   C   C   C   C   B   B   B   A   A   A

The phrase is in columns 1-27, and then mirrored. A + marks an added thread.
Thread columns 37-52, then 1-52 (4 times), then 1-17: 241 threads.
Weave rows 37-52, then 1-52 (4 times), then 1-16: 240 rows.
Follow each row with one of thin yarn (tabby), lifting 1 and 3, then 2 and 4, in turn.
Row A lifts 3 and 4, B lifts 1 and 4, C lifts 1 and 2, D lifts 2 and 3.

Saved draft.svg and cloth.svg in coverlet
