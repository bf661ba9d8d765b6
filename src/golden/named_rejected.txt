cycle 1234     rejected: skips 5 threads
cycle 1243     clarity 23.1%, longest skip 3
cycle 1324     rejected: skips 5 threads
pairs 1234     rejected: skips 5 threads
pairs 1243     rejected: skips 5 threads
pairs 1324     clarity 23.1%, longest skip 3
threes 1234    rejected: skips 5 threads
threes 1243    rejected: skips 5 threads
threes 1324    clarity 23.1%, longest skip 3
quarters 1234  rejected: skips 5 threads
quarters 1243  rejected: skips 5 threads
quarters 1324  rejected: skips 5 threads
zigzag 1234    rejected: skips 5 threads
zigzag 1243    clarity 23.1%, longest skip 3
zigzag 1324    rejected: skips 5 threads
common 1234    rejected: skips 5 threads
common 1243    clarity 23.1%, longest skip 3
common 1324    rejected: skips 5 threads
