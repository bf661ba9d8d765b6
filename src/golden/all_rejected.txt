cycle 1234     rejected: skips 5 threads
cycle 1243     rejected: skips 3 threads
cycle 1324     rejected: skips 5 threads
pairs 1234     rejected: skips 5 threads
pairs 1243     rejected: skips 5 threads
pairs 1324     rejected: skips 3 threads
threes 1234    rejected: skips 5 threads
threes 1243    rejected: skips 5 threads
threes 1324    rejected: skips 3 threads
quarters 1234  rejected: skips 5 threads
quarters 1243  rejected: skips 5 threads
quarters 1324  rejected: skips 5 threads
zigzag 1234    rejected: skips 5 threads
zigzag 1243    rejected: skips 3 threads
zigzag 1324    rejected: skips 5 threads
common 1234    rejected: skips 5 threads
common 1243    rejected: skips 3 threads
common 1324    rejected: skips 5 threads
