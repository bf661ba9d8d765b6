cycle 1234     rejected: needs a width of 43
cycle 1243     rejected: needs a width of 49
cycle 1324     rejected: needs a width of 51
pairs 1234     rejected: needs a width of 51
pairs 1243     rejected: needs a width of 51
pairs 1324     rejected: needs a width of 49
threes 1234    rejected: needs a width of 51
threes 1243    rejected: needs a width of 49
threes 1324    rejected: needs a width of 51
quarters 1234  rejected: needs a width of 51
quarters 1243  rejected: needs a width of 51
quarters 1324  rejected: needs a width of 49
zigzag 1234    rejected: needs a width of 43
zigzag 1243    rejected: needs a width of 53
zigzag 1324    rejected: needs a width of 47
common 1234    rejected: needs a width of 47
common 1243    rejected: needs a width of 45
common 1324    rejected: needs a width of 47
