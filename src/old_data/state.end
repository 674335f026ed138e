
3377086703 2818 9 2 1476
