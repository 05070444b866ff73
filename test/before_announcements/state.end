
1518022626 24371 35 2 4996
