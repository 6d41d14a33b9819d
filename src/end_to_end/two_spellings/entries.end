
1949331226 1479 10 1 15
