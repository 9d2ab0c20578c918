
19440988 3401 8 2 2545
