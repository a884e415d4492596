
2610503833 11211 17 2 5499
