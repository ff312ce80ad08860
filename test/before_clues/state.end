
2610737009 15311 25 2 4922
