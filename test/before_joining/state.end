
1863782082 21159 36 2 5085
