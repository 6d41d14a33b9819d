
4280124895 1477 10 1 15
