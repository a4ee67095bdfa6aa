
3027138032 18328 25 2 5019
