
1225130279 18067 30 2 5568
