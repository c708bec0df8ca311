
1249293760 13697 22 2 5519
