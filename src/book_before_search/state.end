
3772696067 7818 10 2 5452
