
2821754571 7895 10 2 5222
