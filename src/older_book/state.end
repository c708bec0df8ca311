
4111195094 7541 10 2 5071
