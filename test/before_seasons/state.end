
3963766984 8097 17 2 4730
