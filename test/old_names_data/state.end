
3426654101 8835 16 2 4978
