
2747998001 5743 17 2 4138
