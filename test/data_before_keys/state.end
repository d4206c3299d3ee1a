
4245289141 2734 6 2 2205
