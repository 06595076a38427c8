13
