31
