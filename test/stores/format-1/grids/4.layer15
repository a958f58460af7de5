€