?