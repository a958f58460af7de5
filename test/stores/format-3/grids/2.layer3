_