
434248434 10239 15 2 5491
