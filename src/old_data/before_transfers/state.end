
3910977445 13470 24 2 5491
