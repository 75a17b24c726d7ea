As drawn: 32 rows, 0 misfits
