site,start,seconds,level
KEM Hospital,2026-09-25 22:00,14700,38
KEM Hospital,2026-09-26 02:00,14400,44
