site,start,seconds,level
Lalbaug Market,2026-09-25 21:30,7200,96.4
Lalbaug Market,2026-09-25 23:30,7200,72.0
Shivaji Park,2026-09-25 22:00,1200,57.5
Shivaji Park,2026-09-25 22:20,600,
Shivaji Park,2026-09-25 22:30,7200,52.0
Shivaji Park,2026-09-26 00:30,19800,41.3
Shivaji Park,2026-11-08 22:00,7200,53.0
Shivaji Park,2026-11-09 00:00,18000,42.0
KEM Hospital,2026-09-25 22:00,7200,48.0
KEM Hospital,2026-09-26 00:00,21600,38.5
