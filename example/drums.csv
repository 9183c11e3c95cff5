site,start,seconds,level
Shivaji Park,2026-09-25 23:59:30,90,70
Shivaji Park,2026-09-26 02:00,30,60
Shivaji Park,2026-09-26 02:00:30,10,44
Shivaji Park,2026-09-26 02:00:40,25,62
