Lalbaug Market (commercial): 93.4 dB in 240.00 measured minutes, 150.00 of them above the limit
Period     From              Until             Level  Loudest  Loudest at        Limit  Minutes above  Period's verdict
day        2026-09-25 21:30  2026-09-25 22:00   96.4     96.4  2026-09-25 21:30   65.0          30.00  too little data
extension  2026-09-25 22:00  2026-09-25 23:30   96.4     96.4  2026-09-25 22:00   75.0          90.00  OVER
night      2026-09-26 01:00  2026-09-26 01:30   72.0     72.0  2026-09-26 01:00   55.0          30.00  too little data

Shivaji Park (residential): 48.5 dB in 890.00 measured minutes, 170.00 of them above the limit
Period     From              Until             Level  Loudest  Loudest at        Limit  Minutes above  Period's verdict
extension  2026-09-25 22:00  2026-09-25 22:20   57.5     57.5  2026-09-25 22:00   55.0          20.00  within
night      2026-09-26 00:00  2026-09-26 00:30   52.0     52.0  2026-09-26 00:00   45.0          30.00  within
night      2026-11-08 22:00  2026-11-09 00:00   53.0     53.0  2026-11-08 22:00   45.0         120.00  OVER

KEM Hospital (silence): 43.2 dB in 480.00 measured minutes, 120.00 of them above the limit
Period  From              Until             Level  Loudest  Loudest at        Limit  Minutes above  Period's verdict
night   2026-09-25 22:00  2026-09-26 00:00   48.0     48.0  2026-09-25 22:00   40.0         120.00  OVER
