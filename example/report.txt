Lalbaug Market (commercial): 93.4 dB in 240.00 measured minutes, 150.00 of them above the limit
Period     From              Until             Measured  Level  Limit  Minutes above  Verdict
day        2026-09-25 06:00  2026-09-25 22:00        3%   96.4   65.0          30.00  too little data
extension  2026-09-25 22:00  2026-09-26 01:00      100%   93.4   75.0          90.00  OVER
night      2026-09-26 01:00  2026-09-26 06:00       10%   72.0   55.0          30.00  too little data

Shivaji Park (residential): 48.5 dB in 890.00 measured minutes, 170.00 of them above the limit
Period      From              Until             Measured  Level  Limit  Minutes above  Verdict
extension   2026-09-25 22:00  2026-09-26 00:00       91%   53.7   55.0          20.00  within
night       2026-09-26 00:00  2026-09-26 06:00      100%   44.1   45.0          30.00  within
87 periods  2026-09-26 06:00  2026-11-08 22:00        0%      -      -              -  too little data
night       2026-11-08 22:00  2026-11-09 06:00       87%   48.3   45.0         120.00  OVER

KEM Hospital (silence): 43.2 dB in 480.00 measured minutes, 120.00 of them above the limit
Period  From              Until             Measured  Level  Limit  Minutes above  Verdict
night   2026-09-25 22:00  2026-09-26 06:00      100%   43.2   40.0         120.00  OVER

Extensions in 2026: 2 of 2 used
Night of 2026-09-19  granted             Gauri Visarjan
Night of 2026-09-25  granted             Anant Chaturdashi
Night of 2026-11-08  REFUSED, none left  Diwali
