1. 2027-01-07 14:12 UTC  New tank 1P, with a capacity of 900,000 kg
    1P holds 0 kg (0 coastal, 0 exchanged, 0 fresh)
2. 2027-01-07 14:12 UTC  New tank 1S, with a capacity of 900,000 kg
    1S holds 0 kg (0 coastal, 0 exchanged, 0 fresh)
3. 2026-12-20 11:00 UTC  Uptake of 200,003 kg into 1P at Santos
    entered 2027-01-07 14:12 UTC
    took up 200,003 kg (200,003 coastal, 0 exchanged, 0 fresh)
    1P holds 200,003 kg (200,003 coastal, 0 exchanged, 0 fresh)
4. 2027-01-07 14:12 UTC  Uptake of 100,001 kg from the generator into 1P at Santos
    took up 100,001 kg (0 coastal, 0 exchanged, 100,001 fresh)
    1P holds 300,004 kg (200,003 coastal, 0 exchanged, 100,001 fresh)
5. 2027-01-07 14:12 UTC  Exchange of 77,777 kg in 1P at 10.5 S 30.000001 W, depth 4,200 m
    replaced 77,776 kg (51,851 coastal, 0 exchanged, 25,925 fresh)
    1P holds 300,004 kg (148,152 coastal, 77,776 exchanged, 74,076 fresh)
6. 2027-01-07 14:12 UTC  Transfer of 100,000 kg from 1P to 1S
    moved 99,998 kg (49,383 coastal, 25,924 exchanged, 24,691 fresh)
    1P holds 200,006 kg (98,769 coastal, 51,852 exchanged, 49,385 fresh)
    1S holds 99,998 kg (49,383 coastal, 25,924 exchanged, 24,691 fresh)
7. 2027-01-07 14:12 UTC  Discharge of 33,335 kg from 1S at São Tomé
    released 33,335 kg (16,463 coastal, 8,642 exchanged, 8,230 fresh)
    1S holds 66,663 kg (32,920 coastal, 17,282 exchanged, 16,461 fresh)
    WARNING: this released coastal water that was never exchanged
8. 2027-01-07 14:12 UTC  Transfer of 12,345 kg from 1S to 1P
    moved 12,344 kg (6,096 coastal, 3,200 exchanged, 3,048 fresh)
    1S holds 54,319 kg (26,824 coastal, 14,082 exchanged, 13,413 fresh)
    1P holds 212,350 kg (104,865 coastal, 55,052 exchanged, 52,433 fresh)
9. 2027-01-07 14:12 UTC  Exchange of all the water in 1S at 47.25 N 8 E, depth 300 m
    replaced 54,319 kg (26,824 coastal, 14,082 exchanged, 13,413 fresh)
    1S holds 54,319 kg (0 coastal, 54,319 exchanged, 0 fresh)
10. 2027-01-07 14:12 UTC  Discharge of 1,500 kg from 1S at Hull
    released 1,500 kg (0 coastal, 1,500 exchanged, 0 fresh)
    1S holds 52,819 kg (0 coastal, 52,819 exchanged, 0 fresh)
