1. 2027-01-07 13:13 UTC  New tank 1P, with a capacity of 900,000 kg
    1P holds 0 kg (0 coastal, 0 exchanged, 0 fresh)
2. 2027-01-07 13:13 UTC  New tank 1S, with a capacity of 900,000 kg
    1S holds 0 kg (0 coastal, 0 exchanged, 0 fresh)
3. 2026-12-20 11:00 UTC  Uptake of 200,003 kg into 1P at Santos
    entered 2027-01-07 13:13 UTC
    took up 200,003 kg (200,003 coastal, 0 exchanged, 0 fresh)
    1P holds 200,003 kg (200,003 coastal, 0 exchanged, 0 fresh)
4. 2027-01-07 13:13 UTC  Uptake of 100,001 kg from the generator into 1P at Santos
    took up 100,001 kg (0 coastal, 0 exchanged, 100,001 fresh)
    1P holds 300,004 kg (200,003 coastal, 0 exchanged, 100,001 fresh)
5. 2027-01-07 13:13 UTC  Exchange of 77,777 kg in 1P at 10.5 S 30.000001 W, depth 4,200 m
    replaced 77,776 kg (51,851 coastal, 0 exchanged, 25,925 fresh)
    1P holds 300,004 kg (148,152 coastal, 77,776 exchanged, 74,076 fresh)
6. 2027-01-07 13:13 UTC  Transfer of 100,000 kg from 1P to 1S
    moved 99,998 kg (49,383 coastal, 25,924 exchanged, 24,691 fresh)
    1P holds 200,006 kg (98,769 coastal, 51,852 exchanged, 49,385 fresh)
    1S holds 99,998 kg (49,383 coastal, 25,924 exchanged, 24,691 fresh)
7. 2027-01-07 13:13 UTC  Discharge of 33,335 kg from 1S at São Tomé
    released 33,335 kg (16,463 coastal, 8,642 exchanged, 8,230 fresh)
    1S holds 66,663 kg (32,920 coastal, 17,282 exchanged, 16,461 fresh)
    WARNING: this released coastal water that was never exchanged
8. 2027-01-07 13:13 UTC  Transfer of 12,345 kg from 1S to 1P
    moved 12,344 kg (6,096 coastal, 3,200 exchanged, 3,048 fresh)
    1S holds 54,319 kg (26,824 coastal, 14,082 exchanged, 13,413 fresh)
    1P holds 212,350 kg (104,865 coastal, 55,052 exchanged, 52,433 fresh)
9. 2027-01-07 13:13 UTC  Exchange of all the water in 1S at 47.25 N 8 E, depth 300 m
    replaced 54,319 kg (26,824 coastal, 14,082 exchanged, 13,413 fresh)
    1S holds 54,319 kg (0 coastal, 54,319 exchanged, 0 fresh)
10. 2027-01-07 13:13 UTC  Discharge of 1,500 kg from 1S at Hull
    released 1,500 kg (0 coastal, 1,500 exchanged, 0 fresh)
    1S holds 52,819 kg (0 coastal, 52,819 exchanged, 0 fresh)
11. 2027-01-07 13:13 UTC  Transfer of 1 kg from 1P to 1S
    moved 0 kg (0 coastal, 0 exchanged, 0 fresh)
    1P holds 212,350 kg (104,865 coastal, 55,052 exchanged, 52,433 fresh)
    1S holds 52,819 kg (0 coastal, 52,819 exchanged, 0 fresh)
12. 2027-01-07 13:13 UTC  Exchange of 2 kg in 1P at 0 N 0 E, depth 1 m
    replaced 0 kg (0 coastal, 0 exchanged, 0 fresh)
    1P holds 212,350 kg (104,865 coastal, 55,052 exchanged, 52,433 fresh)
13. 2027-01-07 13:13 UTC  Exchange of all the water in 1S at 90 S 180 E, depth 9,223,372,036,854,775,807 m
    replaced 52,819 kg (0 coastal, 52,819 exchanged, 0 fresh)
    1S holds 52,819 kg (0 coastal, 52,819 exchanged, 0 fresh)
14. 0000-01-01 00:00 UTC  Discharge of 1 kg from 1P at Hull
    entered 2027-01-07 13:13 UTC
    released 1 kg (1 coastal, 0 exchanged, 0 fresh)
    1P holds 212,349 kg (104,864 coastal, 55,052 exchanged, 52,433 fresh)
    WARNING: this released coastal water that was never exchanged
15. 9999-12-31 23:59 UTC  Uptake of 1 kg into 1S at 上海
    entered 2027-01-07 13:13 UTC
    took up 1 kg (1 coastal, 0 exchanged, 0 fresh)
    1S holds 52,820 kg (1 coastal, 52,819 exchanged, 0 fresh)
16. 2027-01-07 13:13 UTC  New tank 1p, with a capacity of 1 kg
    1p holds 0 kg (0 coastal, 0 exchanged, 0 fresh)
17. 2027-01-07 13:13 UTC  New tank 1P , with a capacity of 1 kg
    1P  holds 0 kg (0 coastal, 0 exchanged, 0 fresh)
18. 2027-01-07 13:13 UTC  Uptake of 1 kg into 1p at Santos
    took up 1 kg (1 coastal, 0 exchanged, 0 fresh)
    1p holds 1 kg (1 coastal, 0 exchanged, 0 fresh)
19. 2027-01-07 13:13 UTC  Discharge of 1 kg from 1p at Santos
    released 1 kg (1 coastal, 0 exchanged, 0 fresh)
    1p holds 0 kg (0 coastal, 0 exchanged, 0 fresh)
    WARNING: this released coastal water that was never exchanged
20. 2027-01-07 13:13 UTC  New tank Huge A, with a capacity of 1,000,000,000,000,000,000 kg
    Huge A holds 0 kg (0 coastal, 0 exchanged, 0 fresh)
21. 2027-01-07 13:13 UTC  New tank Huge B, with a capacity of 1,000,000,000,000,000,000 kg
    Huge B holds 0 kg (0 coastal, 0 exchanged, 0 fresh)
22. 2027-01-07 13:13 UTC  Uptake of 999,999,999,999,999,999 kg into Huge A at Santos
    took up 999,999,999,999,999,999 kg (999,999,999,999,999,999 coastal, 0 exchanged, 0 fresh)
    Huge A holds 999,999,999,999,999,999 kg (999,999,999,999,999,999 coastal, 0 exchanged, 0 fresh)
23. 2027-01-07 13:13 UTC  Uptake of 1 kg from the generator into Huge A at Santos
    took up 1 kg (0 coastal, 0 exchanged, 1 fresh)
    Huge A holds 1,000,000,000,000,000,000 kg (999,999,999,999,999,999 coastal, 0 exchanged, 1 fresh)
24. 2027-01-07 13:13 UTC  Transfer of 999,999,999,999,999,999 kg from Huge A to Huge B
    moved 999,999,999,999,999,998 kg (999,999,999,999,999,998 coastal, 0 exchanged, 0 fresh)
    Huge A holds 2 kg (1 coastal, 0 exchanged, 1 fresh)
    Huge B holds 999,999,999,999,999,998 kg (999,999,999,999,999,998 coastal, 0 exchanged, 0 fresh)
25. 2026-12-20 11:00 UTC  Uptake of 200,003 kg into 1P at Santos
    entered 2027-01-07 13:13 UTC
    took up 200,003 kg (200,003 coastal, 0 exchanged, 0 fresh)
    1P holds 412,352 kg (304,867 coastal, 55,052 exchanged, 52,433 fresh)
26. 2027-01-07 13:13 UTC  Uptake of 100,001 kg from the generator into 1P at Santos
    took up 100,001 kg (0 coastal, 0 exchanged, 100,001 fresh)
    1P holds 512,353 kg (304,867 coastal, 55,052 exchanged, 152,434 fresh)
27. 2027-01-07 13:13 UTC  Exchange of 77,777 kg in 1P at 10.5 S 30.000001 W, depth 4,200 m
    replaced 77,776 kg (46,279 coastal, 8,357 exchanged, 23,140 fresh)
    1P holds 512,353 kg (258,588 coastal, 124,471 exchanged, 129,294 fresh)
28. 2027-01-07 13:13 UTC  Transfer of 100,000 kg from 1P to 1S
    moved 99,998 kg (50,470 coastal, 24,293 exchanged, 25,235 fresh)
    1P holds 412,355 kg (208,118 coastal, 100,178 exchanged, 104,059 fresh)
    1S holds 152,818 kg (50,471 coastal, 77,112 exchanged, 25,235 fresh)
29. 2027-01-07 13:13 UTC  Discharge of 33,335 kg from 1S at São Tomé
    released 33,335 kg (11,010 coastal, 16,821 exchanged, 5,504 fresh)
    1S holds 119,483 kg (39,461 coastal, 60,291 exchanged, 19,731 fresh)
    WARNING: this released coastal water that was never exchanged
30. 2027-01-07 13:13 UTC  Transfer of 12,345 kg from 1S to 1P
    moved 12,344 kg (4,077 coastal, 6,229 exchanged, 2,038 fresh)
    1S holds 107,139 kg (35,384 coastal, 54,062 exchanged, 17,693 fresh)
    1P holds 424,699 kg (212,195 coastal, 106,407 exchanged, 106,097 fresh)
31. 2027-01-07 13:13 UTC  Exchange of all the water in 1S at 47.25 N 8 E, depth 300 m
    replaced 107,139 kg (35,384 coastal, 54,062 exchanged, 17,693 fresh)
    1S holds 107,139 kg (0 coastal, 107,139 exchanged, 0 fresh)
32. 2027-01-07 13:13 UTC  Discharge of 1,500 kg from 1S at Hull
    released 1,500 kg (0 coastal, 1,500 exchanged, 0 fresh)
    1S holds 105,639 kg (0 coastal, 105,639 exchanged, 0 fresh)
