m3/s   headgate      upper check   lower check   near farm   far farm  spilled m3
06:00  The gates are opened.
07:00  1.40 free     1.16 free     0.00 clear         0.13       0.00           0
08:00  1.40 free     1.25 free     0.00 clear         0.15       0.00           0
09:00  1.40 free     1.25 free     0.00 clear         0.15       0.00           0
10:00  1.40 free     1.25 free     0.88 clear         0.15       0.00           0
11:00  1.40 free     1.25 free     1.09 clear         0.15       0.00           0
12:00  1.40 free     1.25 free     1.17 clear         0.15       0.45           0
13:00  1.40 free     1.25 free     1.20 clear         0.15       0.49           0
14:00  1.40 free     1.25 free     1.23 clear         0.15       0.50           0
15:00  1.40 free     1.25 free     1.24 clear         0.15       0.51           0
16:00  1.40 free     1.25 free     1.25 clear         0.15       0.51           0
17:00  1.40 free     1.25 free     1.25 clear         0.15       0.51           0
17:00  The upper check is shut.
18:00  1.00 drowned  0.00 closed   1.13 clear         0.30       0.51         194
19:00  1.03 drowned  0.00 closed   0.80 clear         0.30       0.50        2874
20:00  1.03 drowned  0.00 closed   0.55 clear         0.30       0.48        5497
21:00  1.03 drowned  0.00 closed   0.37 clear         0.30       0.45        8119
22:00  1.03 drowned  0.00 closed   0.24 clear         0.30       0.42       10741
23:00  1.03 drowned  0.00 closed   0.15 clear         0.30       0.38       13364
Of 78506 m3 supplied, 12440 is stored, 31689 was delivered, 13364 spilled and 21013 passed on.
