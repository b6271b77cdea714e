time,language,calls,handle_seconds
09:00,Arabic,6,180
09:00,English,2,210
09:00,French,0.5,240
09:15,Arabic,8,180
09:15,English,3,210
09:15,French,0.5,240
09:30,Arabic,10,180
09:30,English,3,210
09:30,French,0.5,240
09:45,Arabic,12,180
09:45,English,4,210
09:45,French,0.5,240
10:00,Arabic,16,180
10:00,English,5,210
10:00,French,0.5,240
10:15,Arabic,18,180
10:15,English,5,210
10:15,French,0.5,240
10:30,Arabic,14,180
10:30,English,4,210
10:30,French,0.5,240
10:45,Arabic,12,180
10:45,English,4,210
10:45,French,0.5,240
11:00,Arabic,14,180
11:00,English,4,210
11:00,French,1.5,240
11:15,Arabic,20,180
11:15,English,5,210
11:15,French,1.5,240
11:30,Arabic,24,180
11:30,English,6,210
11:30,French,1.5,240
11:45,Arabic,22,180
11:45,English,6,210
11:45,French,1.5,240
12:00,Arabic,14,180
12:00,English,5,210
12:00,French,0.5,240
12:15,Arabic,12,180
12:15,English,4,210
12:15,French,0.5,240
12:30,Arabic,14,180
12:30,English,5,210
12:30,French,0.5,240
12:45,Arabic,18,180
12:45,English,6,210
12:45,French,0.5,240
13:00,Arabic,24,180
13:00,English,8,210
13:00,French,1.5,240
13:15,Arabic,27,180
13:15,English,9,210
13:15,French,1.5,240
13:30,Arabic,26,180
13:30,English,9,210
13:30,French,1.5,240
13:45,Arabic,22,180
13:45,English,8,210
13:45,French,1.5,240
14:00,Arabic,16,180
14:00,English,6,210
14:00,French,0.5,240
14:15,Arabic,12,180
14:15,English,5,210
14:15,French,0.5,240
14:30,Arabic,11,180
14:30,English,5,210
14:30,French,0.5,240
14:45,Arabic,14,180
14:45,English,6,210
14:45,French,0.5,240
15:00,Arabic,18,180
15:00,English,8,210
15:00,French,0.5,240
15:15,Arabic,14,180
15:15,English,6,210
15:15,French,0.5,240
15:30,Arabic,13,180
15:30,English,6,210
15:30,French,0.5,240
15:45,Arabic,16,180
15:45,English,7,210
15:45,French,0.5,240
16:00,Arabic,20,180
16:00,English,9,210
16:00,French,0.5,240
16:15,Arabic,22,180
16:15,English,9,210
16:15,French,0.5,240
16:30,Arabic,18,180
16:30,English,8,210
16:30,French,0.5,240
16:45,Arabic,14,180
16:45,English,6,210
16:45,French,0.5,240
17:00,Arabic,6,180
17:00,English,2,210
17:00,French,0.5,240
17:15,Arabic,5,180
17:15,English,2,210
17:15,French,0.5,240
17:30,Arabic,4,180
17:30,English,1,210
17:30,French,0.5,240
17:45,Arabic,3,180
17:45,English,1,210
17:45,French,0.5,240
