agent,languages,start,end,pinned,prayers
Mona Adel,Arabic;English,09:00,17:00,,12:02;14:53
Omar Farouk,Arabic,09:00,17:00,,12:02;14:53
Nour Hassan,Arabic,09:00,17:00,13:00-13:30,
Youssef Kamal,Arabic,09:00,17:00,,12:02
Mina Girgis,Arabic;French,09:00,17:00,,
Salma Tarek,Arabic,09:00,17:00,,
Karim Nabil,Arabic;English,09:00,17:00,,
Mariam Samir,English,09:00,17:00,10:30-10:45,
Hana Mostafa,English,09:00,17:00,,14:53
Laila Fouad,French,09:00,17:00,,
Ahmed Saleh,Arabic,10:00,18:00,,12:02;14:53;17:12
Dina Magdy,Arabic,10:00,18:00,,
Sherif Amin,Arabic;English,10:00,18:00,,14:53;17:12
Yara Wagdy,English;French,10:00,18:00,,
Tamer Lotfy,Arabic,11:00,18:00,,
Rania Ezzat,English,12:00,18:00,,
