time,temperature
2026-03-02 06:00,4.5
2026-03-02 06:30,4.8
2026-03-02 07:00,5.1
2026-03-02 07:30,4.9
2000-01-01 00:00,11.2
2000-01-01 00:30,9.4
2000-01-01 01:00,7.1
2000-01-01 01:30,5.6
2000-01-01 02:00,5.0
2000-01-01 00:00,8.6
2000-01-01 00:30,6.9
2000-01-01 01:30,4.7
2000-01-01 02:00,4.4
