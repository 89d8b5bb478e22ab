time,temperature,logger_clock
2026-03-02 07:00,5,
2026-03-02 12:15,6.5,2000-01-01 01:10
2026-03-02 16:30,5,
