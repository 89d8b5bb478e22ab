start,end
2026-03-02 07:40,2026-03-02 11:00
