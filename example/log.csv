start,end,kind,mm
2026-07-02 04:00,2026-07-02 12:00,watering,42
2026-07-13 15:00,2026-07-13 16:00,rain,0.5
2026-07-22 03:00,2026-07-22 11:00,watering,40
2026-07-29 18:00,2026-07-30 08:00,watering,84
2026-08-06 13:00,2026-08-06 18:00,rain,17
