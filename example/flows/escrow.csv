date,cents
2026-03-02,120000
2026-03-03,0
2026-03-04,-85000
2026-03-05,0
2026-03-06,240000
2026-03-09,-310000
2026-03-10,0
2026-03-11,0
2026-03-12,55000
2026-03-13,-20000
