date,cents
2026-03-02,0
2026-03-03,-42000
2026-03-04,0
2026-03-05,0
2026-03-06,-61550
2026-03-09,0
2026-03-10,0
2026-03-11,-38000
2026-03-12,0
2026-03-13,-18450000
