date,cents
2026-03-02,-412550
2026-03-03,183000
2026-03-04,-1275025
2026-03-05,-96040
2026-03-06,640000
2026-03-09,-2210000
2026-03-10,-358075
2026-03-11,91200
2026-03-12,-730010
2026-03-13,-1544300
