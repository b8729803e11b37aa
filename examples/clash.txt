Message 1: vessel L'ETOILE, voyage 014E, from NLRTM to GBFXT

Bays are seen from astern, with port on the left. Cells show tonnes.
[12] 20 ft   <12> 30 ft or more, in both its bays   ?12? length in doubt   XXXX clash

Bay 001
      04   02   01   03
  82   .    .  <13>   .
deck ===================
  04   .    .  <26>   .
  02   .  [20] [21]   .

Bay 003
      04   02   01   03
  82 [ 4]   .  XXXX   .
deck ===================
  04   .    .  <26>   .
  02   .    .  [23]   .

Position  Container    Type  Length      kg  From   To     Note
0010102   EXLU2000010  22G1   20 ft  21,400  NLRTM  SGSIN
0010202   EXLU2000026  22G1   20 ft  19,850  NLRTM  SGSIN
0020104   EXLU4000046  42G1   40 ft  26,200  NLRTM  SGSIN
0020182   EXLU4000051  45G1   40 ft  12,600  NLRTM  GBFXT
0030102   EXLU2000031  22G1   20 ft  23,000  NLRTM  SGSIN
0030182   EXLU2000073  22G1   20 ft   8,300  NLRTM  GBFXT
0030482   EXLU2000068  22G1   20 ft   4,100  NLRTM  GBFXT

7 units listed, 0 not placed. Known weights total 115,450 kg.
Segments not read: BGM (1), DTM (2), RFF (7)

error: segment 50: clash in 0030182: EXLU4000051 (40 ft at 0020182) and EXLU2000073 (20 ft at 0030182)
INVALID: 1 error, 0 warnings
