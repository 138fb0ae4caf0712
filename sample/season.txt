CYCLONE 202607 001 2027010400
90000 13140 21760 31090 32120 33100 34070 51040 52050 53040 54030 61000 62000 63000 64000
90012 13153 21778 32140 61020 62025 63020 64015
90024 13168 21796
90036 15186 21783 31110
90048 15205 21765 =

CYCLONE 202607 002 2027010406
90000 13147 21771
90012 13161 21791 32150 61020 62030 63020 64015
90024 15178 21788
90036 15196 21768 31110
90048 15218 21752 =

CYCLONE 202607 003 2027010412
90000 13153 21783 32140 61020 62030 63020 64015
90012 15166 21796 33080
90024 15181 21774 62060
90036 15197 21752 52070
90048 15216 21733 =

CYCLONE 202607 004 2027010418
90000 13159 21795
90012 15171 21783 33070
90024 15186 21760 32///
90036 15202 21738
90048 15221 21719 32120 =
