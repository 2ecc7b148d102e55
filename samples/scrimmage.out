Period        1  2  Final
Harbor Hawks  7  1      8
Ridge Owls    2  2      4

 #  Harbor Hawks    PTS   FG   3P   FT  OR  REB  AST  STL  BLK  TO  PF  TF  +/-
 4  Ada Okafor *      2  1-1  0-0  0-0   0    0    0    0    0   0   0   0   +2
 7  Mei Tanaka *      5  1-1  1-1  2-2   0    0    0    0    0   0   0   0   +4
11  Zoë Laurent *     1  0-0  0-0  1-1   0    1    0    0    0   1   0   0   +4
23  Priya Nair *      0  0-0  0-0  0-0   0    0    0    0    0   0   1   0   +4
32  Jo Whitfield *    0  0-0  0-0  0-0   0    0    0    0    1   0   0   0   +4
12  Sam Rivera        0  0-0  0-0  0-0   0    0    1    0    0   0   0   0   +2
00  Lena Fischer    DNP
    Team              0  0-0  0-0  0-0   0    1    0    0    0   0   0   1    0
    Total             8  2-2  1-1  3-3   0    2    1    0    1   1   1   1  +20

 #  Ridge Owls       PTS   FG   3P   FT  OR  REB  AST  STL  BLK  TO  PF  TF  +/-
 1  Tess Morgan *      0  0-1  0-0  0-0   0    0    1    0    0   0   1   0   -4
 5  Imani Cole *       1  0-1  0-1  1-1   0    0    0    1    0   0   0   0   -4
10  Rosa Delgado *     0  0-0  0-0  0-0   0    0    0    0    0   0   1   0   -4
21  Hana Novak *       0  0-0  0-0  0-0   0    0    0    0    0   0   0   0   -4
44  Bea Lindqvist *    3  1-1  0-0  1-2   1    1    0    0    0   0   0   0   -4
 3  Kit Adeyemi        0  0-0  0-0  0-0   0    0    0    0    0   0   0   0    0
    Team               0  0-0  0-0  0-0   0    0    0    0    0   1   0   0    0
    Total              4  1-3  0-1  2-3   1    1    1    1    0   1   2   0  -20

* starter   OR offensive rebounds   REB all rebounds   DNP did not play
