Harbor Hawks  7
Ridge Owls    2

 #  Harbor Hawks    PTS   FG   3P   FT  PF  +/-
 4  Ada Okafor *      2  1-1  0-0  0-0   0   +2
 7  Mei Tanaka *      5  1-1  1-1  2-2   0   +5
11  Zoë Laurent *     0  0-0  0-0  0-0   0   +5
23  Priya Nair *      0  0-0  0-0  0-0   0   +5
32  Jo Whitfield *    0  0-0  0-0  0-0   0   +5
12  Sam Rivera        0  0-0  0-0  0-0   0   +3
00  Lena Fischer    DNP
    Total             7  2-2  1-1  2-2   0  +25

 #  Ridge Owls       PTS   FG   3P   FT  PF  +/-
 1  Tess Morgan *      0  0-1  0-0  0-0   0   -5
 5  Imani Cole *       0  0-1  0-1  0-0   0   -5
10  Rosa Delgado *     0  0-0  0-0  0-0   1   -5
21  Hana Novak *       0  0-0  0-0  0-0   0   -5
44  Bea Lindqvist *    2  1-1  0-0  0-0   0   -5
 3  Kit Adeyemi      DNP
    Total              2  1-3  0-1  0-0   1  -25

* starter
