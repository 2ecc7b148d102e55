Harbor Hawks  5
Ridge Owls    2

 #  Harbor Hawks    PTS   FG   3P  +/-
 4  Ada Okafor *      2  1-1  0-0    0
 7  Mei Tanaka *      3  1-1  1-1   +3
11  Zoë Laurent *     0  0-0  0-0   +3
23  Priya Nair *      0  0-0  0-0   +3
32  Jo Whitfield *    0  0-0  0-0   +3
12  Sam Rivera        0  0-0  0-0   +3
00  Lena Fischer    DNP
    Total             5  2-2  1-1  +15

 #  Ridge Owls       PTS   FG   3P  +/-
 1  Tess Morgan *      0  0-0  0-0   -3
 5  Imani Cole *       0  0-1  0-1   -3
10  Rosa Delgado *     0  0-0  0-0   -3
21  Hana Novak *       0  0-0  0-0   -3
44  Bea Lindqvist *    2  1-1  0-0   -3
 3  Kit Adeyemi      DNP
    Total              2  1-2  0-1  -15

* starter
