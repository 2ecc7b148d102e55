# A short scrimmage that uses every kind of entry but clock, end and limit.
H = Harbor Hawks
H4 = Ada Okafor
H7 = Mei Tanaka
H11 = Zoë Laurent
H23 = Priya Nair
H32 = Jo Whitfield
H12 = Sam Rivera
H00 = Lena Fischer

A = Ridge Owls
A1 = Tess Morgan
A5 = Imani Cole
A10 = Rosa Delgado
A21 = Hana Novak
A44 = Bea Lindqvist
A3 = Kit Adeyemi

five H4 H7 H11 H23 H32
five A1 A5 A10 A21 A44

H4 2+
A5 3-
A44 reb
A44 2+ A1
H11 to A5
A to
A10 foul 2
H7 ft+
H12 for H4      # H4 still gets the plus-minus for the second free throw.
H7 ft+
A1 2- H32
H reb
H7 3+ H12

period 2
H23 foul 2
A3 for A21      # A3 is on court for the technical, but wasn't for the first foul.
H tech 1
A5 tf+
A44 ft+
A44 ft-
H11 reb
A1 foul 1+1
H11 ft+
H ftx           # H11 stepped over the line before shooting.
