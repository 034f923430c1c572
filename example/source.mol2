@<TRIPOS>MOLECULE
Methanol in salt water, as one program lists it
14 9 5
SMALL
NO_CHARGES

@<TRIPOS>ATOM
 1 OW    3.000  0.000  0.000 O.3  1 HOH
 2 HW1   3.957  0.000  0.000 H    1 HOH
 3 HW2   2.760  0.927  0.000 H    1 HOH
 4 C1    0.000  0.000  0.000 C.3  2 MOH
 5 H11  -0.363  1.028  0.000 H    2 MOH
 6 H12  -0.363 -0.514  0.890 H    2 MOH
 7 H13  -0.363 -0.514 -0.890 H    2 MOH
 8 O1    0.000  0.000  1.430 O.3  2 MOH
 9 HO1   0.905  0.000  1.750 H    2 MOH
10 OW    0.000  3.000  0.000 O.3  3 HOH
11 HW1   0.957  3.000  0.000 H    3 HOH
12 HW2  -0.240  3.927  0.000 H    3 HOH
13 NA    5.000  5.000  5.000 Na   4 NA
14 CL   -5.000 -5.000 -5.000 Cl   5 CL
@<TRIPOS>BOND
1  1  2 1
2  1  3 1
3  4  5 1
4  4  6 1
5  4  7 1
6  4  8 1
7  8  9 1
8 10 11 1
9 10 12 1
