@<TRIPOS>MOLECULE
The same system without its water, as another program lists it
8 5 3
SMALL
NO_CHARGES

@<TRIPOS>ATOM
1 OG   0 0 0 O.3 1 MEOH
2 HG1  0 0 0 H   1 MEOH
3 CB   0 0 0 C.3 1 MEOH
4 HB1  0 0 0 H   1 MEOH
5 HB2  0 0 0 H   1 MEOH
6 HB3  0 0 0 H   1 MEOH
7 CLA  0 0 0 Cl  2 CLA
8 SOD  0 0 0 Na  3 SOD
@<TRIPOS>BOND
1 1 2 1
2 1 3 1
3 3 4 1
4 3 5 1
5 3 6 1
