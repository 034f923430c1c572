"""The membrane with which a user showed that omitting bonded ions could take minutes and gigabytes.

The search for whole molecules spent the target's few waters on its first choices, and only found
that out hundreds of choices later. That's why it now reviews its earliest ones. How long a search
takes depends on just which molecules each ion has, so this one is kept as it was reported.

Each molecule is one atom. There are 600 lipids of four kinds, 900 waters and 150 calcium ions."""

# Each lipid's element.
_LIPIDS = """
CCCPNPPNCNSSPSPCCPSPSSNNNNCNPNNPNSSPPPSNSSNSPSPSSPSSNPNPSPPSPNSPCPCNCCCPNCNPNNCSCCPPNNCCCCCCCPPNNNCS
CNNCCPCPPSCPSCPSNSNCPCCSNSSPNPPPSCNCPCNNNCSNCNNSCPCNPPSPCNCSSNCCNCCCNNCNCSSPSNNSSCCSNCSPCCPPPPCSCCPN
CSCSSSNCCPCPPCNSNCPSSNPSCPCCCPSNCCSCSPPSNPPSSSSPSNNSPSCCCPNNSCCCNPSNPSNPCNSCPNPNNSNSPNSSCSNSCSPSPSSP
PCNNSSCPSSNCCSNSNCSNPNSNCSSPNSNCPCSCSPSPSCCPNSPNCNSSSPNCPSCPCSSNPSNSPCPPPPPSCNSNCPCNSNPCCCSPNPPCPSPN
SSPSNSNPPNCNSNPNPNNNPSSPPPSPCPPSSNPPSSCNPSNCCPNPCSCPNSPSNPPNSCNNPPNSPPCPNNNCPPCNNCSSPNPCPSNCSSSPCSSS
NSSSCCSNCNCSPSCPCPNNCNSCPSCSNCSNCNCCNCPNNPSCNCNCSNCNSPSNCNNNSNPPSNSNSPPCCSPPSPNSNCCNNNSCNCPSCNNPCNCN
"""

# The molecules that each ion is bonded to, counted from 1. The waters come after the lipids.
_IONS = """
296,414,691,861,784,785,1195 557,537,460,850,750,1172 358,543,1398,1349,1011
591,596,373,1081,1069,1131,1311 248,34,440,169,1280,1307 320,332,507,7,859,1439,943
1050,1401,1288,1243,1218 116,110,64,295,971,1229,887 457,1354,925,1207,646,1074 328,107,133,559,1158
447,1024,690,1315,760 528,1215,1126,678,777,758 318,130,405,638,1454,1298
469,877,611,963,888,682,1144 370,39,1480,1289,1071,1422,1187 650,1459,911,868,860,1294
501,141,184,109,794,1463,773 156,63,490,640,1129 31,121,915,921,1420,815
88,353,510,100,1318,1486,1239 967,1474,1220,605,1219 247,576,87,448,1363,1377,618
350,173,532,1057,1427,1178,1437 349,470,642,999,712 255,204,403,1263,768,1146
275,300,202,1301,1206,1005,1325 1448,1471,1121,1246,1060 384,174,598,1095,1029,659
541,587,337,662,1225,663,1456 639,616,1116,1443,752,1271,1497 395,1323,1063,729,1106
137,211,808,841,614,1245 112,302,1169,721,1164,1222,753 504,479,487,198,1173,1328
444,578,92,433,998,790 336,209,20,473,1281,978,1133 562,44,330,565,1407,1285
287,387,424,503,1440,858 301,143,108,665,867,853,1492 516,801,722,761,874,840,1297
177,506,351,37,1389 38,1460,1076,1256,1303,1241,719 474,965,1110,845,909,1148,961
91,1371,830,821,704 1077,671,636,810,926 421,472,272,1324,825 194,492,161,980,1424,1478,613
347,374,552,1147,1345 59,99,1159,1098,1320,1054 118,1065,1493,746,672 1331,881,1084,1061,1007,1019
303,388,534,1388,1199,895,898 398,1014,1409,697,1350 486,563,397,453,842,1062 49,970,771,1284,780
1080,680,1021,1397,769 446,960,1391,1117,923 242,783,1283,878,890 10,79,1446,1274,1066
266,834,1040,897,1216,1368 708,1373,1421,1052,1287,935,1161 150,283,6,549,606 536,48,1099,1112,893
190,463,176,153,1064,669,1405 56,163,974,1369,703 357,1339,1351,1252,749,1317,1372
193,797,1109,701,1202,655,1272 471,641,803,643,799,1404,1257 149,51,168,1242,879
170,122,560,1,1182,863,851 42,131,189,1436,732,1107 594,69,102,693,958,1089,657
927,774,751,1483,1314 383,178,368,54,995 968,1361,948,976,1253,1006 988,957,1192,1330,1352,1038
225,160,291,240,1209 435,376,324,973,652 499,1227,1156,1250,770,1012
436,251,1183,1025,1049,1441,1487 411,413,451,1217,654 427,1212,1461,1213,1293,931
937,991,928,1135,677,1124,1312 409,356,216,522,1433,1119,1362 547,786,698,626,941
1214,949,765,1226,1233,1359 205,86,43,1132,892,635 381,157,58,250,1396,1406 280,164,445,896,905,907
478,158,1085,1482,1419 529,494,406,540,1090,912,994 258,399,1134,1444,1138,696,865
418,538,461,664,880,1194 1163,754,1122,1355,688 1059,870,837,1113,651,818 982,872,933,1224,1046,1055
1259,1008,1386,1411,1078,1329 1450,951,711,716,1258 592,314,8,432,737 394,310,1118,924,1193,726,1041
420,431,814,1322,1203,913,883 61,1020,1013,1097,1449 425,464,1417,855,681,694,1500
876,731,1070,620,1267 554,1068,623,1299,1452,670,952 154,1376,617,1277,899
135,366,1230,1491,666,1251,1170 294,1094,615,986,1051,725,954 685,992,1498,1018,1332,987
323,595,1108,1210,1171 192,46,1175,748,831,661 249,188,386,1479,807 297,83,372,278,1304
289,1467,1275,1105,629,1102 545,389,1174,1390,1305,809,1236 117,415,1015,1375,1162
390,439,103,3,955,1190,942 171,252,172,972,1357,1276 1279,836,1442,1017,966,764
322,230,1086,936,1364 1282,1150,1485,852,1039 496,183,1186,1139,1476,713,793
166,400,104,1340,1240,1477,919 906,740,1101,1343,1434,742,1336 235,1367,1435,700,1387,1205,660
147,81,1043,1100,989,1344 511,68,743,956,1310,724 105,89,256,231,637 210,945,940,1447,603,1254,1313
90,567,76,524,1382,1166 566,480,232,200,607,1260,1270 535,1489,802,1381,787,717
518,465,1416,1374,683,1470 484,1223,728,1286,1142,625,1488 1393,1026,1141,1208,715,628
222,1238,1265,1232,812,1496 542,597,126,1302,1053,1321,901 1308,718,1266,647,1423,934,1083
259,359,1453,854,741,1048 380,186,1358,950,947,1438 148,449,1337,1366,739,1136
984,1091,1425,985,756,631 82,438,364,1092,747,684 1073,667,736,1341,1211 237,577,407,1149,702
498,1036,1468,894,964,1181,1445 1334,1087,1380,918,1348,920 239,365,139,509,1378,1316
410,404,281,505,981,914 1179,1335,687,604,891,1248,819
"""

LIPIDS = list("".join(_LIPIDS.split()))
WATERS = ["O"] * 900
IONS = [[int(number) - 1 for number in ion.split(",")] for ion in _IONS.split()]
