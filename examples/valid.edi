UNB+UNOA:2+TERMINAL+VESSEL+270106:0800+42'
UNH+1+BAPLIE:D:95B:UN:SMDG22'
BGM++PLAN1+9'
DTM+137:2701060800:201'
TDT+20+014E+++EXL:172:20+++PXYZ:103:ZZZ:L?'ETOILE'
LOC+5+NLRTM:139:6'
LOC+61+GBFXT:139:6'
DTM+136:2701060700:201'
LOC+147+0010102::5'
MEA+VGM++KGM:21400'
LOC+9+NLRTM'
LOC+11+SGSIN'
RFF+BM:1'
EQD+CN+EXLU2000010+22G1+++5'
LOC+147+0010202::5'
MEA+VGM++KGM:19850'
LOC+9+NLRTM'
LOC+11+SGSIN'
RFF+BM:1'
EQD+CN+EXLU2000026+22G1+++5'
LOC+147+0030102::5'
MEA+VGM++KGM:23000'
LOC+9+NLRTM'
LOC+11+SGSIN'
RFF+BM:1'
EQD+CN+EXLU2000031+22G1+++5'
LOC+147+0020104::5'
MEA+VGM++KGM:26200'
LOC+9+NLRTM'
LOC+11+SGSIN'
RFF+BM:1'
EQD+CN+EXLU4000046+42G1+++5'
LOC+147+0020182::5'
MEA+VGM++KGM:12600'
LOC+9+NLRTM'
LOC+11+GBFXT'
RFF+BM:1'
EQD+CN+EXLU4000051+45G1+++5'
LOC+147+0030482::5'
MEA+VGM++KGM:4100'
LOC+9+NLRTM'
LOC+11+GBFXT'
RFF+BM:1'
EQD+CN+EXLU2000068+22G1+++5'
UNT+44+1'
UNZ+1+42'
