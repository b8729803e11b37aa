UNB+UNOA:2+TERMINAL+VESSEL+270106:0800+42'
UNH+1+BAPLIE:D:95B:UN:SMDG22'
BGM++PLAN1+9'
TDT+20+014E+++EXL:172:20+++PXYZ:103:ZZZ:L?'ETOILE'
LOC+5+NLRTM:139:6'
LOC+61+GBFXT:139:6'
LOC+147+0010182::5'
MEA+VGM++KGM:21400'
LOC+9+NLRTM'
LOC+11+GBFXT'
EQD+CN+TSTU0000014+22G1+++5'
LOC+147+0010186::5'
MEA+VGM++KGM:8300'
LOC+9+NLRTM'
LOC+11+GBFXT'
EQD+CN+TSTU0000020+22G1+++5'
UNT+16+1'
UNZ+1+42'
