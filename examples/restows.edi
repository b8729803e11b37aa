UNB+UNOA:2+TERMINAL+VESSEL+270106:0800+42'
UNH+1+BAPLIE:D:95B:UN:SMDG22'
BGM++PLAN1+9'
TDT+20+014E+++EXL:172:20+++PXYZ:103:ZZZ:L?'ETOILE'
LOC+5+NLRTM:139:6'
LOC+61+GBFXT:139:6'
LOC+147+0130102::5'
MEA+VGM++KGM:21400'
LOC+9+NLRTM'
LOC+11+GBFXT'
EQD+CN+TSTU0000014+22G1+++5'
LOC+147+0150102::5'
MEA+VGM++KGM:19850'
LOC+9+NLRTM'
LOC+11+CNSHA'
EQD+CN+TSTU0000020+22G1+++5'
LOC+147+0140104::5'
MEA+VGM++KGM:26200'
LOC+9+NLRTM'
LOC+11+SGSIN'
EQD+CN+TSTU0000035+42G1+++5'
LOC+147+0150182::5'
MEA+VGM++KGM:8300'
LOC+9+NLRTM'
EQD+CN+TSTU0000040+22G1+++5'
LOC+147+0130182::5'
MEA+VGM++KGM:4100'
LOC+9+NLRTM'
LOC+11+GBFXT'
EQD+CN+TSTU0000056+22G1+++5'
LOC+147+0140282::5'
MEA+VGM++KGM:12600'
LOC+9+NLRTM'
LOC+11+SGSIN'
EQD+CN+TSTU0000061+42G1+++5'
UNT+35+1'
UNZ+1+42'
