// A sound message around these groups. Each is a position, a discharge port or "" for no LOC+11,
// and an EQD's fields. The first EQD is segment 11, and a whole group has five segments.
pub fn message(groups: [(Str, Str, Str)]) -> Text {
  var body = "UNH+1+BAPLIE:D:95B:UN:SMDG22'BGM++1+9'"
  body += "TDT+20+7E+++EXL:172:20+++PXYZ:103:ZZZ:ORION'LOC+5+NLRTM'LOC+61+GBFXT'"
  for (position, discharge_port, equipment) in groups {
    body += "LOC+147+{position}::5'MEA+WT++KGM:12000'LOC+9+NLRTM'"
    if discharge_port != "" { body += "LOC+11+{discharge_port}'" }
    body += "EQD+{equipment}'"
  }

  "UNB+UNOA:2+A+B+270106:0800+9'{body}UNT+{body.count("'") + 1}+1'UNZ+1+9'".replace("'", "'\n")
}
