# A thermostat from power-on. Its door is opened, and the handler switches the heater off.
R F000 10
R F001 C8
R F002 28
R F003 00
R F004 02
R F005 06
W 0200 C8
R F006 51
R F007 0F
R F008 F0
R F009 20
R F00A 02
W 01FF F0
W 01FE 09
R F00B C0
R F00F 20
R F010 00
R F011 C0
R F012 24
R C000 B4
R F013 00
W 01FD F0
W 01FC 12
W 01FB 04
R FFFC 23
R FFFD F0
R F014 02
R F023 32
R F024 10
W 01FA B4
R F025 00
R F026 51
R F027 1F
R F028 F0
R F029 33
W 01F9 F0
W 01F8 29
R F02A 53
R F01F 28
R F020 01
R F021 C0
R F022 52
W C001 00
R F023 32
R 01F8 29
R 01F9 F0
R F024 10
R F029 33
R F02A 53
R 01FA B4
R F02B 2A
R 01FB 04
R 01FC 12
R 01FD F0
R F02C 01
R F012 24
R F013 00
R F014 02
R F015 10
R 0200 C8
R F016 01
R F017 42
R F018 02
R F019 10
R F01A 00
R F01B 51
R F01C 1F
R F01D F0
R F01E 52
W 01FD F0
W 01FC 1E
R F01F 28
R F01F 28
R F020 01
R F021 C0
R F022 52
W C001 01
R F023 32
R 01FC 1E
R 01FD F0
R F024 10
R F01E 52
R F01F 28
R 01FE 09
R 01FF F0
R F020 01
R F009 20
R F00A 02
R F00B C0
R F00C 50
R C002 00
R F00D 06
R F00E F0
R F00F 20
R F010 00
R F006 51
R F007 0F
R F008 F0
R F009 20
W 01FF F0
W 01FE 09
R F00A 02
R F00F 20
R F010 00
R F011 C0
R F012 24
R C000 D0
R F013 00
R F014 02
R F015 10
R 0200 C8
R F016 01
R F017 42
R F018 02
R F019 10
R F01A 00
R F01B 51
R F01C 1F
R F01D F0
R F01E 52
R F01F 28
W 01FD F0
W 01FC 1E
R F020 01
R F01F 28
R F020 01
R F021 C0
R F022 52
W C001 00
R F023 32
R 01FC 1E
R 01FD F0
R F024 10
R F01E 52
R F01F 28
R 01FE 09
R 01FF F0
R F020 01
R F009 20
R F00A 02
R F00B C0
R F00C 50
R C002 00
R F00D 06
R F00E F0
R F00F 20
R F010 00
R F006 51
R F007 0F
R F008 F0
