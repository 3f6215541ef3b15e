# A thermostat's main loop, with one tick of its timer.
R F00A 01
W 01FF F0
W 01FE 09
R F00B C0
R F020 20
R F021 00
R F022 C0
R F023 24
R C000 B4
R F024 00
R F025 02
R F026 10
R 0200 C8
R F027 01
R F028 42
R F029 02
R F02A 10
R F02B 00
R F02C 52
R F02D 00
R 01FE 09
R 01FF F0
R F02E 00
R F009 28
R F00A 01
R F00B C0
R F00C 50
W C001 01
R F00D 06
W 01FF F0
W 01FE 0C
W 01FD 06
R FFFA 00
R FFFB F1
R F00E F0
R F100 2A
R F101 01
R F102 02
R F103 53
R 0201 00
R F104 00
W 0201 01
R F105 00
R 01FD 06
R 01FE 0C
R 01FF F0
R F106 00
R F00C 50
R F00D 06
R F00E F0
R F00F 00
R F010 00
R F006 51
R F007 20
R F008 F0
R F009 28
W 01FF F0
W 01FE 09
R F00A 01
R F020 20
