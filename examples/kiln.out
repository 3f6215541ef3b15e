     first     last  at    bytes     instruction data
         5        8  F020  20 00 C0  LDA $C000   R C000=B4
         9       12  F023  24 00 02  CMP $0200   R 0200=C8
        13       14  F026  10 01     LDA #$01
        15       17  F028  42 02     BCS $F02C   taken
        19       22  F02C  52        RET         R 01FE=09  R 01FF=F0
        24       27  F009  28 01 C0  STA $C001   W C001=01
        28       34  F00C  interrupt timer       W 01FF=F0  W 01FE=0C  W 01FD=06  R FFFA=00  R FFFB=F1
        36       41  F100  2A 01 02  INC $0201   R 0201=00  W 0201=01
        42       46  F103  53        RTI         R 01FD=06  R 01FE=0C  R 01FF=F0
        48       51  F00C  50 06 F0  JMP $F006
        53       58  F006  51 20 F0  CALL $F020  W 01FF=F0  W 01FE=09
-- uncertain from cycle 59
