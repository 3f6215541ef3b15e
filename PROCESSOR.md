# The K8 processor
The K8 is an invented 8-bit processor with 16 address lines, 8 data lines, a read strobe and a write
strobe. In each cycle its bus reads one byte, writes one byte or is idle. No pin tells a fetch from
a data read, or marks the start of an instruction, an interrupt or a reset.

It has the byte registers A and B, a 16-bit pointer P, a stack pointer S and the flags Z (zero),
C (carry) and I (interrupts allowed). The stack is in page $01. A push writes at S and then lowers
it, and a pop raises S and then reads. Addresses wrap at $FFFF, and 16-bit values are stored low
byte first.

## Fetching ahead
Instruction bytes pass through a queue of four. In each cycle the processor does one step of the
current instruction, and:

- If that step reads or writes memory, it has the bus.
- Otherwise, if the queue had room when the cycle began, the next byte of the program is fetched.
  It can be taken from the following cycle on.
- Otherwise the bus is idle.

A step that takes a byte waits while the queue is empty. That only happens to the first opcode after
a jump or a reset, and for one cycle.

A *jump* step discards the queue, along with any byte fetched in that same cycle. Fetching goes on
from the target. So a short branch forward can leave the addresses on the bus in an unbroken run,
although some of those bytes never ran.

## Instructions
Each instruction begins with a step that takes its opcode. *Take* takes an operand byte, and *work*
is a step that doesn't need the bus.

| Opcodes | Instructions | Steps after the opcode |
|-|-|-|
| 00 to 07 | NOP, INA, DEA, TAB, TBA, INP, EI, DI | work |
| 08 | MUL | work, work, work, work |
| 10 to 14 | LDA, ADD, SUB, AND, CMP `#$nn` | take |
| 18 | LDP `#$nnnn` | take, take |
| 20 to 24 | LDA, ADD, SUB, AND, CMP `$nnnn` | take, take, read |
| 28 | STA `$nnnn` | take, take, write |
| 2A, 2B | INC, DEC `$nnnn` | take, take, read, work, write |
| 30 | LDA `(P)` | read |
| 31 | STA `(P)` | write |
| 32 | PSH | push A |
| 33 | POP | pop A |
| 40 to 43 | BEQ, BNE, BCS, BCC | take, then jump if the condition holds, or else work |
| 50 | JMP `$nnnn` | take, take, jump |
| 51 | CALL `$nnnn` | take, take, push high, push low, jump |
| 52 | RET | pop low, pop high, jump |
| 53 | RTI | pop flags, pop low, pop high, jump |

No other opcode is defined, and a working program never runs one.

INA, DEA and INP count A up, A down and P up. TAB copies A to B, and TBA copies B to A. EI and DI set
and clear I. MUL leaves the high byte of A × B in A. Whatever changes A sets Z by the result, as do
CMP, INC and DEC. ADD sets C on a carry, and SUB and CMP on a borrow. A branch's operand is a signed
offset from the next instruction, whose address is also what CALL pushes. On the stack, Z, C and I
are bits 0, 1 and 2.

## Interrupts
While I is set, an interrupt can take the place of any step that would take an opcode, or wait for
one. Its steps are: work, push high, push low, push flags, read the vector's low byte, read its high
byte, jump. It pushes the address of the instruction that it held up, and then clears I.

| Source | Vector |
|-|-|
| timer | $FFFA |
| door | $FFFC |
| overheat | $FFFE |

## Resets
A reset can come before any cycle, whatever I is. It abandons any instruction or interrupt that's
under way, discards the queue, and leaves S = $FF and all else zero. In that cycle the processor only
fetches $F000, and it then goes on as after any wait for an opcode. There are no extra idle cycles.
