// The captures that the tests of the command share, and the two formats to send them in.
import ./capture { Sample }
import ./machine

pub fn as_text(samples: [Sample]) -> Text {
  lines = samples.map(sample => if sample.strobe is :idle {
    "-\n"
  } else {
    "{sample.strobe.symbol} {Int(sample.address).hex(4)} {Int(sample.byte).hex(2)}\n".upper_ascii()
  })

  lines.join("")
}

pub fn as_records(samples: [Sample]) -> List<u8> {
  samples.flat_map(sample => {
    strobes = u8(Int(sample.strobe is :read | :both) + 2 * Int(sample.strobe is :write | :both))
    concat([sample.address.le_bytes(), [sample.byte, strobes]])
  })
}

pub const kiln_capture: [u8] = embed "../examples/kiln.txt"
pub const kiln_listing: [u8] = embed "../examples/kiln.out"

// A thermostat. The thermocouple is at $C000, and the heater's relay at $C001.
const firmware: List<(Int, List<u8>)> = [
  (0xF000, [0x10, 0xC8]),        // LDA #$C8
  (0xF002, [0x28, 0x00, 0x02]),  // STA $0200  the set point
  (0xF005, [0x06]),              // EI
  (0xF006, [0x51, 0x20, 0xF0]),  // CALL $F020
  (0xF009, [0x28, 0x01, 0xC0]),  // STA $C001
  (0xF00C, [0x50, 0x06, 0xF0]),  // JMP $F006
  (0xF020, [0x20, 0x00, 0xC0]),  // LDA $C000
  (0xF023, [0x24, 0x00, 0x02]),  // CMP $0200
  (0xF026, [0x10, 0x01]),        // LDA #$01
  (0xF028, [0x42, 0x02]),        // BCS $F02C  too cold, so leave the heater on
  (0xF02A, [0x10, 0x00]),        // LDA #$00
  (0xF02C, [0x52]),              // RET
  (0xF100, [0x2A, 0x01, 0x02]),  // INC $0201  the timer's handler counts ticks
  (0xF103, [0x53]),              //             RTI
  (0xFFFA, [0x00, 0xF1]),
  (0xC000, [0xB4]),
]

// The capture begins and ends partway through an instruction, and has one interrupt.
pub fn kiln_samples() -> List<Sample> {
  var run = machine.with_program(firmware)
  run.run_until(36)
  run.interrupt(0xFFFA)
  run.run_until(72)
  copy run.samples()[11..71]
}

test "the example is what the firmware really does" {
  expect kiln_capture.utf8_lossy().lines().filter_map(line => capture.parse_line(line))
    == kiln_samples()
}

pub const door_capture: [u8] = embed "../examples/door.txt"

// The cycles of door.txt from `start` up to `end`, separated by commas.
pub fn door_cycles(start: Int, end: Int) -> Text {
  door_capture.utf8_lossy().lines()[1..][start..end].join(",")
}

// The same, with a wrong address in some of them.
pub fn damaged_door(start: Int, end: Int, addresses: [(Int, Str)]) -> Text {
  var lines = door_cycles(0, end).split(',').map(line => "{line}")
  for (cycle, address) in addresses {
    lines[cycle] = "{lines[cycle][..2]}{address}{lines[cycle][6..]}"
  }

  lines[start..].join(",")
}

pub const five_glitches: List<(Int, Str)> = [
  (16, "F410"),
  (34, "F429"),
  (72, "F41F"),
  (104, "F411"),
  (126, "F421"),
]

// The same thermostat, whose door stays shut.
const shut_capture = """
  R F000 10, R F001 C8, R F002 28, R F003 00, R F004 02, R F005 06, W 0200 C8, R F006 51,
  R F007 0F, R F008 F0, R F009 20, R F00A 02, W 01FF F0, W 01FE 09, R F00B C0, R F00F 20,
  R F010 00, R F011 C0, R F012 24, R C000 B4, R F013 00, R F014 02, R F015 10, R 0200 C8,
  R F016 01, R F017 42, R F018 02, R F019 10, R F01A 00, R F01B 51, R F01C 1F, R F01D F0,
  R F01E 52, W 01FD F0, W 01FC 1E, R F01F 28, R F01F 28, R F020 01, R F021 C0, R F022 52,
  W C001 01, R F023 32, R 01FC 1E, R 01FD F0, R F024 10, R F01E 52, R F01F 28, R 01FE 09,
  R 01FF F0, R F020 01, R F009 20, R F00A 02, R F00B C0, R F00C 50, R C002 00, R F00D 06,
  R F00E F0, R F00F 20, R F010 00, R F006 51, R F007 0F, R F008 F0, R F009 20, W 01FF F0,
  W 01FE 09, R F00A 02, R F00F 20, R F010 00, R F011 C0, R F012 24, R C000 D0, R F013 00,
  R F014 02, R F015 10, R 0200 C8, R F016 01, R F017 42, R F018 02, R F019 10, R F01A 00,
  R F01B 51, R F01C 1F, R F01D F0, R F01E 52, R F01F 28, W 01FD F0, W 01FC 1E, R F020 01,
  R F01F 28, R F020 01, R F021 C0, R F022 52, W C001 00, R F023 32, R 01FC 1E, R 01FD F0,
  R F024 10, R F01E 52, R F01F 28, R 01FE 09, R 01FF F0, R F020 01, R F009 20, R F00A 02,
  R F00B C0, R F00C 50, R C002 00, R F00D 06, R F00E F0, R F00F 20
  """

pub fn shut_cycles(start: Int, end: Int) -> Text {
  shut_capture.replace("\n", " ").split(',').list()[start..end].join(",")
}

// Its cycle 23 is unexplained.
pub fn glitched_cycles() -> Text { "{shut_cycles(0, 23)}, R 0210 C8, {shut_cycles(24, 70)}" }

// This ends each turn with a JMP $F000.
pub const restarting_capture = """
  R F000 10, R F001 C8, R F002 28, R F003 00, R F004 02, R F005 2A, W 0200 C8, R F006 01,
  R F007 02, R F008 10, R 0201 00, R F009 01, W 0201 01, R F00A 28, R F00B 01, R F00C C0,
  R F00D 50, R F00E 00, W C001 01, R F00F F0, R F010 FF, R F011 FF, R F012 FF, R F000 10,
  R F001 C8, R F002 28, R F003 00, R F004 02, R F005 2A, W 0200 C8, R F006 01, R F007 02,
  R F008 10, R 0201 01, R F009 01, W 0201 02, R F00A 28, R F00B 01, R F00C C0, R F00D 50,
  R F00E 00, W C001 01
  """

// It's uncertain from cycle 6 to 12, where the lines of two readings overlap.
pub const forking_capture = """
  R F000 28, R F001 00, R F002 02, R F003 41, W 0200 00, R F004 02, R F005 00, R F006 40,
  R F007 50, R F008 58, R F009 F0, R F00A 00, R F00B 00, R F058 32, R F059 00, W 01FF 00,
  R F05A 00, R F05B 00, R F05C 00, R F05D 00
  """

// This runs STA $C001 and begins an LDP. `before_load` goes on to the opcode of an LDA (P).
pub const lead_in = "R F00B 00, R F010 28, R F011 01, R F012 C0, R F013 18, W C001 C8, R F014 00"
pub const before_load = "{lead_in}, R F015 03, R F016 30, R F017 51"

// This is the start of the thermostat, as it runs after a reset.
pub const boot = "R F000 10, R F001 C8, R F002 28, R F003 00, R F004 02, R F005 06, W 0200 C8"
