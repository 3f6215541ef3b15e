import ./decoder { Decoder }
import ./machine

test "calls aren't kept without limit, whether they return, never do or are cut off by resets" {
  code =
    each<List<u8>>([0x51, 0x10, 0xF1, 0x50, 0x00, 0xF1], [0x51, 0x00, 0xF1], [0x51, 0x00, 0xF0])
  var run = machine.with_program([(0xF000, [0x50, 0x00, 0xF1]), (0xF100, code), (0xF110, [0x52])])
  run.run_until(20_000)

  var decoder = Decoder(), calls = Calls()
  for sample in run.samples() { decoder.push(sample, verdict => calls.add(verdict)) }
  expect 0 < calls.calls.size <= 512
}
