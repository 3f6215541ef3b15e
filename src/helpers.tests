// What the tests of the decoder, the listing and the search share.
import ./capture { Sample }
import ./decoder { Decoder, Verdict }
import ./listing { Listing }
import ./machine { Machine }
import ./page { View }
import ./window { Window, whole_capture }

// The machine runs a store to get the decoder in step, and then the code, which begins at $F003.
// Each of the other parts is an address and the bytes that go there.
pub fn after_store(code: List<u8>, other_parts: List<(Int, List<u8>)> = []) -> Machine {
  machine.with_program([(0xF000, [0x28, 0x00, 0x02] + code)] + other_parts)
}

// The same, once it has run for at least that many cycles.
pub fn run_of(code: List<u8>, cycles: Int, other_parts: List<(Int, List<u8>)> = []) -> Machine {
  var run = after_store(code, other_parts)
  run.run_until(cycles)
  run
}

pub fn each_verdict(samples: [Sample], visit: fn(Verdict)) {
  var decoder = Decoder(16)
  for sample in samples { decoder.push(sample, visit) }
  decoder.finish(visit)
}

// All that the listing prints of the capture.
pub fn lines_in(take printed: Listing, samples: [Sample]) -> List<Text> {
  each_verdict(samples, verdict => printed.add(verdict))
  printed.finish()
  printed.page.text.utf8_lossy().lines().map(line => "{line}")
}

pub fn listing_of(
  samples: [Sample],
  view: View = :events,
  shown: Window = whole_capture,
) -> List<Text> {
  lines_in(Listing(view, shown), samples)
}

// The lines of the events or the cycles, without the heading, the marks and the reports.
pub fn rows_of(samples: [Sample], view: View = :events) -> List<Text> {
  listing_of(samples, view)[1..].filter(line => not line.starts_with("--"))
}
