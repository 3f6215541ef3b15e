// Takes a capture through the decoder and the listing to standard output.
import io
import ./decoder { Decoder, Verdict }
import ./listing { Listing }
import ./reader { Reader }

// One piece of input can free any number of verdicts, so this much text is written at once.
const flush_bytes = 1 << 16

pub data OutputLost { cause: io.Error }

// Whatever is ready is written before each read, so that a live pipe's lines aren't held back.
pub fn print_capture(edit reader: Reader, edit listing: Listing) fails OutputLost {
  var decoder = Decoder()
  while not reader.is_over {
    flush(edit listing)
    decode_piece(edit reader, edit decoder, verdict => {
      listing.add(verdict)
      if listing.page.text.size >= flush_bytes { flush(edit listing) }
    })
  }

  listing.finish()
  flush(edit listing)
}

// If the input may pause after the piece, the decoder doesn't wait for its batch to end.
fn decode_piece<E>(edit reader: Reader, edit decoder: Decoder, visit: fn(Verdict) fails E) {
  reader.read_piece(sample => decoder.push(sample, visit))
  if reader.is_over { decoder.finish(visit) } else if reader.may_pause() { decoder.release(visit) }
}

fn flush(edit listing: Listing) fails OutputLost {
  if listing.page.text.is_empty() { return }
  io.with_stdout(print => print(listing.page.text)) catch cause { fail OutputLost { cause } }
  listing.page.text.clear()
}
