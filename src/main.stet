// busdecode [--binary] [--from N] [--to N]
//     [--cycles | --find TERM... [--before N] [--after N] [--calls]] [FILE]
//
// Reads a capture of a K8's bus from the file or from standard input, and prints what ran.
must only panic explicitly

import cli
import io
import ./listing { Listing }
import ./options { Options }
import ./printer
import ./reader { InputError, Reader }

fn main() -> u8 {
  options = cli.read<Options>("busdecode") catch e { return cli.report(e) }
  var listing = options.listing() catch e { return cli.report(e) }
  var input = Reader.open(options.file?.path(), options.binary) catch error {
    return refuse([:unreadable(error)])
  }

  // Whatever was read before an error in the input is still listed.
  printer.print_capture(edit input, edit listing) catch lost {
    return io.report(3, "busdecode: the output is incomplete: {lost.cause}")
  }

  if not input.errors.is_empty() { return refuse(input.errors) }
  unexplained = listing.damage.total
  if unexplained == 0 { return 0 }
  io.report(1, "busdecode: {unexplained} of the cycles fit no reading")
}

// Says what's wrong with the input, and returns the exit code for that.
fn refuse(errors: [InputError]) -> u8 {
  for error in errors { Log.line("busdecode: {error.message()}") }
  2
}
