// The command line. The comments on `Options` are the text of --help.
import cli
import ./excerpt { Context, LineCount }
import ./listing { Listing }
import ./query { Query }
import ./search { Search }
import ./window { Bound, Window }

// Lists the instructions, interrupts and resets in a capture of a K8 processor's bus.
pub data Options {
  file: cli.FileOrDash?,
  binary: Bool,  // read four bytes for each cycle, and not a line of text
  cycles: Bool,  // print each bus cycle with its label instead
  from: Bound?,  // print only the lines that end at cycle N or later, counting from 0
  to: Bound?,    // print only the lines that begin at cycle N or earlier
  // print only what matches read:RANGE[=BYTE], write:RANGE[=BYTE], at:RANGE, reset,
  // interrupt[:SOURCE] or unexplained, where RANGE is as in C001 or C000-C0FF
  find: List<cli.AnyText>,
  before: LineCount?,  // also print N lines before each hit
  after: LineCount?,   // also print N lines after each hit
  calls: Bool,         // print the calls and interrupts that each hit is in
}
  where find.is_empty() or not cycles, "--find can't be used with --cycles",
    not find.is_empty() or (before is none and after is none and not calls),
    "--before, --after and --calls need --find"

pub Options is cli.Cli {
  file as "FILE", from as "--from N", to as "--to N", find as "--find TERM"
}

// An empty listing of what the options ask for.
pub fn Options.listing(self) -> Listing fails cli.Error {
  shown =
    Window.between(@from, @to) else fail cli.invalid("busdecode", "--from is greater than --to")
  if not @find.is_empty() { return Listing.with_search(@search(), shown) }
  Listing(if @cycles { :cycles } else { :events }, shown)
}

fn Options.search(self) -> Search fails cli.Error {
  var wanted = Query()
  for argument in @find {
    text = argument.text()
    term = query.parse_term(text) catch problem {
      fail cli.invalid("busdecode", "--find {text}: {problem.message}")
    }

    wanted.add(term)
  }

  Search(wanted, Context { before: @before else 0, after: @after else 0 }, shows_calls: @calls)
}
