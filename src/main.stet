import cli
import io
import system
import ./drive
import ./frost
import ./grammar { Grammar, Starter }
import ./road { BendCount, Height }

const program: Literal = "will-the-bag-hold"
const usual_bend_count = 6

// Drives a bag of chips up a mountain road.
data Options {
  heights: List<Height>,    // the height of each bend in meters; with none, the seed invents a road
  seed: Int = 1,            // chooses the invented road and the way the splits fork
  bends: BendCount?,        // how many bends to invent (6 if left out)
  packed_at: Height = 0,    // the height at which the bag was sealed
  grammar: Starter?,        // a starter grammar (frost if left out)
  grammar_file: cli.File?,  // a grammar of your own
  print_grammar: Bool,      // print the grammar, for you to edit, and do nothing else
}
  where heights.is_empty() or bends is none, "give either heights or --bends, not both",
    grammar is none or grammar_file is none, "give either --grammar or --grammar-file, not both"

Options is cli.Cli {
  heights as "HEIGHT",
  seed as "-s --seed N",
  bends as "-b --bends N",
  packed_at as "--packed-at HEIGHT",
  grammar as "-g --grammar",
  grammar_file as "-f --grammar-file FILE"
}

fn Options.road(self) -> List<Height> {
  if @heights.is_empty() { road.invent(@seed, @bends else usual_bend_count) } else { @heights }
}

fn Options.grammar_source(self) -> Text {
  if @grammar_file is some(file) {
    io.read_text(file.path())
  } else {
    (@grammar else :frost).source
  }
}

fn run(options: Options) {
  source = options.grammar_source()
  if options.print_grammar { return io.write_stdout(source) }
  splits = frost.grow(grammar.parse(source), options.seed)
  Console.print("{drive.along(options.packed_at, options.road(), splits).verdict()}.")
}

fn main() -> u8 {
  options = cli.read<Options>(program) catch e { return cli.report(e) }
  run(options) catch e {
    return match e {
      grammar.Mistake(mistake) => {
        io.report(2, "{program}: in the grammar, {system.unquoted_line(mistake.message())}")
      }
      io.Error(error) => io.report(1, "{program}: {error}")
    }
  }

  0
}
