import cli
import io
import system
import ./choice { PanelCount }
import ./encoding
import ./frost
import ./grammar { Grammar, Starter }
import ./road { Bend, BendCount, Height }
import ./road_file
import ./window
import ./wording

const program: Literal = "will-the-bag-hold"
const usual_bend_count = 6
const usual_panel_count = 8

// Drives a bag of chips up a mountain road, and draws its fate as a stained glass window in SVG.
data Options {
  heights: List<Height>,    // the height of each bend in meters; with none, the seed invents a road
  road_file: cli.File?,     // a road with a bend on each line, such as: 9049 ft Stelvio Pass
  out: cli.File?,           // where to save the window (standard output if left out)
  seed: Int = 1,            // chooses the invented road and the way the splits fork
  bends: BendCount?,        // how many bends to invent (6 if left out)
  panels: PanelCount?,      // the most panels to draw (8 for --road, or else one for each bend)
  packed_at: Height = 0,    // where the bag was sealed, which an invented road climbs from
  grammar: Starter?,        // a starter grammar, or else frost
  grammar_file: cli.File?,  // a grammar of your own
  print_grammar: Bool,      // write out the grammar, for you to edit, in place of a window
  print_road: Bool,         // write out the bends that get panels, in place of a window
}
  where heights.is_empty() or bends is none, "give either heights or --bends, not both",
    road_file is none or heights.is_empty(), "give either heights or --road, not both",
    road_file is none or bends is none, "give either --road or --bends, not both",
    grammar is none or grammar_file is none, "give either --grammar or --grammar-file, not both",
    not (print_road and print_grammar), "give either --print-road or --print-grammar, not both",
    print_grammar
      or not heights.is_empty()
      or road_file is not none
      or packed_at <= road.highest_base,
    "--packed-at has to be at most 96,800 m for a road to be invented"

Options is cli.Cli {
  heights as "HEIGHT",
  road_file as "--road FILE",
  out as "-o --out FILE",
  seed as "-s --seed N",
  bends as "-b --bends N",
  panels as "--panels N",
  packed_at as "--packed-at HEIGHT",
  grammar as "-g --grammar",
  grammar_file as "-f --grammar-file FILE"
}

fn Options.given_or_invented_heights(self) -> List<Height> {
  require not @print_grammar and @road_file is none

  // Heights that were given are kept. An invented road ends at its highest, from 2,300 to 3,200 m
  // above where the bag was packed.
  claim if @heights.is_empty() {
    summit = result[result.size - 1]
    result.size == (@bends else 6)
      and 2_300 <= summit - @packed_at <= 3_200
      and every height in result { height <= summit }
  } else {
    result == @heights
  }

  if @heights.is_empty() {
    road.invent(@seed, @bends else usual_bend_count, @packed_at)
  } else {
    @heights
  }
}

// Returns the road to drive, from its file or else from heights alone.
fn Options.load_bends(self) -> List<Bend> {
  require not @print_grammar

  if @road_file is some(file) {
    road_file.parse(io.read(file.path()))
  } else {
    road.unnamed(@given_or_invented_heights())
  }
}

// Returns none if every bend gets a panel.
fn Options.most_panels(self) -> PanelCount? {
  if @road_file is none { @panels } else { @panels else usual_panel_count }
}

fn Options.grammar_source(self) -> List<u8> {
  if @grammar_file is some(file) {
    io.read(file.path())
  } else {
    (@grammar else :frost).source.bytes
  }
}

// Returns the phrases at the foot of the window, which say how it was made.
fn Options.dedication(self) -> List<Text> {
  name = if @grammar_file is none { (@grammar else :frost).name } else { "a grammar of your own" }
  ["Packed at {@packed_at.with_commas()} m", name, "seed {@seed}"]
}

// The files that are read, which --out may not name.
table Input    | refusal: LogLine {
  grammar_file | "--out would overwrite the grammar file"
  road_file    | "--out would overwrite the --road file"
}

fn Options.would_overwrite(self, input: Input) -> Bool {
  named = match input {
    :grammar_file => @grammar_file
    :road_file => @road_file
  }

  @out is some(out) and named is some(file) and io.is_same_file(out.path(), file.path())
}

fn run(options: Options) -> u8 {
  for input in Input.all {
    if options.would_overwrite(input) { return cli.report(cli.invalid(program, input.refusal)) }
  }

  source = options.grammar_source()
  rules = grammar.parse(source)
  if options.print_grammar {
    io.save_or_print(options.out?.path(), add => add(encoding.printable(source, :grammar)))
    return 0
  }

  splits = frost.grow(rules, options.seed)
  trip =
    choice.drive_showing(options.most_panels(), options.packed_at, options.load_bends(), splits)
  has_ridge = options.road_file is not none or trip.stops.any(stop => not stop.has_panel)
  io.save_or_print(options.out?.path(), add => if options.print_road {
    add(wording.itinerary(trip))
  } else {
    window.draw(trip, options.seed, options.dedication(), has_ridge, add)
  })

  io.print_error("{wording.verdict(trip)}.")
  0
}

fn main() -> u8 {
  claim never uses Clock
  claim never uses Random

  // No file is written, in any way, until --out is known not to be the grammar file or the road
  // file.
  claim before io.save_or_print(_, _) {
    Options.would_overwrite(input: :grammar_file) returned false
  }

  claim before io.save_or_print(_, _) { Options.would_overwrite(input: :road_file) returned false }
  claim never uses files except [io.save_or_print, io.read, io.is_same_file]

  // Nor is a window, a road or a grammar written out until the grammar is known to be good.
  claim before io.save_or_print(_, _) { grammar.parse returned _ }

  options = cli.read<Options>(program) catch e { return cli.report(e) }
  run(options) catch e {
    match e {
      grammar.Mistake(mistake) => {
        io.report(2, "{program}: in the grammar, {system.unquoted_line(mistake.message())}")
      }
      road_file.Mistake(mistake) => {
        io.report(2, "{program}: in the road file, {system.unquoted_line(mistake.message())}")
      }
      io.Error(error) => io.report(1, "{program}: {error}")
    }
  }
}
