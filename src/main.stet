import cli
import ./road { BendCount, Height }

const program = "will-the-bag-hold"
const usual_bend_count = 6

// Drives a bag of chips up a mountain road.
data Options {
  heights: List<Height>,  // the height of each bend in meters; with none, the seed invents a road
  seed: Int = 1,          // chooses the invented road
  bends: BendCount?,      // how many bends to invent (6 if left out)
} where heights.is_empty() or bends is none, "give either heights or --bends, not both"

Options is cli.Cli {
  heights as "HEIGHT", seed as "-s --seed N", bends as "-b --bends N"
}

fn Options.road(self) -> List<Height> {
  if @heights.is_empty() { road.invent(@seed, @bends else usual_bend_count) } else { @heights }
}

fn main() -> u8 {
  options = cli.read<Options>(program) catch e { return cli.report(e) }
  for height in options.road() { Console.print("{height} m, {road.pressure_label(height)}") }
  0
}
