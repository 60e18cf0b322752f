// Puts a drive into words.
import ./record { Drive }
import ./seal

pub fn verdict(drive: Drive) -> Text { verdict_with(drive, name => name) }

// Returns the verdict, with any name as `write_name` gives it.
pub fn verdict_with(drive: Drive, write_name: fn(Str) -> Text) -> Text {
  if drive.burst_bend() is some(bend) {
    stop = drive.stops[bend]
    place = stop.name.map(name => write_name(name)) else "bend {bend + 1} of {drive.stops.size}"
    "The bag burst at {place}, at {stop.height.with_commas()} m"
  } else {
    left = seal.depth - seal.narrowest(drive.branches).y
    "The bag held, with {left * 100 / seal.depth}% of its seal to spare"
  }
}

// Returns a line such as "2758 m Stelvio Pass" for each bend that has a panel.
pub fn itinerary(drive: Drive) -> Text {
  var lines = ""
  for stop in drive.stops {
    if not stop.has_panel { continue }
    lines.add(
      if stop.name is some(name) { "{stop.height} m {name}\n" } else { "{stop.height} m\n" }
    )
  }

  lines
}
