// The record of a drive, which `drive.along` works out. The window shows just what's in it.
import ./road { Height }
import ./seal { Branch, Point }

// The seal at one bend. It has the first `branch_count` of the drive's branches.
pub data Stop { height: Height, name: Text?, has_panel: Bool, branch_count: Size, narrowest: Point }

pub fn Stop.has_burst(self) -> Bool { @narrowest.y == seal.depth }

pub data Drive { packed_at: Height, branches: List<Branch>, stops: List<Stop> }

pub fn Drive.branches_at(self, bend: Size) -> [Branch] { @branches[..@stops[bend].branch_count] }

// Returns the bends that have panels, in the road's order.
pub fn Drive.panel_bends(self) -> List<Size> {
  var bends = List<Size>()
  for bend, stop in @stops {
    if stop.has_panel { bends.push(bend) }
  }

  bends
}

// Returns the bend at which the bag burst, counting from 0, or none if it held.
pub fn Drive.burst_bend(self) -> Int? { @stops.find_where(stop => stop.has_burst()) }
