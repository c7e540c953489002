// The typing slips that are tried, and where a record would be if it had them.
import ./globe { Angle, Bounds, Point }

// The two ways to read one cell. `misread` takes its decimals as minutes, or its minutes as
// decimals. Either can be impossible, as 12°75′ is.
pub data Readings { written: Angle?, misread: Angle? }

// What a record has in its two columns.
pub data Position { latitude: Readings, longitude: Readings }

// "Latitude" and "longitude" are those of the corrected point, after any swap.
pub table Slip      | bit: u8 {
  swapped           | 1
  latitude_sign     | 2
  longitude_sign    | 4
  latitude_minutes  | 8
  longitude_minutes | 16
}

// A combination of slips, as the sum of their bits.
pub const combinations = 32
pub type Slips = u8 where it < combinations
pub const as_written: Slips = 0

pub fn has(slips: Slips, slip: Slip) -> Bool { (slips & slip.bit) != 0 }

pub fn without(slips: Slips, slip: Slip) -> Slips { slips & ~slip.bit }

fn Readings.corrected(self, is_misread: Bool, has_wrong_sign: Bool) -> Angle? {
  angle = try if is_misread { @misread } else { @written }
  if has_wrong_sign { -angle } else { angle }
}

// Returns the point that the author meant, if these slips were made.
pub fn Position.corrected(self, slips: Slips) -> Point? {
  latitude = if has(slips, :swapped) { @longitude } else { @latitude }
  longitude = if has(slips, :swapped) { @latitude } else { @longitude }
  Point {
    latitude: try latitude.corrected(has(slips, :latitude_minutes), has(slips, :latitude_sign)),
    longitude: try longitude.corrected(has(slips, :longitude_minutes), has(slips, :longitude_sign)),
  }
}

// The plain version of the whole test, which the vector code has to match.
pub fn Position.lands(self, slips: Slips, region: [Bounds]) -> Bool {
  @corrected(slips) is some(point) and globe.is_inside(point, region)
}

// Whether one of the slips makes no difference here, as the sign of zero doesn't.
pub fn Position.has_idle_slip(self, slips: Slips) -> Bool {
  Slip.all.any(slip => has(slips, slip) and @corrected(without(slips, slip)) == @corrected(slips))
}
