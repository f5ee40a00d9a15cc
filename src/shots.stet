// Surveyed points, and the ranges of their measurements.
import ./geometry { Position }

// All of a job's lengths are in one unit, such as meters or feet, to a thousandth.
pub type Length = Decimal(3)

pub type Coordinate = Length where -100_000_000 <= it <= 100_000_000
pub type Elevation = Length where -100_000 <= it <= 100_000

// The difference in elevation between one contour and the next.
pub type Interval = Length where 0.001 <= it <= 10_000

pub type PointName = Text where 1 <= it.size <= 64

// A point as it was shot. Its code is the text that the surveyor typed.
pub data Shot {
  name: PointName,
  easting: Coordinate,
  northing: Coordinate,
  elevation: Elevation,
  code: Text,
}

pub fn Shot.position(self) -> Position { Position { x: @easting.units, y: @northing.units } }
