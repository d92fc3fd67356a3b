// A small town for the tests to share.
import ./geometry { Point }

// The point that's so many meters east and north of the town's center.
pub fn point(east: Int, north: Int = 0) -> Point {
  Point { latitude: 19.0 + F64(north) / 111_195.0, longitude: -99.0 + F64(east) / 105_137.0 }
}
