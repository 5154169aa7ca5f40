// Short ways to write points, outlines, legs, tracks and vehicles in tests.
import ./facing { Facing }
import ./outline { Outline }
import ./track { Leg, Sample, Track }
import ./vector { Point }
import ./vehicle { Vehicle }

// A time, an x and a y.
pub type Row = (Int, Int, Int)

pub fn sample(row: Row) -> Sample { Sample { time: row.0, place: Point { x: row.1, y: row.2 } } }

pub fn leg(start: Row, end: Row) -> Leg { Leg { start: sample(start), end: sample(end) } }

pub fn track_of(rows: [Row]) -> Track { Track(rows.map(sample)) }

pub fn points(pairs: [(Int, Int)]) -> List<Point> { pairs.map(((x, y)) => Point { x, y }) }

pub fn outline_of(corners: [(Int, Int)]) -> Outline { Outline.drawn(points(corners)) }

// A square of side 2, around the vehicle's position.
pub fn square() -> Outline { outline_of([(-1, -1), (1, -1), (1, 1), (-1, 1)]) }

pub fn vehicle_of(shape: Outline, route: Track) -> Vehicle { Vehicle("car", shape, route) }

pub fn toward(x: Int, y: Int) -> Facing { Facing.toward(x, y) else panic("it has a direction") }

// A time, an x and a y, and then a facing's x and y.
pub type FacingRow = (Int, Int, Int, Int, Int)

pub fn turning_track(rows: [FacingRow]) -> Track {
  Track(rows.map(row => Sample { ..sample((row.0, row.1, row.2)), facing: toward(row.3, row.4) }))
}

pub fn rounded(number: F64) -> Int { number.round().to_int() else panic("a test's numbers fit") }

// The nearest whole point to one on an ellipse round the origin. The angle is in radians.
pub fn on_ellipse(x_radius: Int, y_radius: Int, angle: F64) -> (Int, Int) {
  (rounded(F64(x_radius) * angle.cos()), rounded(F64(y_radius) * angle.sin()))
}
