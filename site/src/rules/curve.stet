// The smooth curve through a path's points, and where you are after going some way along it.
import ./point { Point }

const samples_per_piece = 48

// A cubic Bézier curve from one of the path's points to the next.
pub data Piece { from: Point, pull_out: Point, pull_in: Point, to: Point }

pub fn Piece.at(self, t: F64) -> Point {
  u = 1.0 - t
  @from * (u * u * u)
    + @pull_out * (3.0 * u * u * t)
    + @pull_in * (3.0 * u * t * t)
    + @to * (t * t * t)
}

fn Piece.direction_at(self, t: F64) -> Point {
  u = 1.0 - t
  (
    (@pull_out - @from) * (u * u)
      + (@pull_in - @pull_out) * (2.0 * u * t)
      + (@to - @pull_in) * (t * t)
  ).unit()
}

// Points that lie on a circle give very nearly that circle, so three make a clean arch.
pub fn pieces_through(points: [Point]) -> List<Piece> {
  var pieces = List<Piece>()
  for i in 1..points.size {
    (from, to) = (points[i - 1], points[i])
    pull_out = from + pull(direction_through(points, i - 1), to - from)
    pull_in = to - pull(direction_through(points, i), to - from)
    pieces.push(Piece { from, pull_out, pull_in, to })
  }

  pieces
}

// Which way the curve is heading as it passes one of its points.
fn direction_through(points: [Point], i: Int) -> Point {
  last = points.size - 1
  if last == 1 { return (points[1] - points[0]).unit() }
  if i == 0 {
    return mirrored(direction_through(points, 1), points[1] - points[0])
  }

  if i == last {
    return mirrored(direction_through(points, i - 1), points[i] - points[i - 1])
  }

  // This is the tangent of the circle through the point and its neighbors.
  (before, after) = (points[i] - points[i - 1], points[i + 1] - points[i])
  if before.length() == 0.0 or after.length() == 0.0 { return (before + after).unit() }
  (before.unit() * after.length() + after.unit() * before.length()).unit()
}

// An arc meets its chord at the same angle at both ends.
fn mirrored(direction: Point, chord: Point) -> Point {
  chord.unit() * (2.0 * direction.dot(chord.unit())) - direction
}

// How far a control point has to be from its end for the piece to follow an arc.
fn pull(direction: Point, chord: Point) -> Point {
  cosine = max(direction.dot(chord.unit()), 0.0)
  direction * (2.0 * chord.length() / (3.0 * (1.0 + cosine)))
}

// A place on the curve, `along` pixels from its start.
pub data Station { along: F64, position: Point, direction: Point }

pub type Curve { stations: List<Station> } where stations.size > 0

pub fn Curve.through(points: [Point]) -> Curve {
  require points.size >= 2

  pieces = pieces_through(points)
  var last = Station { along: 0.0, position: points[0], direction: pieces[0].direction_at(0.0) }
  var stations: List<Station> = [last]
  for piece in pieces {
    for step in 1..=samples_per_piece {
      t = F64(step) / F64(samples_per_piece)
      position = piece.at(t)
      along = last.along + (position - last.position).length()
      last = Station { along, position, direction: piece.direction_at(t) }
      stations.push(last)
    }
  }

  Curve { stations }
}

pub fn Curve.length(self) -> F64 { @stations[@stations.size - 1].along }

// A distance that's off the curve gives the nearer end.
pub fn Curve.at(self, along: F64) -> Station {
  next = @stations.partition_point(station => station.along <= along)
  if next == 0 { return @stations[0] }
  if next == @stations.size { return @stations[next - 1] }

  (before, after) = (@stations[next - 1], @stations[next])
  share = (along - before.along) / (after.along - before.along)
  Station {
    along,
    position: before.position.mixed(after.position, share),
    direction: before.direction.mixed(after.direction, share).unit(),
  }
}
