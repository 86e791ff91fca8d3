// The smooth curve through a path's points, and where you are after going some way along it.
import ./point { Point }

const samples_per_piece = 128
const smoothing_rounds = 30

// A cubic Bézier curve from one of the path's points to the next.
pub data Piece { from: Point, pull_out: Point, pull_in: Point, to: Point }

pub fn Piece.at(self, t: F64) -> Point {
  u = 1.0 - t
  @from * (u * u * u)
    + @pull_out * (3.0 * u * u * t)
    + @pull_in * (3.0 * u * t * t)
    + @to * (t * t * t)
}

fn Piece.direction_at(self, t: F64) -> Point {
  u = 1.0 - t
  (
    (@pull_out - @from) * (u * u)
      + (@pull_in - @pull_out) * (2.0 * u * t)
      + (@to - @pull_in) * (t * t)
  ).unit()
}

// Points that lie on a circle give very nearly that circle, so three make a clean arch.
pub fn pieces_through(points: [Point]) -> List<Piece> {
  require points.size >= 2
  claim result.size == points.size - 1
  claim every i, piece in result {
    identical(piece.from, points[i]) and identical(piece.to, points[i + 1])
  }

  chords = List.filled_by(points.size - 1, i => points[i + 1] - points[i])
  directions = directions_along(chords)
  List.filled_by(chords.size, i => Piece {
    from: points[i],
    pull_out: points[i] + pull(directions[i], chords[i]),
    pull_in: points[i + 1] - pull(directions[i + 1], chords[i]),
    to: points[i + 1],
  })
}

// Which way the curve heads at each point, so that it bends about as much just before the point as
// just after. These are the equations of John Hobby's splines, solved by going over them
// repeatedly.
fn directions_along(chords: [Point]) -> List<Point> {
  last = chords.size
  turns = List.filled_by(last + 1, i => {
    if 0 < i < last { turn(chords[i - 1], chords[i]) } else { 0.0 }
  })

  // The angle from the chord that leaves each point, or from the last chord, to the curve.
  var leans = List.filled(last + 1, 0.0)
  for _ in 0..smoothing_rounds {
    leans[0] = -turns[1] - leans[1]
    for i in 1..last {
      (before, after) = (chords[i - 1].length() + 1.0, chords[i].length() + 1.0)
      from_before = after * (leans[i - 1] + 2.0 * turns[i])
      from_after = before * (leans[i + 1] + turns[i + 1])
      leans[i] = -(from_before + from_after) / (2.0 * (before + after))
    }

    leans[last] = -leans[last - 1]
  }

  List.filled_by(last + 1, i => Point.toward(chords[min(i, last - 1)].degrees() + leans[i]))
}

// In degrees, from -180 to 180.
fn turn(from: Point, to: Point) -> F64 {
  (to.degrees() - from.degrees() + 180.0).floor_mod(360.0) - 180.0
}

// How far a control point has to be from its end for the piece to follow an arc.
fn pull(direction: Point, chord: Point) -> Point {
  cosine = max(direction.dot(chord.unit()), 0.0)
  direction * (2.0 * chord.length() / (3.0 * (1.0 + cosine)))
}

// A place on the curve, `along` pixels from its start.
pub data Station { along: F64, position: Point, direction: Point }

pub type Curve { stations: List<Station> } where stations.size > 0

// Whether the curve starts at the first point, and then has evenly spaced samples of each piece,
// each as much further along as it's distant from the one before.
pub spec fn Curve.follows(self, points: [Point]) -> Bool {
  points.size >= 2
    and @stations.size == 1 + (points.size - 1) * samples_per_piece
    and are_samples(@stations, pieces_through(points))
}

spec fn are_samples(stations: [Station], pieces: [Piece]) -> Bool {
  0 < stations.size <= 1 + pieces.size * samples_per_piece
    and pieces.size > 0
    and stations[0].along == 0.0
    and identical(stations[0].position, pieces[0].from)
    and identical(stations[0].direction, pieces[0].direction_at(0.0))
    and every i in 1..stations.size {
      is_sample(
        stations[i],
        stations[i - 1],
        pieces[(i - 1) / samples_per_piece],
        (i - 1) % samples_per_piece + 1,
      )
    }
}

spec fn is_sample(station: Station, before: Station, piece: Piece, step: Size) -> Bool {
  t = F64(step) / F64(samples_per_piece)
  identical(station.position, piece.at(t))
    and identical(station.direction, piece.direction_at(t))
    and identical(station.along, before.along + (station.position - before.position).length())
}

pub fn Curve.through(points: [Point]) -> Curve {
  require points.size >= 2
  claim result.follows(points)

  pieces = pieces_through(points)
  var last = Station { along: 0.0, position: points[0], direction: pieces[0].direction_at(0.0) }
  var stations: List<Station> = [last]
  for done, piece in pieces {
    invariant stations.size == 1 + done * samples_per_piece

    for step in 1..samples_per_piece + 1 {
      invariant are_samples(stations, pieces) and identical(last, stations[stations.size - 1])

      t = F64(step) / F64(samples_per_piece)
      position = piece.at(t)
      along = last.along + (position - last.position).length()
      last = Station { along, position, direction: piece.direction_at(t) }
      stations.push(last)
    }
  }

  Curve { stations }
}

pub fn Curve.length(self) -> F64 { @stations[@stations.size - 1].along }

// Whether a station is `along` pixels from the start: at an end of the curve if that's not between
// its ends, or else in proportion between the samples on either side.
pub spec fn Curve.has_station(self, station: Station, along: F64) -> Bool {
  (first, last) = (@stations[0], @stations[@stations.size - 1])
  (not (first.along <= along) and identical(station, first))
    or (last.along <= along and identical(station, last))
    or any i in 1..@stations.size { is_between(station, @stations[i - 1], @stations[i], along) }
}

spec fn is_between(station: Station, before: Station, after: Station, along: F64) -> Bool {
  share = (along - before.along) / (after.along - before.along)
  before.along <= along
    and not (after.along <= along)
    and identical(station.position, part_way(before.position, after.position, share))
    and identical(station.direction, part_way(before.direction, after.direction, share).unit())
}

spec fn part_way(from: Point, to: Point, share: F64) -> Point {
  Point { x: from.x + (to.x - from.x) * share, y: from.y + (to.y - from.y) * share }
}

// A distance that's off the curve gives the nearer end.
pub fn Curve.at(self, along: F64) -> Station {
  claim @has_station(result, along)

  next = @stations.partition_point(station => station.along <= along)
  if next == 0 { return @stations[0] }
  if next == @stations.size { return @stations[next - 1] }

  (before, after) = (@stations[next - 1], @stations[next])
  share = (along - before.along) / (after.along - before.along)
  Station {
    along,
    position: before.position.mixed(after.position, share),
    direction: before.direction.mixed(after.direction, share).unit(),
  }
}
