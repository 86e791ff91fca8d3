// Finds a few points whose curve follows a stroke. Each choice is judged by the very curve that it
// would give.
import ./area { Pixel, frame_height, frame_width }
import ./curve { Piece, pieces_through }
import ./design { Route, max_points }
import ./point { Point }

// A stroke is a slip of the hand unless it's this many pixels long, and gets this far from its
// start.
const least_length = 40.0
const least_reach = 20.0

// A stroke and a curve are compared at places about `step` pixels apart. The tolerance leaves room
// for what lies between those, so that the two are within 15 pixels everywhere.
const step = 4.0
const tolerance = 12.0

// Sliding its points won't save a curve that strays further than this, and would slow the drag.
const hopeless = 48.0

// In pixels: how much of a gentle stroke there is for each point of its path, and how far any other
// has to leave a straight line for that to be a bend.
const stroke_per_point = 190.0
const least_bend = 15.0

// How many places on each side are averaged to take the tremble out of one.
const steadying = 3

// It's none for a slip.
pub fn from_stroke(stroke: [Point]) -> Route? {
  // However much a tap wobbles, it isn't a path.
  claim if stroke.all(point => (point - stroke[0]).length() < 20.0) { result is none }

  is_slip = length_of(stroke) < least_length or not gets_away(stroke)
  if is_slip { none } else { Route.of(traced(stroke)) }
}

fn length_of(points: [Point]) -> F64 {
  List.filled_by(points.size, i => (points[i] - points[max(i - 1, 0)]).length()).sum()
}

fn gets_away(points: [Point]) -> Bool {
  points.any(point => (point - points[0]).length() >= least_reach)
}

// Evenly spaced places of a stroke, and the same without their tremble. `peak` is the one that's
// farthest from the start.
data Stroke { drawn: List<Point>, steady: List<Point>, peak: Size }

// The furthest that part of a stroke gets from something, and at which of its places.
data Stray { pixels: F64, place: Size }

// The places that are tried as a path's points, and how the stroke strays from each piece of it.
data Trial { places: List<Size>, strays: List<Stray> }

// A few evenly spaced points do for a gentle stroke, and any other gets them where it bends. If it
// finds none that follow the stroke, it gives as many as a path can have.
fn traced(points: [Point]) -> List<Pixel> {
  require gets_away(points)

  pieces = gentle_pieces(points)
  stroke = Stroke(points, pieces)
  var trial = stroke.trial(List.filled_by(pieces + 1, n => stroke.last() / pieces * n))
  if not trial.follows() or not gets_away(trial.places.map(place => stroke.steady[place])) {
    trial = stroke.adjusted(stroke.filled_in(stroke.trial(stroke.bends())))
  }

  stroke.pixels_at(trial.places)
}

// How many pieces the path gets if the stroke is gentle. A tremble adds to a stroke's length, so
// this goes by its length once steadied. That takes a Stroke of its own, since the places of the
// one that's traced depend on the answer.
fn gentle_pieces(points: [Point]) -> Int {
  steady_length = length_of(Stroke(points, 1).steady)
  (steady_length / stroke_per_point).ceil().to_int_clamped(1, max_points - 1)
}

// Its places divide evenly into so many pieces. What's outside the frame is moved to the edge.
fn Stroke.new(points: [Point], pieces: Int) -> Stroke {
  last =
    pieces * ((length_of(points) / step / F64(pieces)).ceil().to_int() else panic("it's finite"))
  drawn = evenly_along(points, last).map(point => in_frame(point))
  var steady = List.filled_by(drawn.size, i => {
    reach = min(steadying, min(i, last - i))
    var sum = Point {}
    for point in drawn[i - reach..i + reach + 1] { sum += point }
    sum / F64(2 * reach + 1)
  })

  // Steadying would shrink a small loop into a slip.
  farthest = in_frame(points.max_by(it => (it - points[0]).length()) else panic("it gets away"))
  peak = List.filled_by(last - 1, i => i + 1).min_by(i => (drawn[i] - farthest).length())
    else panic("it's longer than two steps")
  if not gets_away([drawn[0], drawn[last]]) { steady[peak] = farthest }
  Stroke { drawn, steady, peak }
}

fn in_frame(point: Point) -> Point {
  Point { x: point.x.clamp(0.0, F64(frame_width)), y: point.y.clamp(0.0, F64(frame_height)) }
}

fn evenly_along(points: [Point], steps: Int) -> List<Point> {
  var distances: List<F64> = [0.0]
  for i in 1..points.size {
    distances.push(distances[i - 1] + (points[i] - points[i - 1]).length())
  }

  List.filled_by(steps + 1, n => {
    along = distances[points.size - 1] * (F64(n) / F64(steps))
    next = distances.partition_point(it => it <= along)
    if next == points.size { return points[next - 1] }
    share = (along - distances[next - 1]) / (distances[next] - distances[next - 1])
    points[next - 1].mixed(points[next], share)
  })
}

fn Stroke.last(self) -> Size { @drawn.size - 1 }

fn Stroke.pixels_at(self, places: [Size]) -> List<Pixel> {
  places.map(place => Pixel.nearest(@steady[place]))
}

fn Stroke.trial(self, places: [Size]) -> Trial {
  pieces = pieces_through(@pixels_at(places).map(pixel => pixel.point()))
  strays = List.filled_by(pieces.size, i => @stray_from(pieces[i], places[i], places[i + 1]))
  Trial { places, strays }
}

// Walks a piece and its part of the stroke together, moving on along one or both so as to stay
// closest. Neither turns back, so a piece that has the right shape and runs the wrong way strays.
fn Stroke.stray_from(self, piece: Piece, from: Size, to: Size) -> Stray {
  most = length_of([piece.from, piece.pull_out, piece.pull_in, piece.to])
  steps = (most / step).floor().to_int() else panic("it's finite")
  curve = List.filled_by(steps + 2, n => piece.at(F64(n) / F64(steps + 1)))

  var place = from, n = 0, worst = Stray { pixels: (@drawn[from] - curve[0]).length(), place }
  while place < to or n <= steps {
    (next_place, next_n) = (min(place + 1, to), min(n + 1, steps + 1))
    both = (@drawn[next_place] - curve[next_n]).length()
    stroke_alone = (@drawn[next_place] - curve[n]).length()
    curve_alone = (@drawn[place] - curve[next_n]).length()
    if place < to and stroke_alone < min(both, curve_alone) {
      place = next_place
    } else if n <= steps and curve_alone < both {
      n = next_n
    } else {
      (place, n) = (next_place, next_n)
    }

    gap = (@drawn[place] - curve[n]).length()
    if gap > worst.pixels { worst = Stray { pixels: gap, place } }
  }

  worst
}

fn Trial.worst(self) -> F64 {
  @strays.map(stray => stray.pixels).max() else panic("it has a piece")
}

fn Trial.follows(self) -> Bool { @worst() <= tolerance }

// One bad piece counts for more than several that are nearly right.
fn Trial.cost(self) -> F64 {
  @strays.sum(stray => stray.pixels * stray.pixels * stray.pixels)
}

// The ends, and the crests and corners that straight lines between them would miss.
fn Stroke.bends(self) -> List<Size> {
  is_open = gets_away([@drawn[0], @drawn[@last()]])
  var places: List<Size> = if is_open { [0, @last()] } else { [0, @peak, @last()] }
  while places.size < max_points {
    bend = List
        .filled_by(places.size - 1, i => @stray_from_chord(places[i], places[i + 1]))
        .max_by(stray => stray.pixels)
      else panic("it has a chord")
    if bend.pixels <= least_bend { break }
    places = (places + [bend.place]).sorted()
  }

  places
}

fn Stroke.stray_from_chord(self, from: Size, to: Size) -> Stray {
  (start, chord) = (@steady[from], @steady[to] - @steady[from])
  (direction, length) = (chord.unit(), chord.length())
  var worst = Stray { pixels: 0.0, place: from }
  for place in from + 1..to {
    offset = @steady[place] - start
    pixels = (offset - direction * offset.dot(direction).clamp(0.0, length)).length()
    if pixels > worst.pixels { worst = Stray { pixels, place } }
  }

  worst
}

// Adds points to the piece that strays most, each where it does or else in its middle.
fn Stroke.filled_in(self, take trial: Trial) -> Trial {
  while not trial.follows() and trial.places.size < max_points {
    piece = List
        .filled_by(trial.strays.size, i => i)
        .filter(i => trial.places[i + 1] - trial.places[i] > 1)
        .max_by(i => trial.strays[i].pixels)
      else break
    (from, to) = (trial.places[piece], trial.places[piece + 1])
    trial = [trial.strays[piece].place, (from + to) / 2]
        .filter(place => from < place < to)
        .map(place => @trial(trial.places[..piece + 1] + [place] + trial.places[piece + 1..]))
        .min_by(it => it.cost())
      else panic("the piece has a middle")
  }

  trial
}

// Once there are no more points to add, this slides each toward a neighbor if that helps.
fn Stroke.adjusted(self, take trial: Trial) -> Trial {
  for percent in [30, 15, 30, 8] {
    for i in 1..trial.places.size - 1 {
      if trial.follows() or trial.worst() > hopeless { return trial }
      if trial.places[i] == @peak { continue }
      for neighbor in [i - 1, i + 1] {
        place = trial.places[i] + (trial.places[neighbor] - trial.places[i]) * percent / 100
        moved = @trial(trial.places[..i] + [place] + trial.places[i + 1..])
        if moved.cost() < trial.cost() { trial = moved }
      }
    }
  }

  trial
}
