// Everything that the artist has chosen. It's one value, so it can be saved and undone whole.
import json { Json }
import ./area { Area, Pixel }
import ./curve { Curve }
import ./headline { Headline, Metrics, characters }
import ./letter { Brief }
import ./point { Point }

pub const max_lines = 3
pub const max_points = 24
pub const max_areas = 12

pub type Lines = List<Line> where 1 <= it.size <= max_lines
pub type Route = List<Pixel> where 2 <= it.size <= max_points
pub type Areas = List<Area> where it.size <= max_areas

// The limit on the font size is in pixels, and the other three are percentages of that size.
pub type SizeLimit = Int where 30 <= it <= 300
pub type Outline = Int where 0 <= it <= 12
pub type Shadow = Int where 0 <= it <= 20
pub type Tracking = Int where 0 <= it <= 40

// Such as "#ffe23d".
pub type Color = Text where it.size == 7 and it.starts_with("#") and it.bytes[1..].all(is_hex_digit)

fn is_hex_digit(byte: u8) -> Bool { byte is '0'..='9' | 'a'..='f' }

pub table Face | label: Str | font_name: Str {
  poster       | "Poster"   | "DejaVu Sans Condensed Bold"
  wide         | "Wide"     | "DejaVu Sans Bold"
  slab         | "Slab"     | "DejaVu Serif Condensed Bold"
  own          | "Yours"    | ""
}

pub data Line {
  text: Text,
  path: Route,
  max_size: SizeLimit = 200,
  fill: Color = "#ffe83d",
  edge: Color = "#1d0b2b",
}

pub Line is Json

pub data Design {
  lines: Lines,
  areas: Areas,
  face: Face = :poster,
  outline: Outline = 6,
  shadow: Shadow = 0,
  tracking: Tracking = 0,
  may_jump: Bool = true,
}

pub Design is Json {
  is_saved = true
  version = 2

  fn upgrade(take old: DesignV1) -> Design {
    Design {
      lines: [
        Line {
          text: old.text,
          path: old.path,
          max_size: old.max_size,
          fill: old.fill,
          edge: old.edge,
        },
      ],
      areas: old.areas,
      face: old.face,
      outline: old.outline,
      tracking: old.tracking,
      may_jump: old.may_jump,
    }
  }
}

// A design as it was saved when a headline had only one line.
data DesignV1 {
  text: Text,
  path: Route,
  areas: Areas,
  face: Face = :poster,
  fill: Color = "#ffe83d",
  edge: Color = "#1d0b2b",
  max_size: SizeLimit = 200,
  outline: Outline = 6,
  tracking: Tracking = 0,
  may_jump: Bool = true,
}

pub DesignV1 is Json

// What a first visit shows. The areas fit the cook in public/sample.svg.
pub const sample = Design {
  lines: [
    Line {
      text: "CRÈME BRÛLÉE DISASTER!",
      path: [
        Pixel { x: 50, y: 560 },
        Pixel { x: 290, y: 400 },
        Pixel { x: 640, y: 160 },
        Pixel { x: 990, y: 400 },
        Pixel { x: 1230, y: 560 },
      ],
    },
  ],
  areas: [
    Area { kind: :oval, left: 440, top: 212, right: 840, bottom: 632 },
    Area { kind: :box, left: 430, top: 612, right: 850, bottom: 720 },
    Area { kind: :badge, left: 1104, top: 632, right: 1264, bottom: 704 },
  ],
}

pub fn Design.texts(self) -> List<Text> { @lines.map(line => line.text) }

pub fn Line.points(self) -> List<Point> {
  claim result.size == @path.size
  claim every i, pixel in @path { result[i].x == F64(pixel.x) and result[i].y == F64(pixel.y) }

  @path.map(pixel => pixel.point())
}

// Whether a brief has that line's text, path and largest size, and this design's areas and
// settings.
pub spec fn Design.asks_for(self, line: Line, brief: Brief) -> Bool {
  brief.headline.text == line.text
    and brief.curve.follows(line.points())
    and brief.blocked == @areas.map(area => area.shape())
    and brief.max_size == line.max_size
    and identical((brief.outline, brief.tracking), (F64(@outline) / 100.0, F64(@tracking) / 100.0))
    and identical(brief.shadow, F64(@shadow) / 100.0)
    and brief.may_jump == @may_jump
}

pub fn Design.brief(self, line: Line, take headline: Headline) -> Brief {
  claim identical(result.headline, headline)
  claim result.blocked == @areas.map(area => area.shape())
  claim if headline.text == line.text { @asks_for(line, result) }

  Brief {
    headline,
    curve: Curve.through(line.points()),
    blocked: @areas.map(area => area.shape()),
    max_size: line.max_size,
    outline: F64(@outline) / 100.0,
    shadow: F64(@shadow) / 100.0,
    tracking: F64(@tracking) / 100.0,
    may_jump: @may_jump,
  }
}

pub spec fn Design.is_measured_by(self, measured: Map<Text, Metrics>) -> Bool {
  every line in @lines {
    characters(line.text).all(character => measured.has(character))
  }
}

// A brief for each line. It's none until every character has been measured.
pub fn Design.briefs(self, measured: Map<Text, Metrics>) -> List<Brief>? {
  claim (result is not none) == @is_measured_by(measured)
  claim if result is some(briefs) {
    briefs.size == @lines.size and every i, brief in briefs {
      @asks_for(@lines[i], brief) and brief.headline.is_measured_by(measured)
    }
  }

  var briefs = List<Brief>()
  for line in @lines {
    briefs.push(@brief(line, try Headline.of(line.text, measured)))
  }

  briefs
}
