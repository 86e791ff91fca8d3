// The room that a line needs on a level path, and the room that the frame has for it. A line is
// taken for a row of rectangles, which is far quicker than setting its letters.
import ./area { Area, frame_width }
import ./letter { Brief }
import ./point { Point }
import ./spacing { Setter, word_step }

// Shapes that touch aren't apart, so this many pixels are kept between them.
const hair = 0.05

// The shape that an oval blocks reaches this much further from its middle than the oval does.
const oval_reach = 1.006

// Part of the way across, in pixels.
pub data Stretch { left: F64, right: F64 }

pub fn Stretch.overlaps(self, other: Stretch) -> Bool {
  @left < other.right and other.left < @right
}

// The room that a line takes at one size, in pixels from the start of a level path. It can jump
// over an area between two of its pieces, but may land as much as a stride beyond it.
pub type Strip {
  pub readonly top: F64,
  pub readonly bottom: F64,
  pub readonly length: F64,
  pub readonly pieces: List<Stretch>,
  pub readonly stride: F64,
} where pieces.size > 0

pub fn Strip.new(brief: Brief, size: Size) -> Strip {
  (setter, shadow) = (Setter(brief, size), brief.shadow_offset(size))
  var top = 0.0, bottom = 0.0, along = 0.0, pieces = List<Stretch>()
  for span in setter.unbroken_spans() {
    var boxes = List<Stretch>()
    for i in span.start..span.end {
      along += setter.gaps[i]
      extent = brief.extent(brief.headline.glyphs[i], size) else continue
      (top, bottom) = (min(top, extent.top), max(bottom, extent.bottom + shadow))
      boxes.push(Stretch { left: along + extent.left, right: along + extent.right + shadow })
    }

    // The spare pixel is for the slightly smaller sizes that the fit tries on its way to this one.
    pieces.push(Stretch { left: boxes[0].left - 1.0, right: boxes[boxes.size - 1].right + hair })
  }

  length = (setter.length_from(0) + hair).ceil()
  Strip { top: top - hair, bottom: bottom + hair, length, pieces, stride: word_step * F64(size) }
}

pub fn strips_of(briefs: [Brief], size: Int) -> List<Strip> {
  briefs.map(brief => Strip(brief, size))
}

// Where strips may go: off the areas, and `margin` pixels or more from the frame's edges. With a
// `max_hole`, there are no more pixels than that between one line and the next.
pub data Bounds { areas: List<Area>, margin: Size = 0, max_hole: F64? = none }

// The parts of a band across the frame that no area or margin reaches into, from left to right.
pub fn open_stretches(bounds: Bounds, top: F64, bottom: F64) -> List<Stretch> {
  var covered = bounds.areas.filter_map(area => covered_by(area, top, bottom))
  covered.push(Stretch { left: F64(frame_width - bounds.margin), right: F64(frame_width) })
  covered.sort_with((a, b) => a.left < b.left)
  var open = List<Stretch>(), left = F64(bounds.margin)
  for stretch in covered {
    if left < stretch.left { open.push(Stretch { left, right: stretch.left }) }
    left = max(left, stretch.right)
  }

  open
}

fn covered_by(area: Area, top: F64, bottom: F64) -> Stretch? {
  center = area.center()
  radii = Point { x: F64(area.width()), y: F64(area.height()) }
    * if area.kind == :oval { oval_reach / 2.0 } else { 0.5 }

  // How far the band is from the area's middle, as a share of the way to its top or bottom.
  away = (center.y.clamp(top, bottom) - center.y).abs() / radii.y
  if away > 1.0 { return none }
  reach = if area.kind == :oval { radii.x * (1.0 - away * away).sqrt() } else { radii.x }
  Stretch { left: center.x - reach, right: center.x + reach }
}
