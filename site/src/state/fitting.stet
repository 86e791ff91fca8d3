// The layout, which follows the design and the font's measurements.
import ../rules/artwork { Artwork }
import ../rules/fit { Fit }
import ../rules/layout { Layout }
import ./fonts
import ./own_font
import ./studio

// These are none until the design's font has loaded and the headline has been measured.
pub live artwork = Artwork.of(studio.design, own_font.status, fonts.measured)
pub live outcome: Fit? = @artwork?.outcome
pub live layout: Layout? = @artwork?.layout()
