// The layout, which follows the design and the font's measurements.
import ../rules/arrangement { Arrangement, Refusal }
import ../rules/artwork { Artwork }
import ../rules/composition { Composition }
import ./fonts
import ./own_font
import ./studio

// These are none until the design's font has loaded and the headline has been measured.
pub live artwork = Artwork.of(studio.design, own_font.status, fonts.measured)
pub live outcome: Arrangement? = @artwork?.outcome
pub live composition: Composition? = @artwork?.composition()
pub live refusal: Refusal? = @outcome?.refusal()
