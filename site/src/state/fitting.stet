// The layout, which follows the design and the font's measurements.
import ../rules/fit { Fit, fit }
import ../rules/headline { Headline }
import ../rules/layout { Layout }
import ./fonts
import ./studio

// These two are none until the headline has been measured.
pub live headline = Headline.of(studio.design.text, fonts.measured.metrics)
pub live outcome: Fit? = @headline.map(headline => fit(studio.design.brief(headline)))

pub live layout: Layout? = if @outcome is some(:fitted(accepted)) { accepted } else { none }
