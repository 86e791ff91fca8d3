// The layout, which follows the design and the font's measurements.
import ../rules/fit { Fit, fit }
import ../rules/headline { Headline }
import ../rules/layout { Layout }
import ./fonts
import ./studio

// It's none until the headline has been measured.
pub live outcome: Fit? = Headline.of(studio.design.text, fonts.measured.metrics)
  .map(headline => fit(studio.design.brief(headline)))

pub live layout: Layout? = if @outcome is some(:fitted(accepted)) { accepted } else { none }
