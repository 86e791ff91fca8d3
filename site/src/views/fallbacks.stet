import icons { Icon }
import ../state/fonts
import ../state/studio

// Says when the page is showing something else than what the artist chose.
pub view Fallbacks() {
  <div class="fallbacks" role="status">
    if studio.shows_sample_instead {
      <Notice>"Your saved design couldn’t be read, so this is the sample."</Notice>
    }
    if fonts.is_fallback {
      <Notice>
        "The font couldn’t be loaded, so the letters are in the browser’s sans-serif."
      </Notice>
    }
  </div>
}

view Notice(children: view()) {
  <p><Icon name={icons.triangle_alert}/><span>children()</span></p>
}
