// Loads the chosen font, and has the browser measure the headline's characters in it.
import browser
import ../rules/font { Measured, face_in_use, font_for }
import ../rules/headline { characters }
import ./own_font
import ./ruler { css_of }
import ./studio

// It's a port so that a test can make a font slow to load, or fail to.
pub port FontFiles {
  load(css: Text) within forever -> loaded | failed
}

pub data BrowserFonts {}

pub BrowserFonts is FontFiles {
  fn load(self, css: Text) -> FontFiles.load {
    faces = await document.fonts.load(css) catch _ { [] }
    if faces.is_empty() { :failed } else { :loaded }
  }
}

// While another font loads, this stays on the last one, and there's no artwork.
pub var measured = Measured {}

pub live face = face_in_use(studio.design.face, own_font.status)
live chosen = font_for(studio.design.face, own_font.status)
live texts = studio.design.texts()
pub live is_fallback = @measured.font == @chosen and @measured.is_fallback

task measure_headline {
  restart on @chosen, @texts

  font = @chosen else return
  if @measured.font != font {
    await ruler.load_probe()
    answer = await FontFiles.load(css_of(font))
    @measured = Measured { font, is_fallback: answer is not :loaded }
  }

  pen = ruler.pen_for(font)

  // Stack may join lines with a space, though none has been typed.
  for character in @texts.flat_map(text => characters(text)) + [" "] {
    if @measured.metrics.has(character) { continue }
    @measured.metrics[character] = ruler.metrics_of(pen, font, character)
  }
}
