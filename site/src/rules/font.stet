// Which font a design is set in, and what the browser has measured in a font.
import ./design { Face }
import ./headline { Metrics }

// `name` is for people, and the rest is for the browser.
pub data Font { name: Text = "", family: Text = "sans-serif", weight: Int = 400 }

// If the font's file couldn't be loaded, it's the browser's fallback that's measured and painted.
pub data Measured {
  font: Font = Font {},
  is_fallback: Bool = false,
  metrics: Map<Text, Metrics> = Map(),
}

// The artist's font file. It's `restoring` until the page has looked for the one that was last
// used. Each file gets a new `css_family`, so it's never mistaken for one that was measured before.
pub type OwnFont = restoring | missing | loaded(file_name: Text, css_family: Text)

// A design can outlast the artist's font file, and then it's set in the first of ours.
pub fn face_in_use(face: Face, own: OwnFont) -> Face {
  if face == :own and own is :missing { :poster } else { face }
}

// It's none while the page doesn't know yet whether it has the artist's font.
pub fn font_for(face: Face, own: OwnFont) -> Font? {
  claim (result is none) == (face == :own and own is :restoring)
  claim if face != :own { result?.name == face.font_name }
  claim if face == :own and own is :loaded(file_name, _) { result?.name == file_name }

  used = face_in_use(face, own)
  if used != :own {
    return Font { name: used.font_name, family: "face-{used.name}, sans-serif", weight: 700 }
  }

  :loaded(file_name, css_family) = own else return none
  Font { name: file_name, family: "{css_family}, sans-serif" }
}
