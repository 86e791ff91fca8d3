// The design that's being worked on.
import ../rules/design { sample }

pub var design = sample

pub fn set_text(text: Str) { @design.text = text }
