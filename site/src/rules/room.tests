import ./samples { blocked_box, brief_along, level_brief }

// If nothing had plain room, the claim on `fit` would say nothing.
test "a headline has plain room just where it's clear" {
  // At size 100 these letters stand 30, 75 and 120 pixels from the start, and end at 150.
  brief = Brief { ..level_brief("A B"), blocked: [blocked_box(300, 300, 400, 500)] }
  claim has_plain_room(brief, 100, 0.0) and has_plain_room(brief, 100, 53.0)
  claim not has_plain_room(brief, 100, 54.0) and not has_plain_room(brief, 100, 296.0)
  claim has_plain_room(brief, 100, 297.0) and has_plain_room(brief, 100, 849.0)
  claim not has_plain_room(brief, 100, 851.0)
}

test "letters have plain room outside a bend, and not where they'd collide inside one" {
  arch = brief_along([(400.0, 500.0), (600.0, 300.0), (800.0, 500.0)], "AB")
  bowl = brief_along([(400.0, 300.0), (600.0, 500.0), (800.0, 300.0)], "AB")
  claim has_plain_room(arch, 100, 0.0) and not has_plain_room(bowl, 100, 0.0)
}
