import ./samples { blocked_box, brief_along, level_brief }

fn distances(draft: Draft) -> List<Text> { draft.letters.map(letter => letter.along.to_fixed(0)) }
fn draft_of(brief: Brief) -> Draft { Setter(brief, 100).draft(needs_all: true) }

test "on a straight line, letters keep the font's own spacing" {
  expect distances(draft_of(level_brief("AB W"))) == ["30", "90", "135", "200"]
  expect distances(draft_of(Brief { ..level_brief("AB"), tracking: 0.2 })) == ["30", "110"]
}

test "a letter that reaches back under its neighbor is given room" {
  // The font would put the j 45 pixels on, but the boxes reach 26 and 31 pixels toward each other,
  // and keep 2.5 apart.
  expect distances(draft_of(level_brief("Aj"))) == ["30", "90"]
}

test "a shadow moves the next letter on only if it needs the room, and never fills a space" {
  expect distances(draft_of(Brief { ..level_brief("AB C"), shadow: 0.05 }))
    == ["30", "90", "140", "185"]

  // The boxes are 52 + 19.5 pixels wide, and keep 2.5 apart.
  expect distances(draft_of(Brief { ..level_brief("AB"), shadow: 0.195 })) == ["30", "104"]
}

test "the spacing opens inside a bend, and not outside one" {
  arch = draft_of(brief_along([(400.0, 500.0), (600.0, 300.0), (800.0, 500.0)], "AB"))
  expect distances(arch) == ["30", "90"]

  // The boxes' top corners are 129 pixels from the center and 26 to the side, so the letters have
  // to be 2 × 200 × atan(26 / 129) = 79.6 pixels apart. A nudge is 1.5 more.
  bowl = draft_of(brief_along([(400.0, 300.0), (600.0, 500.0), (800.0, 300.0)], "AB"))
  expect 79.5 < bowl.letters[1].along - bowl.letters[0].along < 81.2
}

test "a space doesn't close up inside a bend" {
  // Without the space the letters need 79.6 pixels, as above, and 24 of the space's 30 are kept.
  bowl = draft_of(brief_along([(400.0, 300.0), (600.0, 500.0), (800.0, 300.0)], "A B"))
  expect 103.5 < bowl.letters[2].along - bowl.letters[0].along < 105.2
}

test "a word jumps over a blocked area in one piece" {
  brief = Brief { ..level_brief("AB CD"), blocked: [blocked_box(320, 300, 500, 500)] }
  draft = draft_of(brief)
  expect draft.runs == [Span { start: 0, end: 3 }, Span { start: 3, end: 5 }]
  expect distances(draft) == ["30", "90", "135", "428", "488"]
}

test "if words may not jump, the whole headline moves past the area" {
  blocked = [blocked_box(320, 300, 500, 500)]
  draft = draft_of(Brief { ..level_brief("AB CD"), blocked, may_jump: false })
  expect distances(draft) == ["430", "490", "535", "580", "640"]
}

test "each run is centered in its own room" {
  brief = Brief { ..level_brief("A B"), blocked: [blocked_box(180, 300, 700, 500)] }
  var draft = draft_of(brief)
  Setter(brief, 100).center(edit draft)
  expect draft.letters[0].position.x.is_near(140.0, 8.0)
  expect draft.letters[2].position.x.is_near(900.0, 8.0)
}
