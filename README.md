# Curved Headline Fitter

A web page that runs a video thumbnail's headline along a curve. It stands each letter upright on
the curve, opens the spacing where letters would collide, and finds a large size that fits. It has
no server, and nothing leaves the browser. It's written in Stet, whose pages are experimental, and
has been tried only in Chromium.

    stet run --watch    # serves it at http://127.0.0.1:8080
    stet test           # the page tests need Chromium
    stet prove
    stet release        # writes the site to site/dist

## Using it

1. Type a headline, on one to three lines. Add your own picture if you like, which is cropped about
   its middle to 16:9. If that leaves 1280 × 720, an opaque one keeps its own pixels in the PNG.
2. Block out the subject and the corner badge with ovals and boxes.
3. Drag the path's points, draw a new path, pick a shape, or press **Wrap subject** or **Stack**.
4. Watch the three small previews, which say how tall the letters come out.
5. Export every letter's position and angle as JSON or CSV, or the picture as a PNG.

Tab reaches each handle, the arrows nudge whichever has the focus (further with Shift), and Delete
removes the one that's highlighted. The design, the picture and your own font are kept after a
reload, and are the same in every tab.

Changes to the design can be undone. Wherever the focus is, Ctrl+Z does just what the Undo button
does, and Ctrl+Shift+Z or Ctrl+Y what Redo does. Only an input method that's still composing keeps
them for itself. A field has no history of its own, so Undo in the browser's menu is the page's too,
and Redo there does nothing.

In an export, x and y are the middle of a letter's baseline, in pixels from the top left of a
1280 × 720 picture. The angle is in degrees, clockwise about that point.

## Lines

- A headline has one to three lines. Each has its own text, path, largest size, fill and edge, and
  the rest is shared. A design that was saved before there were lines opens as one.
- **Add line** appends a blank line, with the last one's settings and a path of its own. Any line but
  an only one can be removed.
- Choosing a line's field or path makes it current. The path tools and a line's own settings change
  that line alone, and Wrap subject allows for the other lines' letters.
- Each line has its own size, and a blank one takes no room. If the lines, each set alone, are clear
  of one another, that's the layout. Otherwise letters move along or lines shrink, so that the
  smallest is as large as can be found, and then the others grow. It's never "Won't fit" if the
  lines, each set alone with a largest size of 30, are clear of one another.
- If a line can't be set, the first such line is named, nothing is painted or exported, and the
  others show among the guides. Of lines that lack room only together, the later one is named.
- The stage gives the verdict's reason in short. Stack and Wrap subject blame the room only if the
  text that they'd set isn't right-to-left, missing from the font or too long, and otherwise say
  which.
- The limit of 150 characters is for all lines together. Each preview grades the line whose letters
  are smallest, and the warnings cover every line.
- **Stack** breaks all the words afresh into one to three lines, each under the one before, in the
  room that the areas leave. It makes the smallest line as large as it can find, with fewer lines on
  a tie. It never loses, repeats, splits or reorders a word, or breaks at a no-break space. Blanks at
  a break go, and lines that it joins get one space. Lines keep their settings by number, and new
  ones copy the last. If nothing fits, it says so and changes nothing.
- Each of Stack's lines has some part straight under the line before: their spans, from the leftmost
  box to the rightmost, overlap. Any other way doesn't count as found. Your own paths may go
  anywhere.
- Stack keeps every letter's box 24 px from the frame's edges, unless it finds nothing that fits so.
  It prefers lines that sit close under one another, even if the smallest comes out up to a tenth
  smaller. Your own paths may still run to the edge.
- Exports go line by line, and count lines from 1. Each letter has its line and its own size, and the
  JSON lists the lines. A blank line has no letters, and 0 for its size and outline.

## The shadow

- **Shadow** is shared by every line, and runs from 0 to 20%. At 0 there's none, and a design is set
  and painted just as it was before there were shadows. A design that was saved then opens with 0.
- A letter's shadow is a solid, unblurred copy of its shape and outline, in its line's edge color,
  even for an emoji. It lies behind the letter, moved right and down by that percentage of the
  line's size. Right and down are the picture's, however the letter is turned.
- The stage, the previews and both PNGs show the same shadow. Each of the JSON's `lines` has its
  `shadow_offset`, in pixels to two decimals, which is 0 for a blank line.
- A letter's box holds its shadow, as it holds its outline. So no shadow falls on another letter or a
  blocked area, or is cut off by the frame, and a deeper one can make a line smaller.
- The warning about an edge color that's close in tone to the letters covers a shadow too.

## The rules it keeps

A search proposes a layout. Then `accept`, in site/src/rules/layout.stet, checks each line, and
`compose`, in composition.stet, checks the lines against one another. Only what has passed both can
be painted or exported.

The rules on the left below are proved. These gaps apply to all of them:

- Nothing proves that the page never panics, or that it answers in good time.
- The proofs are about each letter's box, which comes from the browser's measurements. That the
  painted letter and its shadow stay in that box is only tested, pixel by pixel: for ASCII in our
  three fonts, some accents, emoji and invisible characters, one odd font, and shadows at every
  angle.
- Where text is cut into characters, which keeps accents on their letters and flags and emoji whole,
  is only tested. So is which characters count as blank, as no-break spaces or as right-to-left.
- What the page draws and says is only tested, including the areas on the stage, the table, the
  previews' grades and warnings, and the PNGs. So are editing, undo and saving. Undo with an input
  method, or from the browser's menu, has only been tried by hand.

### Each line by itself

| Proved | Only tested |
|-|-|
| Each character is placed once, in order along the curve. Two share a place only if one takes no room. | Keeping words whole, and those with no-break spaces together. |
| Blank characters at a line's ends have no ink and no width. | That they change neither the size nor any letter's place. |
| Each letter stands on the curve and is turned the way that it heads, to a hundredth of a pixel and of a degree. | That this curve is within a pixel, and about a degree, of the path that's drawn. |
| A letter's box is the turned rectangle round its measured ink, outline and shadow. Only a blank character can go without a box, and then it isn't painted. | Noticing that a font doesn't show a letter or an accent, or shows a stand-in. |
| No box leaves the frame, or touches another box or a blocked area. | |
| A line is refused as right-to-left text if it has a right-to-left letter, and only then. | That the letter that's named is the first. |
| The check refuses a layout only for breaking a rule above. An area blocks no more than its rectangle, or a pixel beyond that for an oval. | That shapes with a gap between them are called apart, and that an oval blocks at most 1% beyond its rim. |
| A line is laid out whole, or else it's reported as blank, too long, right-to-left, missing from the font or "Won't fit". That last splits the text into a part that has room and a part that's left over, and loses none. | That no more is left over than need be. |
| A line never gets "Won't fit" if it has room at 28 px in one piece, spaced as on a straight path, from some multiple of 4 px along its path. Room means that it passes the check, ends before the path does, has no space squeezed shut, and has no area in a no-break space. | Finding a layout that needs a jump or opened spacing, and finding a large size. It needn't be the largest, and "Won't fit" doesn't mean that no layout exists. |

### Lines together

| Proved | Only tested |
|-|-|
| Lines are accepted only if each is blank, or laid out whole from its own text, path and largest size. They have at most 150 characters in all, and no box touches another line's. | |
| Lines that are clear of one another when each is set alone are set just like that. | Sharing the room otherwise. So is any "Won't fit" for lines that run into each other, including that it never comes if they're clear at 30 px. |
| A line that's named for a problem of its own really has that problem. | That it's the first such line, and which is named when lines lack room only together. |
| Stack's answer has the same words in the same order, and fits. That's checked on every call. Cutting a line into words keeps each visible character, once and in order. | Where a word ends, and what becomes of blanks. That Stack leaves the areas and the settings alone. That it finds a large size, or any room at all. |
| In Stack's answer, each line's span overlaps that of the line before. That's checked on every call. | That each line is lower than the one before, and that lines are slid under one another where there's room. |
| If Stack finds any way to fit 24 px from the frame's edges, its answer keeps that margin. Its smallest line is then at most a tenth smaller than in the best way that it found. Both are checked on every call. | That it finds such a way when there is one, and that the lines come out close under one another. |

No rule says that lines on your own paths read in order. REVIEWS.md has cases where they don't.

### Exports and drawing

| Proved | Only tested |
|-|-|
| The table, the CSV and the JSON have every character of each line that isn't blank, in order, with its line, position and angle. The files also have its size. The JSON has its box, and each line's text, size, outline, shadow offset and colors. | That the CSV's two decimals give the number back exactly, and the names of the JSON's fields. |
| Every export starts from the design and the font that the page has at that moment, even in the middle of a drag. There's no layout until that font has loaded and the text has been measured. This proof rests on Stet's experimental model of a page. | That the browser measures and paints in the font that it's asked for, and that the stage, the previews and the PNGs agree, shadows included. |
| A stroke that stays within 20 px of its start never becomes a path. | That other strokes do, that the path follows them within 15 px unless it has all 24 points, and that the page otherwise keeps the old path. |

The ranges of a design's numbers are checked when a saved one is read.

## Choices and limits

Where one of these speaks of a headline and its path, it holds for each line by itself.

- A letter's box is the turned rectangle round its ink, outline and shadow, and one pixel more. The
  ink's soft edge may stray from it by less than a pixel. A space has a position but no box, so an
  ordinary one may lie over a blocked area.
- A shadow opens the spacing only as far as its box needs, and a space starts where the shadow ends.
  The sample goes from 97 px to 86 with a shadow of 10%.
- If a font shows nothing for a letter or its accent, or draws É just as it draws E, the page names
  that character and sets nothing, even where the font drops the accent on purpose. It can't tell
  that a shape is merely the wrong one. A character that the font lacks comes from another, if the
  browser has one.
- A character that no font has, in whole or in part, is reported in the same way. The rule is that
  it's missing if the browser paints a font's stand-in for it, which the page finds by swapping the
  stand-in for another. So a font that claims a character and draws a rectangle for it is believed.
  A browser that takes its stand-in from elsewhere, or refuses all web fonts, may defeat the check.
  A blank character that no font has, such as a control character, is left as an unpainted gap.
- An invisible character, such as a pasted soft hyphen, takes no room and doesn't end a word. It's
  still counted and exported, at the position of the character before it.
- Blank characters before the first visible one, or after the last, take no room and aren't painted,
  even if the font draws something for them. They're exported where the headline starts or ends, and
  they count toward the limit on its length.
- While a font loads, no letters are painted and nothing can be exported. If its file can't be
  loaded, the browser's sans-serif is used, and the page and the JSON say so.
- If the saved design can't be read, the page shows the sample, and says so until that's changed.
- Spacing opens by at most 0.45 em inside a word. Past that, the whole word moves on, which is also
  how it gets over a blocked area. A switch keeps the headline in one piece instead.
- The outside of a bend spreads a word, which can then look like two. Nothing warns of it.
- Words with only no-break spaces between them (U+00A0, U+2007 or U+202F) move on as one word, and
  no blocked area may come between them. If they have no room together, that's "Won't fit".
- A headline that won't fit is shown as far as it got, among the guides, and isn't painted.
- The smallest size is 28 px. The lines can have 150 characters in all, a path 24 points, and a
  design 12 areas. The fit is redone at each move of the pointer, even for a huge design. That takes
  milliseconds for an ordinary one, but tens of seconds for 150 characters in one piece on a
  scribble. Three lines on a scribble can take minutes, and so can opening the page once that's
  saved.
- Three short lines that collide take about 15 to 25 ms a move, and about 100 ms if they're piled
  on long arches over a subject.
- A blank line's characters count toward the 150. A line with a problem of its own is named before
  lines that lack room only together. "Too long" names no line, and shows no letters.
- A line keeps off another's letters as it keeps off an area, so its words may jump over them. Lines
  on the same stretch of path can come in any order, with no space between them.
- A new line gets a level path, away from the others, which can be above them. Only the current
  line's path is reached by Tab, and the numbers beside the path tools choose a line too.
- A path that bulges out of the frame can cover buttons, and take their clicks.
- Wrap subject takes the largest area that isn't a badge as the subject. It tries arcs of five ovals
  round that, leaving out any that leave the frame. Between each side of it and the frame's edge, it
  also tries gentle arches at nine heights, level or rising toward it, and one that's nearly
  upright. It refuses only if none has room, with no jump and no letter upside down. It takes the
  largest size, less a third for letters on their sides and a quarter for an arc that's only beside
  the subject.
- Wrap subject takes an arc that moves or shrinks another line only if no other arc has room.
- Stack keeps its margin even if that leaves the lines at 28 px, and otherwise keeps none. Lines are
  close if each is under the one before, and not across the subject from it, with at most a quarter
  of an em between them. Failing that it allows half an em, and then a whole one. If even that would
  cost more than a tenth, it takes the largest, holes and all. One line has no holes.
- Stack's paths are always level. If words may jump, a line may jump over an area. A path is only as
  long as its line needs, unless that's at its largest size and in the middle of its room. Lines
  that would barely overlap there, or not at all, are slid toward one column. A pixel of overlap is
  enough, and the span of a line that jumps includes the gap. So "I WON !" can have its "!" under the
  "I", with "WON" across the subject.
- If Stack plans a jump that the fit doesn't make, and the check refuses the result, Stack settles
  for a smaller size.
- Stack drops the blanks at the headline's ends too. It may break a gap that has an ordinary space
  beside a no-break one, and won't join a line that starts with a lone accent to the one before.
- Letters are set one by one from left to right, with no kerning or joining. So a headline with a
  letter of Hebrew, Arabic or another right-to-left script is refused, and the first such letter is
  named. Those scripts' digits and punctuation aren't letters, and nor is a direction mark.
- A stroke in Draw keeps the old path if it never gets 20 px from where it began, or is under 40 px
  long. A loop that ends where it began is a path.
- For any other stroke inside the frame, the path runs the same way, with every part of each within
  15 px of the other, and a tremble is smoothed out. The limit is the 24 points: if Draw finds none
  that follow the stroke, the path gets all 24, runs from the stroke's start to its end, and misses
  some of the bends between. Expect that past about 11 waves 90 px tall, 3 that are much taller, 4
  turns of a spiral, or 3 sharp corners between long sides. What's drawn outside the frame counts
  as on its edge.
- The grades are a rule of thumb. A typical letter is clear from 8 px high, and mush below 5.5. They
  judge height alone, so white letters on a white hat are still "Clear".
- Undo doesn't cover pictures or fonts. If one that was kept is gone or damaged, the sample picture
  or the Poster font takes its place, with no notice. A browser keeps one design, with no history
  after a reload, so Start over and a reload lose it.
- A restart of the browser's graphics needs a reload. Until then the picture is missing from the
  stage, the previews and the thumbnail, with no notice.
- The badge is drawn in the previews, and left out of the PNG, since a video site adds its own.

## The code

In site/src, rules/ has plain functions and their claims, state/ has the vars and what talks to the
browser, and views/ has the markup. The fonts are cut-down DejaVu, under the license in
site/public/font-license.txt.

It uses Stet's look, icons, data_table, undo, uploads, menus, toasts, tooltips and shortcuts. It
leaves out zoomable, its cropper and gestures, since a drag on the stage has to move a handle and
not the picture. It leaves out panes and tabs, so that the previews stay in view at their true size,
and dialog, since Start over can be undone and needn't ask.
