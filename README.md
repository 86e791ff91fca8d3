# Curved Headline Fitter

This web page runs a video thumbnail's headline along a curve, clear of the subject and the corner
badge. It stands each letter upright on the curve, opens the spacing where letters would collide,
finds a large size that fits, and shows how that reads on a phone. It has no server, and nothing
leaves the browser. It's written in Stet, whose pages are experimental, and has been tried only in
Chromium.

## Try it

Run `stet run --watch` and open http://127.0.0.1:8080. A first visit shows a sample, with its cook
and badge already blocked out.

1. Replace the headline with `NO WAY`.
2. Press **Wrap subject**. The path arches over the cook, and the page says "Fits at 200 px."
3. Choose **Export**, and then **Positions and angles as CSV**. The file has these rows, with four
   more between the N and the Y.

```
number,character,x,y,angle,font_size,line
1,N,244.77,252.05,-28.89,200,1
6,Y,1006.95,237.30,26.20,200,1
```

For a thumbnail of your own, add your picture, and block out its subject and badge with ovals and
boxes. Then drag the path's points, pick a shape, or use **Draw**, **Wrap subject** or **Stack**.

## What's proved

A search proposes a layout, and a small check decides whether it can be painted or exported. The
rules below that are marked **Proved** hold for every input. The other rules are only tested, unless
they say that they were tried by hand.

The proofs have three gaps in common. They don't say that the page never panics, or that it answers
in good time. They don't cover what it draws and says, or editing, undo and saving. And they're
about each letter's box, which comes from the browser's measurements. That the painted letter and
its shadow stay in that box is tested pixel by pixel, for ASCII in the three fonts, some accents,
emoji and invisible characters, one odd font, and shadows at every angle. The ink's soft edge may
stray from the box by less than a pixel.

## Setting a line

The frame is 1280 × 720 pixels, and the smallest size is 28 px. A path can have 24 points, and a
design 12 blocked areas.

- **Proved:** Each character is placed once, in order along the curve. Two share a place only if one
  takes no room.
- **Proved:** Each letter stands on the curve and is turned the way that it heads, to a hundredth of
  a pixel and of a degree. That this curve is within a pixel, and about a degree, of the path that's
  drawn is only tested.
- **Proved:** A letter's box is the turned rectangle round its measured ink, outline and shadow, and
  one pixel more. Only a blank character can go without a box, and then it isn't painted.
- **Proved:** No box leaves the frame, or touches another box or a blocked area.
- **Proved:** The check refuses a layout only for breaking those rules, or for text that can't be
  set. An area blocks no more than its rectangle, or a pixel beyond that for an oval. It's only
  tested that shapes with a gap between them count as apart, and that an oval blocks at most 1%
  beyond its rim.

Spacing opens by at most 0.45 em inside a word. Past that, the whole word moves on, which is also
how it jumps over an area. A switch keeps the line in one piece instead. A space has a position but
no box, so an ordinary one may lie over an area. Words with only no-break spaces between them
(U+00A0, U+2007 or U+202F) move as one word, and no area may come between them, even if that means
"Won't fit". The outside of a bend spreads a word, which can then look like two, and nothing warns
of it.

The size that's found is large, but needn't be the largest. The fit is redone at each move of the
pointer, which takes milliseconds for an ordinary design. Three short lines that collide take about
15 to 25 ms, or 100 ms if they're piled on long arches over a subject. On a scribble, 150 characters
in one piece take tens of seconds. Three lines there can take minutes, and so can opening the page
once that's saved.

### Characters and fonts

Text is cut into the characters that a reader sees, so accents stay on their letters, and flags and
emoji stay whole. That's only tested, and so is which characters count as blank, as no-break spaces
or as right-to-left. Digits, punctuation and direction marks never count as right-to-left letters.
Letters are set one by one from left to right, with no kerning or joining.

- **Proved:** A line is refused as right-to-left text if it has a letter of Hebrew, Arabic or
  another such script, and only then. The page names the first one, which is only tested.
- **Proved:** Blank characters at a line's ends have no ink and no width, whatever the font draws
  for them. It's only tested that they change neither the size nor any letter's place, and that
  they're exported where the line starts or ends.
- An invisible character, such as a pasted soft hyphen, takes no room and doesn't end a word. It's
  exported at the position of the character before it.
- A character is missing from the font if the font shows nothing for it or its accent, or draws É
  just as it draws E, even on purpose. The page names that character, but can't tell that a shape is
  merely the wrong one.
- A character that the font lacks comes from another, if the browser has one. If none has all of it,
  the browser paints a stand-in, which the page notices by swapping that for another, and it too
  counts as missing. A blank one, such as a control character, is left as a gap instead. A font that
  claims a character and draws a rectangle for it is believed, and a browser that takes its stand-in
  from elsewhere, or refuses all web fonts, may defeat the check.

While a font loads, no letters are painted and nothing can be exported. If its file can't be loaded,
the browser's sans-serif is used, and the page and the JSON say so.

### The shadow

**Shadow** runs from 0, which is none, to 20%. A letter's shadow is a solid, unblurred copy of its
shape and outline, in its line's edge color, even for an emoji. It lies behind the letter, moved
right and down on the picture by that percentage of the line's size, however the letter is turned.
Since it's in the letter's box, it never falls on another letter or an area, and isn't cut off by
the frame. It opens the spacing only as far as that box needs, and a space starts where it ends. So
it can make a line smaller, as a shadow of 10% takes the sample from 97 px to 86.

## Several lines

A headline has one to three lines. Each has its own text, path, largest size, fill and edge, and the
other settings are shared. Each gets its own size, and a blank one takes no room.

**Add line** appends a blank line with the last one's settings. Its path is level and away from the
others, and can be above them. Any line but an only one can be removed. Choosing a line's field, its
path or its number beside the path tools makes it current, and the path tools and a line's own
settings change that line alone.

- **Proved:** Lines are accepted only if each is blank, or laid out whole from its own text, path
  and largest size, and no box touches another line's. They have at most 150 characters in all,
  counting blank and invisible ones, even on a blank line.
- **Proved:** Lines that are clear of one another when each is set alone are set just like that.
- Otherwise letters move along or lines shrink, so that the smallest is as large as can be found,
  and then the others grow. A line keeps off another's letters as it keeps off an area, so its words
  may jump over them.

Nothing makes lines on your own paths read in order. Two on the same stretch of path can come in
either order, with no space between them.

## When a headline can't be set

If any line can't be set, nothing is painted or exported. The verdict gives the reason, and the
stage gives it in short. The lines that have room show among the guides, and one that won't fit
shows as far as it got.

- **Proved:** A line is laid out whole, or else it's reported as blank, too long, right-to-left,
  missing from the font or "Won't fit". A line that's named for a problem of its own really has it.
- **Proved:** When a line has no room by itself, "Won't fit" splits its text into a part that has
  room and a part that's left over, and loses none. That no more is left over than need be is only
  tested.
- **Proved:** A line by itself never gets "Won't fit" if it has room at 28 px in one piece, spaced
  as on a straight path, from some multiple of 4 px along its path. Room means that it passes the
  check, ends before the path does, has no space squeezed shut, and has no area in a no-break space.
  Finding a layout that needs a jump or opened spacing is only tested, and "Won't fit" doesn't mean
  that none exists.
- Several lines never get "Won't fit" if they're clear of one another when each is set alone with a
  largest size of 30.

Of several reasons, the first of these wins:

1. The headline is too long, which names no line and shows no letters. But if any line is
   right-to-left or has a missing character, this counts only when the first line with a problem is
   too long by itself.
2. A line has a problem of its own, and the first such line is named. Right-to-left text comes
   before a missing character, and that before length or room.
3. Lines lack room only together, and the later one is named.

When Stack or Wrap subject finds nothing, it changes nothing, and says why. It blames the room only
if the text that it would set isn't right-to-left, missing from the font or too long. For Wrap
subject that's the current line, so its reason can differ from the verdict's.

## Making a path

### Draw

A stroke that's under 40 px long, or never gets 20 px from where it began, is a slip and keeps the
old path. **Proved:** A stroke that stays within those 20 px never becomes a path.

Any other stroke does, even a loop that ends where it began. The path runs the same way, with every
part of each within 15 px of the other, and a tremble is smoothed out. What's drawn outside the
frame counts as on its edge. If Draw finds no 24 points that follow the stroke, the path gets all
24, runs from the stroke's start to its end, and misses some of the bends between. Expect that past
about 11 waves 90 px tall, 3 that are much taller, 4 turns of a spiral, or 3 sharp corners between
long sides.

### Wrap subject

The subject is the largest area that isn't a badge. Wrap subject tries arcs of five ovals round it,
leaving out any that leave the frame. Between each side of it and the frame's edge, it also tries
gentle arches at nine heights, level or rising toward it, and one that's nearly upright.

An arc counts if the line has room on it beside the other lines' letters, with no jump and no letter
upside down. The largest size wins, less a third for letters on their sides and a quarter for an arc
that's only beside the subject. An arc that moves or shrinks another line wins only if no other
counts.

### Stack

Stack breaks all the words afresh into one to three level lines, each lower than the one before, in
the room that the areas leave. It makes the smallest line as large as it can find, with fewer lines
on a tie. It leaves the areas and the shared settings alone. Lines keep their own settings by
number, and new ones copy the last.

Stack checks its answer against these three rules on every call, and the proofs rest on that check.
That it finds a large size, a way to keep the margin, or any room at all is only tested.

- **Proved:** The lines fit, and no word is lost, repeated, split or moved. Cutting a line into
  words keeps each visible character, once and in order, though where a word ends is only tested.
- **Proved:** Each line overlaps the one before from side to side, going from its leftmost box to
  its rightmost.
- **Proved:** If Stack finds any way to keep every box 24 px from the frame's edges, it keeps that
  margin, even at 28 px. Its smallest line is then at most a tenth smaller than in the best way that
  it found.

If it finds no such way it keeps no margin, and your own paths never need one. The tenth goes to
bring the lines close, which means that each is under the one before, and not across the subject
from it, with at most a quarter of an em between them. Failing that it allows half an em, and then a
whole one. If even that would cost more than the tenth, it takes the largest, holes and all. A
single line always counts as close.

Stack never breaks at a no-break space, unless there's an ordinary one beside it. Blanks at a break
and at the headline's ends go, and lines that it joins get one space. It won't join a line that
starts with a lone accent to the one before.

If words may jump, a line may jump over an area. A path is only as long as its line needs, unless
that's at its largest size and in the middle of its room. Lines that would barely overlap there, or
not at all, are slid toward one column. Stack has two limits:

- A pixel of overlap is enough, and a line that jumps includes its gap. So "I WON !" can have its
  "!" under the "I", with "WON" across the subject.
- If Stack plans a jump that the fit doesn't make, and the check refuses the result, it settles for
  a smaller size.

## Previews and exports

Three previews grade the line whose letters are smallest. As a rule of thumb, a typical letter is
clear from 8 px high, and mush below 5.5. The grades judge height alone, so white letters on a white
hat are still "Clear". Any line gets a warning for letters that are upside down, or for an outline
or a shadow that's close in tone to them.

The exports are thumbnail.png, headline.png with the letters alone, headline.json and headline.csv.
The stage, the previews and the PNGs show the same letters and shadows. The badge is drawn in the
previews and left out of the PNGs, since a video site adds its own. Your own picture is cropped
about its middle to 16:9, and if that leaves 1280 × 720, an opaque one keeps its own pixels in the
thumbnail.

In an export, x and y are the middle of a letter's baseline, in pixels from the top left. The angle
is in degrees, clockwise about that point. Letters go line by line, and lines count from 1.

- **Proved:** The table, the CSV and the JSON have every character of each line that isn't blank, in
  order, with its line, position and angle. The files also have its size, and the JSON its box. That
  the CSV's two decimals give a number back exactly is only tested.
- **Proved:** The JSON lists the lines, each with its text, size, outline, colors and
  `shadow_offset`, which is in pixels to two decimals. A blank line has no letters, and 0 for those
  three numbers. The names of the fields are only tested.
- **Proved:** Every export starts from the design and the font that the page has at that moment,
  even in the middle of a drag. There's no layout until the text has been measured in that font.
  This rests on Stet's experimental model of a page, and that the browser really uses the font is
  only tested.

After the browser's graphics restart, the picture is missing from the stage, the previews and the
thumbnail, with no notice, until you reload.

## Editing, undo and saving

Tab reaches each area's handles and the current line's. The arrows nudge the handle that has the
focus, further with Shift, and Delete removes the one that's highlighted. A path that bulges out of
the frame can cover buttons, and take their clicks.

Changes to the design can be undone, but Undo doesn't bring back a picture or a font file. Wherever
the focus is, Ctrl+Z does what the Undo button does, and Ctrl+Shift+Z or Ctrl+Y what Redo does. Only
an input method that's still composing keeps them for itself. A field has no history of its own, so
Undo in the browser's menu is the page's too, and Redo there does nothing. The input method and that
menu have only been tried by hand.

The design, the picture and your own font are kept after a reload, and are the same in every tab. A
browser keeps one design, and not its history, so Start over and then a reload lose it. A design
that was saved with no list of lines opens as one line, and one with no shadow opens with 0. If a
saved design can't be read, or has a number out of range, the page shows the sample, and says so
until that's changed. If a kept picture or font is gone or damaged, the sample picture or the Poster
font takes its place, with no notice.

## Working on it

    stet test       # the page tests need Chromium
    stet prove
    stet release    # writes the site to site/dist

In site/src, rules/ has plain functions and their claims, state/ has the vars and what talks to the
browser, and views/ has the markup. A module's tests are beside it. The page tests share
helpers.tests, and the rules' tests share rules/samples.tests.

| To follow | Start in rules/ with |
|-|-|
| The search for a layout | arrangement.stet, which uses fit.stet for each line and sharing.stet for lines that collide |
| The check of that layout | `accept` in layout.stet, and then `compose` in composition.stet |
| Why a line can't be set | reason.stet |
| Draw and Wrap subject | tracing.stet and wrap.stet |
| Stack | stack.stet, which has shelves.stet find room for its lines |

The page uses Stet's look, icons, data_table, undo, uploads, menus, toasts, tooltips and shortcuts.
It leaves out zoomable, its cropper and gestures, since a drag on the stage has to move a handle and
not the picture. It leaves out panes and tabs, so that the previews stay in view at their true size,
and dialog, since Start over can be undone and needn't ask. The fonts are cut-down DejaVu, under the
license in site/public/font-license.txt.
