# Curved Headline Fitter

A web page that runs a video thumbnail's headline along a curve. It stands each letter upright on
the curve, opens the spacing where letters would collide, and finds a large size that fits. It has
no server, and nothing leaves the browser. It's written in Stet, whose pages are experimental, and
has been tried only in Chromium.

    stet run --watch    # serves it at http://127.0.0.1:8080
    stet test           # the page tests need Chromium
    stet prove
    stet release        # writes the site to site/dist

## Using it

1. Type a headline. Add your own picture if you like, which is cropped about its middle to 16:9.
2. Block out the subject and the corner badge with ovals and boxes.
3. Drag the path's points, draw a new path, pick a shape, or press **Wrap subject**.
4. Watch the three small previews, which say how tall the letters come out.
5. Export every letter's position and angle as JSON or CSV, or the picture as a PNG.

Tab reaches each handle, the arrows nudge it (further with Shift), and Delete removes it. Changes to
the design can be undone. The design, the picture and your own font are kept after a reload.

In an export, x and y are the middle of a letter's baseline, in pixels from the top left of a
1280 × 720 picture. The angle is in degrees, clockwise about that point.

## The rules it keeps

A search proposes a layout, and one small function, `accept` in site/src/rules/layout.stet, checks
it. Only a layout that has passed can be painted or exported.

**Proved,** for every input on which the code returns:

- An accepted layout has each character of the headline once, in order along the curve.
- In it, no letter's box touches another's or a blocked area's shape, or leaves the frame. Shapes
  that the check calls apart really have no point in common.
- The check refuses a layout only if it breaks one of those rules.
- A headline is laid out whole, or else it's reported as blank, too long or without room. When there
  is no room, the part that was placed and the part that's left over make up the whole headline.
- The rows of the table and the CSV have the accepted layout's characters, positions and angles.

**Only tested:**

- Accents stay on their letters, and flags and joined emoji stay whole. Cutting is proved to lose
  nothing, but where it cuts comes from Stet's Unicode library.
- A letter stands upright on the curve, and its box holds its ink and outline. The browser measures
  the ink, and a test compares every pixel of an exported PNG with the exported boxes.
- A blocked area's shape covers the oval or box that's drawn for it.
- Shapes with a gap between them are called apart, and the search finds a large size. It needn't be
  the largest possible, and "Won't fit" means that the search found no layout.
- The text of the exported files, the previews' figures, and all that the page draws and does.

## Choices and limits

- A letter's box is the turned rectangle round its ink and outline, and one pixel more. A space has
  a position but no box, so it may lie over a blocked area.
- Spacing opens by at most 0.45 em inside a word. Past that, the whole word moves on, which is also
  how it gets over a blocked area. A switch keeps the headline in one piece instead.
- A headline that won't fit is shown as far as it got, among the guides, and isn't painted.
- The smallest size is 28 px. A headline can have 150 characters, a path 24 points, and a design 12
  areas. The fit is redone at each move of the pointer, which takes milliseconds for an ordinary
  design, but seconds with all three at their limits.
- Letters are set one by one from left to right, with no kerning or joining. That doesn't suit
  Arabic or Hebrew, and the page warns of those.
- The grades are a rule of thumb. A typical letter is clear from 8 px high, and mush below 5.5.
- The badge is drawn in the previews, and left out of the PNG, since a video site adds its own.

## The code

In site/src, rules/ has plain functions and their claims, state/ has the vars and what talks to the
browser, and views/ has the markup. The fonts are cut-down DejaVu, under the license in
site/public/font-license.txt.

It uses Stet's look, icons, data_table, undo, uploads, menus, toasts, tooltips and shortcuts. It
leaves out zoomable, its cropper and gestures, since a drag on the stage has to move a handle and
not the picture. It leaves out panes and tabs, so that the previews stay in view at their true size,
and dialog, since Start over can be undone and needn't ask.
