# Reviews

## 2027-01-09, of 76e8c7d

I drove the released page in Chromium, and checked its exports with geometry of my own.

- In 674 random designs that fit, with accents, emoji, shadows and up to three lines, no character
  was lost, no box overlapped another, an area or the frame's edge, and no ink was outside its box.
- I pressed Stack on about 3,400 designs, and looked at the words, the margin and the holes, at
  pressing it twice, and at whether blocking more of the frame gave a better answer.
- I also tried lowering the largest size on 481 paths, odd text, a paste of 200,000 characters, the
  stage against the PNG, own fonts, a font and a saved design cut short, a 24-megapixel picture, two
  tabs, full storage, and undoing by button and by key.

Unless it says otherwise, a case has the default settings, and the badge is the sample's.

### Bugs

**1. Ctrl+Z after Remove line erases another line's text, and doesn't bring the line back.**

- Input: on a first visit, press Add line and type "BIG". Press Add line and type "NEWS". Press
  Remove line 3, and then Ctrl+Z.
- Right: the lines are the sample's, "BIG" and "NEWS" again. README.md says that changes can be
  undone, and Ctrl+Z is the page's key for Undo, which does undo removing an area, a drag or a slider.
- Seen: line 3 stays gone and line 2 is emptied, which is saved at once. Four more presses bring back
  neither. Two clicks on the Undo button do, but not after a reload. With only two lines, Ctrl+Z
  after Remove line 2 does nothing.

**2. Stack can put a line off to the side of the next, so that the headline reads out of order.**

- Input: "A MASTERPIECE" in the Wide font, with an oval from (720, 230) to (1180, 630), boxes from
  (660, 560) to (1200, 720) and from (480, 100) to (630, 210), and the badge. Press Stack.
- Right: "A" is over "MASTERPIECE". The ticket and README.md have Stack prefer lines that sit close
  under one another. Here that costs nothing: with line 1 moved by hand to run from (200, 194) to
  (460, 194), the sizes are the same, 200 and 88 px, and the margin is kept.
- Seen: "MASTERPIECE" runs from x = 26 to 775, and "A" from 839 to 1019, above and beyond its end.
  The thumbnail reads "MASTERPIECE A".
- It's rare: in 5 of the 3,400 designs, a line had no part under the one before. Another is
  "I WON !" with an oval from (290, 60) to (1010, 720) and the badge, where the "!" lands to the left
  of "I WON".

### For the owner to decide

README.md allows or half allows each of these. I saw them all, and each could hurt an artist.

1. **Lines on one path can swap, and run together.** With "FIRST" and "SECOND" over the sample's
   areas, give both lines the Straight shape. The picture says "SECONDFIRST", with 1 px between the
   boxes, and the page says "Fits" with no warning.
2. **A scribble can freeze the page for minutes, and does so on opening it, since it's saved.** Give
   three lines of 50 characters the same zigzag of 24 points, with x going between 1180 and 100 and
   y = 100, 122, 144 and so on, over the sample's areas with Shadow at 10%. Opening that took 169 s,
   and 28 s with 12 points. README.md warns only of tens of seconds, for a headline in one piece.
3. **Start over doesn't ask, and its Undo is easily lost.** After a reload, or any change in another
   tab, the old design can't be got back. Nor can a picture or a font that has been replaced.
4. **Stack's margin can nearly halve the size.** "GO NOW" over a box from (0, 51) to (1280, 720) gets
   54 px. With one pixel more of room, it gets 28.
5. **Wrap subject can shrink a line to a third, with no warning.** Over the sample's areas with Shadow
   at 10%, put "I SURVIVED" on the sample's path, "100 DAYS IN" on Arch and "THE ARCTIC" on Straight.
   Wrapping line 1 takes it from 101 px to 33.
6. **A kept font that has gone is replaced by Poster with no notice,** though a font that fails to
   load gets one.
7. **White letters with no outline on the sample's white hat are graded "Clear"** on the phone feed.

## 2027-01-09, a second look, of 6d73e9a

The code is as it was above, and I haven't repeated that review's findings. I drove the released
page in Chromium, and looked at Draw, Wrap subject, pictures, the keyboard and the browser's own
events. These showed nothing wrong:

- About 12,500 random steps, with keys and buttons in the middle of drags. Nothing panicked, undoing
  everything gave the first design, redoing it gave the last, and a reload kept it.
- On 157 random designs, no box moved for blanks at the ends, invisible characters, decomposed
  accents, a blank line, or areas that were repeated or reordered.
- Back, a restored session, a frozen tab, blocked storage, touch on a phone's screen, dead keys,
  quotes and commas in the CSV, and Stack on nearly 150 characters, which took under a second.
- A photo that's turned by its EXIF, cut short, or replaced on disk, and pictures of odd shapes.

Unless it says otherwise, a case starts from a first visit.

### Bugs

**1. Draw turns a wave into a straight line, or into some other wave.**

- Input: remove the areas, press Draw, and draw four even waves from (40, 300) to (1240, 300), going
  45 px above and below that line.
- Right: the path follows the stroke. That's what Draw is for, README.md gives no limit on how a
  stroke may bend, and four waves need only 10 of a path's 24 points.
- Seen: every point has y = 300, and the headline is dead level. It needs no exact stroke: in ten
  shaky ones of four or five waves, the path strayed from the stroke by 43 to 80 px. With two waves,
  it stayed within 17.
- Small strokes go wrong too. A half circle of radius 58 becomes a level line. A whole one, drawn
  clockwise, runs anticlockwise, and "WOW" gets "Won't fit". Stopped just short of closing, it gets
  118 px.

**2. In a line's field, Ctrl+Z doesn't undo Stack, and can splice old text into the line.**

- Input: select the headline, and enter "I SURVIVED 100 DAYS IN THE ARCTIC" over it through an input
  method (I used DevTools' `Input.imeSetComposition` and `Input.insertText`). Press Stack, click in
  line 1, and press Ctrl+Z.
- Right: the headline is on one line again, as it is after Ctrl+Z outside the field.
- Seen: line 1 reads "I SURVIVED 100CRÈME BRÛLÉE DISASTER!", which is saved, and the page says "Fits".
  The Undo button takes it back. If the text was typed with plain keys or pasted, nothing is
  spliced, but Ctrl+Z does nothing, and the same goes after Start over.
- This is akin to bug 1 above, but needs no Remove line, so try a fix on both.

**3. The thumbnail blurs a picture that's already 1280 × 720.**

- Input: choose a 1280 × 720 PNG with small text, and black and white stripes 1 px wide. Export
  "Thumbnail as PNG".
- Right: away from the letters, the pixels are the artist's own. README.md says only that a picture is
  cropped, and this one, at the usual size for a thumbnail, needs neither cropping nor scaling.
- Seen: the stripes go from 0 and 255 to about 67 and 184. A black line 1 px wide becomes gray and
  3 px wide, and the small text is visibly softer.

**4. After the browser's graphics restart, the thumbnail is exported without its picture.**

- Input: in a Chromium whose canvas uses the GPU (I used SwiftShader), choose a picture. Restart the
  graphics process, as a driver's reset would (I used DevTools' `Browser.crashGpuProcess`). Export
  "Thumbnail as PNG".
- Right: the picture comes back, since it's still kept, or else the page says that it's gone.
- Seen: the stage and the previews go blank, and the page still says "Fits" and "Clear". The file has
  letters on a transparent ground. An edit brings back the letters, but the picture takes a reload.

**5. A path that bulges out of the frame lies over the buttons, and takes their clicks.**

- Input: in a window 1700 px wide, pick Arch, and drag its middle point to (200, 60). Click the middle
  of Badge, and then of Shapes.
- Right: a badge is added, and the menu opens.
- Seen: neither happens. The path is drawn across the toolbar and the headline's field. With the point
  at (100, 100), it covers Wrap subject and Remove. A part of a button that's clear of it still works.

### For the owner to decide

1. **Add line puts line 3 above line 1.** Type "I SURVIVED", add "100 DAYS", and add "IN THE ARCTIC".
   With no path touched, the picture reads "IN THE ARCTIC / I SURVIVED / 100 DAYS".
2. **Wrap subject finds no arc for a tall box,** which is how a standing person is blocked out. With
   only a box from (760, 60) to (1240, 720), it says that there's no room even for "A". A curve by
   hand through (40, 560), (300, 300) and (740, 200) sets "NO WAY" at 157 px. All six boxes that I
   tried, from y = 100 or higher down to the bottom, were refused.
3. **The outside of a bend pulls a word apart.** "I SURVIVED" on the sample's path looks like
   "I SUR VIVED". R and V are 58 px apart, where the space is 80 and S and U are 15. Nothing warns of
   it, and the table shows no extra gap there.
4. **Stack and Wrap subject blame the room for other problems.** For "HI שלום", or a character that
   no font has, they say that they found no room, though the verdict has the real reason.
