# Reviews

## 2027-01-09, of 76e8c7d

I drove the released page in Chromium, and checked its exports with geometry of my own.

- In 674 random designs that fit, with accents, emoji, shadows and up to three lines, no character
  was lost, no box overlapped another, an area or the frame's edge, and no ink was outside its box.
- I pressed Stack on about 3,400 designs, and looked at the words, the margin and the holes, at
  pressing it twice, and at whether blocking more of the frame gave a better answer.
- I also tried lowering the largest size on 481 paths, odd text, a paste of 200,000 characters, the
  stage against the PNG, own fonts, a font and a saved design cut short, a 24-megapixel picture, two
  tabs, full storage, and undoing by button and by key.

Unless it says otherwise, a case has the default settings, and the badge is the sample's.

### Bugs

**1. Ctrl+Z after Remove line erases another line's text, and doesn't bring the line back.**

- Input: on a first visit, press Add line and type "BIG". Press Add line and type "NEWS". Press
  Remove line 3, and then Ctrl+Z.
- Right: the lines are the sample's, "BIG" and "NEWS" again. README.md says that changes can be
  undone, and Ctrl+Z is the page's key for Undo, which does undo removing an area, a drag or a slider.
- Seen: line 3 stays gone and line 2 is emptied, which is saved at once. Four more presses bring back
  neither. Two clicks on the Undo button do, but not after a reload. With only two lines, Ctrl+Z
  after Remove line 2 does nothing.

**2. Stack can put a line off to the side of the next, so that the headline reads out of order.**

- Input: "A MASTERPIECE" in the Wide font, with an oval from (720, 230) to (1180, 630), boxes from
  (660, 560) to (1200, 720) and from (480, 100) to (630, 210), and the badge. Press Stack.
- Right: "A" is over "MASTERPIECE". The ticket and README.md have Stack prefer lines that sit close
  under one another. Here that costs nothing: with line 1 moved by hand to run from (200, 194) to
  (460, 194), the sizes are the same, 200 and 88 px, and the margin is kept.
- Seen: "MASTERPIECE" runs from x = 26 to 775, and "A" from 839 to 1019, above and beyond its end.
  The thumbnail reads "MASTERPIECE A".
- It's rare: in 5 of the 3,400 designs, a line had no part under the one before. Another is
  "I WON !" with an oval from (290, 60) to (1010, 720) and the badge, where the "!" lands to the left
  of "I WON".

### For the owner to decide

README.md allows or half allows each of these. I saw them all, and each could hurt an artist.

1. **Lines on one path can swap, and run together.** With "FIRST" and "SECOND" over the sample's
   areas, give both lines the Straight shape. The picture says "SECONDFIRST", with 1 px between the
   boxes, and the page says "Fits" with no warning.
2. **A scribble can freeze the page for minutes, and does so on opening it, since it's saved.** Give
   three lines of 50 characters the same zigzag of 24 points, with x going between 1180 and 100 and
   y = 100, 122, 144 and so on, over the sample's areas with Shadow at 10%. Opening that took 169 s,
   and 28 s with 12 points. README.md warns only of tens of seconds, for a headline in one piece.
3. **Start over doesn't ask, and its Undo is easily lost.** After a reload, or any change in another
   tab, the old design can't be got back. Nor can a picture or a font that has been replaced.
4. **Stack's margin can nearly halve the size.** "GO NOW" over a box from (0, 51) to (1280, 720) gets
   54 px. With one pixel more of room, it gets 28.
5. **Wrap subject can shrink a line to a third, with no warning.** Over the sample's areas with Shadow
   at 10%, put "I SURVIVED" on the sample's path, "100 DAYS IN" on Arch and "THE ARCTIC" on Straight.
   Wrapping line 1 takes it from 101 px to 33.
6. **A kept font that has gone is replaced by Poster with no notice,** though a font that fails to
   load gets one.
7. **White letters with no outline on the sample's white hat are graded "Clear"** on the phone feed.
