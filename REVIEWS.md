# Reviews

Each is of the commit that it names. Bugs 1, 2, 4 and 5 have since been fixed, and README.md lists
3, 6 and 7 under "Known limits".

## 2027-01-09, of commit 90b6baa

I drove the built page in Chromium, on a desktop and at a phone's size, and tried:

- 60 random designs on all five shapes, at the limits of nails, size and tolerance. A separate script
  checked the steps as text for continuity, repeated pairs, the preview, the lengths to cut and, on a
  sample of the threads, grazing. It checked the template's nails and page numbers too. All held.
- Odd strokes, names and typed numbers, keys behind dialogs, damaged links, two tabs, a killed
  browser, the largest designs, and recoloring, Undo and discarding with several kept designs.

I didn't try another browser or a real printer.

### Bugs, worst first

Each starts in a fresh browser.

**1. Passing through a kept design's colors overwrites that design, even if the picker is canceled.**

- *Input.* Choose Heart and the Rose swatch. In the shade picker, go down to pure black (Ctrl+Down
  eight times) and press Enter. Choose Heart again, which keeps the black heart as Design 1. Open the
  picker, go down to black again, and press Escape.
- *Right answer.* Design 1 is still black. It was never opened or recolored, and README.md says
  "Nothing else changes a kept design's colors."
- *What happened.* Design 1 is the usual rose Heart, also after a reload. Going on from black to
  another shade gives Design 1 that shade, and Undo then makes it rose, not black.
- *It also happens between two kept designs.* With a black heart as Design 1 and a #b6547c one as
  Design 2, open Design 2, go down to black and back up in one visit, and Undo. They should be as they
  were. Design 1 is #b6547c and Design 2 is #1f0f15, which nobody chose.
- *And without the picker.* Choose Heart, Pale, Heart, Pale and Undo. The kept pale heart is dark.

**2. Undoing back past a design that was put aside strips its kept entry of its colors.**

- *Input.* Choose Heart, give Rose the shade #111111 and the name "Black", choose Pale, and "Clear the
  frame", as in the ticket's case 5. The black heart is kept. Undo five times, to get back to Whirl,
  and reload.
- *Right answer.* The black heart is still under "Kept designs". Those stay until they're discarded,
  and change color only when a kept design is recolored or that's undone. These three changes were
  made before it was kept.
- *What happened.* The entry is the usual Heart, rose on a dark board. The shade and the name are gone
  for good, without a warning.

**3. A link that's the first thing opened after a crash is dropped without a word.**

- *Input.* Clear the frame, draw an arc, and kill the browser two seconds later. Start it again, and
  open a link to Star.
- *Right answer.* The page asks "Open the shared design?", as it does after a clean exit.
- *What happened.* It shows the arc, with no question and no message, and the link is gone from the
  address. That was so in three tries out of three. No work was lost.

### For the owner to decide

- **Should an empty frame be kept?** Clear the frame, choose a rectangle with 173 nails, name a swatch,
  and open a link. It replaces them without asking, and only Undo can bring them back.
- **Should a tab that's winding follow another tab?** At step 3 of Whirl, open a link to Heart in a
  second tab. The first now shows step 1 of Heart, with no notice. Whirl's place is kept, but a crafter
  who reads only the large numbers would wind the wrong nails.
- **Should a piece that's being wound always have its own entry?** Keep a pale Heart, choose Heart, and
  wind two steps. The only entry is the pale one, although README.md says that each design you've begun
  to wind is kept. Discarding it loses the place in the dark one too, after the usual question.
- **Should saved work that can't be read get a warning?** After I put one kept design out of range by
  hand, the whole list vanished without a word. I found no way for the page itself to save such a one.
- **Is the largest pattern sheet too slow?** With 202,491 steps it took 50 s to open, and with 60,444
  it took 10 s. Everything else that I timed took under 6 s. Nobody could wind either by hand.

## 2027-01-09, a second look, of commit a489a40

The code is the same as above, so bugs 1 to 3 still stand, and these go on from 4. I drove the released
site in Chromium, with a mouse, keys and emulated touch, and looked where the first review didn't.
These held:

- Designs, places and links saved by three older builds (45a23f8, 49b9ab2 and c408d82) open with the
  same steps. A tab that's left on c408d82 doesn't spoil newer saved work, and says that it can't save.
- The pattern sheet as a PDF has all 1,180 steps of a design, in order, on A4, Letter and A5, sideways,
  in dark mode and from a phone.
- The template's own checks in pages.tests pass for every size of every shape on both papers, with
  seven nail counts for each, or one for each rectangle.
- 3,400 random actions, some in the middle of a drag or with a second finger, gave no panic. The
  picture and the kept designs were the same after each of 56 reloads.
- Links from a site in a subfolder, Back to a page that another tab has changed, a frozen tab, two
  crashes in a row while winding, and 200 kept designs. Full storage gets a notice.

I didn't try another browser, a real phone or a real printer.

### Bugs, worst first

Each starts in a fresh browser.

**4. On a touch screen, scrolling from a slider changes the design.**

- *Input.* At 390 by 844, wind three steps of Whirl, go back to "Draw" and scroll to the bottom. Put a
  finger in the middle of the screen, level with "Nails", and swipe straight down to scroll back up.
  Open "Wind by hand".
- *Right answer.* The page only scrolls, and the step is still 4 of 547, "133 around counterclockwise
  to 132". Nobody asked for another frame.
- *What happened.* The page scrolled, and the frame went from 240 nails to 201. "Wind by hand" has step
  1 of 428, "34 across to 197", for a board that the crafter doesn't have, and it doesn't show the nail
  count. Size, Tolerance and Density do the same. Undo or the kept entry brings the design back, if the
  change is noticed. A bare slider in Chromium does this too, so check it on a real phone.

**5. A figure of eight loses its smaller loop.**

- *Input.* Clear the frame, which is 60 cm. In one stroke, start 12 cm above the middle, draw a circle
  36 cm across below that point, go on into one 8 cm across above it, and stop about where you began.
- *Right answer.* Both loops get threads, since SPEC.md says that a curve that's drawn reappears. They
  do when the small loop is drawn first. It's no scribble, and needs only 19 handles.
- *What happened.* In 16 of 20 slightly shaky tries, the curve was the large circle alone, with about
  208 threads in place of 360, and no message. A last loop of 10 cm inside one of 44 cm vanished too.

**6. Minor: the printed pattern sheet shows each thread's shade as white.**

- *Input.* Open Whirl's pattern sheet, and print it without "Background graphics", as Chromium does
  unless it's asked.
- *Right answer.* The dot beside "Jade" is jade, as on the screen and in the picture on the same page.
  "Each thread has the same name and shade wherever it appears."
- *What happened.* The dot is an empty ring, so nothing on the paper ties a name to its shade.

**7. Minor: in a high-contrast theme, the swatches are blank.**

- *Input.* Turn on forced colors, light or dark, and choose Curve 1 of Whirl. I used Chromium's
  emulation.
- *Right answer.* Each swatch shows its shade, by the same rule, and each curve's name can be read.
- *What happened.* Six of the seven swatches are identical empty rings, the other curves have no dots,
  and the words "Curve 1" can't be seen.

### For the owner to decide

- **Should a jump in the list of steps be undoable?** One press on a row replaces the saved place, and
  nothing says where it was. Click step 5, press N 60 times and then Space or Enter, and the place goes
  from 65 back to 5. At 412 by 915, a second tap on "Get the steps" after 0.6 s lands on a row, and
  took it from step 101 to 103.
- **Should a phone on its side get a larger board?** At 844 by 340 it's 224 pixels across, starts half
  off the screen, and its numbers are too small to read.

The first review asks about saved work that can't be read. An earlier ticket (9a84e69) settled that:
"Unreadable saved work needs no warning."
