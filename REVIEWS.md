# Reviews

## 2027-01-09, of commit 90b6baa

I drove the built page in Chromium, on a desktop and at a phone's size, and tried:

- 60 random designs on all five shapes, at the limits of nails, size and tolerance. A separate script
  checked the steps as text for continuity, repeated pairs, the preview, the lengths to cut and, on a
  sample of the threads, grazing. It checked the template's nails and page numbers too. All held.
- Odd strokes, names and typed numbers, keys behind dialogs, damaged links, two tabs, a killed
  browser, the largest designs, and recoloring, Undo and discarding with several kept designs.

I didn't try another browser or a real printer.

### Bugs, worst first

Each starts in a fresh browser.

**1. Passing through a kept design's colors overwrites that design, even if the picker is canceled.**

- *Input.* Choose Heart and the Rose swatch. In the shade picker, go down to pure black (Ctrl+Down
  eight times) and press Enter. Choose Heart again, which keeps the black heart as Design 1. Open the
  picker, go down to black again, and press Escape.
- *Right answer.* Design 1 is still black. It was never opened or recolored, and README.md says
  "Nothing else changes a kept design's colors."
- *What happened.* Design 1 is the usual rose Heart, also after a reload. Going on from black to
  another shade gives Design 1 that shade, and Undo then makes it rose, not black.
- *It also happens between two kept designs.* With a black heart as Design 1 and a #b6547c one as
  Design 2, open Design 2, go down to black and back up in one visit, and Undo. They should be as they
  were. Design 1 is #b6547c and Design 2 is #1f0f15, which nobody chose.
- *And without the picker.* Choose Heart, Pale, Heart, Pale and Undo. The kept pale heart is dark.

**2. Undoing back past a design that was put aside strips its kept entry of its colors.**

- *Input.* Choose Heart, give Rose the shade #111111 and the name "Black", choose Pale, and "Clear the
  frame", as in the ticket's case 5. The black heart is kept. Undo five times, to get back to Whirl,
  and reload.
- *Right answer.* The black heart is still under "Kept designs". Those stay until they're discarded,
  and change color only when a kept design is recolored or that's undone. These three changes were
  made before it was kept.
- *What happened.* The entry is the usual Heart, rose on a dark board. The shade and the name are gone
  for good, without a warning.

**3. A link that's the first thing opened after a crash is dropped without a word.**

- *Input.* Clear the frame, draw an arc, and kill the browser two seconds later. Start it again, and
  open a link to Star.
- *Right answer.* The page asks "Open the shared design?", as it does after a clean exit.
- *What happened.* It shows the arc, with no question and no message, and the link is gone from the
  address. That was so in three tries out of three. No work was lost.

### For the owner to decide

- **Should an empty frame be kept?** Clear the frame, choose a rectangle with 173 nails, name a swatch,
  and open a link. It replaces them without asking, and only Undo can bring them back.
- **Should a tab that's winding follow another tab?** At step 3 of Whirl, open a link to Heart in a
  second tab. The first now shows step 1 of Heart, with no notice. Whirl's place is kept, but a crafter
  who reads only the large numbers would wind the wrong nails.
- **Should a piece that's being wound always have its own entry?** Keep a pale Heart, choose Heart, and
  wind two steps. The only entry is the pale one, although README.md says that each design you've begun
  to wind is kept. Discarding it loses the place in the dark one too, after the usual question.
- **Should saved work that can't be read get a warning?** After I put one kept design out of range by
  hand, the whole list vanished without a word. I found no way for the page itself to save such a one.
- **Is the largest pattern sheet too slow?** With 202,491 steps it took 50 s to open, and with 60,444
  it took 10 s. Everything else that I timed took under 6 s. Nobody could wind either by hand.
