# Curves from Straight Thread

Draw a curve, and it reappears as the edge of a fan of straight threads, with the nail numbers that
you need to make it. It's a web page, written in Stet. Stet's pages are experimental, and this one
has been tried only in Chromium.

    stet run --watch    # serves it at http://127.0.0.1:8080
    stet test           # checks the code and runs its tests
    stet release        # writes the site to site/dist, which works from any folder

## Using it

- **Draw.** Drag inside the frame, and threads gather along your stroke as you go. Click a curve to
  bend it, move it, or give it another color, a mirror image or copies. Without a pointer, choose
  "Add an arc" and move its handles with the arrow keys, holding Shift for small moves. A selected
  curve can have from 3 to 24 handles, and be closed into a loop. A design has up to 12 curves. A
  stroke that ends near its start is closed, and only an overshoot that retraces its beginning is
  dropped. So a figure of eight keeps both loops, whichever comes first.
- **Show your own thread and board.** Give a swatch the shade and the name of your spool, and choose
  a dark board or a pale one.
- **Choose a frame.** There are five shapes, from 20 to 120 cm, with any number of nails from 48
  to 360. Slide the count and the sizes, or type them. What's typed takes effect on Enter or on
  leaving the field, as one step of Undo. Anything but a whole number in range is refused, with the
  range. A refusal comes or goes only between clicks, so that it never makes one miss.
- **On a touch screen,** a swipe that scrolls the page changes nothing, even from a slider. A sideways
  drag or a tap sets the slider, as one step of Undo.
- **Watch it wind** plays the steps in order.
- **Wind by hand** gives one step at a time, in large numbers, and remembers your place in each
  design that you've wound. Pressing a row of the list jumps to it, and "Return to step 65" then
  offers the step that you left, or the end if you'd finished. Several jumps running keep the first
  one's offer. It goes when you take it, step forward or back in any tab, change the steps or leave the
  page. Once you've moved on from a row, it loses the focus, so Space and Enter don't go back to it.
- **Kept designs** has each design that you've begun to wind, and each of your own that gave way to
  an example, a link, another kept design or "Clear the frame". They stay until you discard them. An
  empty frame isn't kept, and other changes can be undone only until you leave the page.
- **The pattern sheet** has the board in words, the thread to cut and the whole list, to print. It
  also offers the nail template at true size, as one large SVG or on pages of A4 or Letter.
- **Copy link** puts the whole design in an address. Nothing is sent anywhere, and your design is
  kept in your browser.

### The frame

- **A rectangle** has a width and a height, and nail 1 is its top left corner. It starts as wide as
  the previous size and two thirds as high, to the nearest cm and at least 20. Its size is its longer
  side, which the curves scale with, and which the next shape takes. On a thin one, "Add an arc"
  makes a smaller arc, so that it fits.
- **Spacing.** A circle's or an oval's nails are evenly spaced. The other shapes have a nail on each
  corner, and each side is evenly spaced. Each side starts with one gap, and each further gap goes to
  the side whose nails are farthest apart. Ties go to the first side clockwise from nail 1, then its
  opposite, then the second, and so on. No thread is strung across along a side.
- **"A nail every"** gives the least and the greatest spacing, or one figure if they're the same to
  0.1 mm. The warning about close nails goes by the least.
- **The board in words** is its width and height to 0.1 cm, where nail 1 is, and any corner nails.

### Your own thread and board

- **Any of the seven swatches can have a shade and a name of your own,** in the row under them, which
  is for the swatch that's chosen. Every curve that has that swatch takes them, and the swatch keeps
  its turn in the winding. "Reset" gives it back its first shade and name.
- **A name** has 1 to 20 characters, once spaces at its ends are dropped. A letter with its accents,
  or an emoji, counts as one. It takes effect on Enter or on leaving the field, and an empty or longer
  one is refused, with the reason. One with nothing visible counts as empty. It's shown as typed
  wherever the thread is named.
- **No two swatches share a name,** whether they're used or not, though they may share a shade. Case
  doesn't tell names apart, and nor do invisible characters or the width of a gap between words. A
  name or a "Reset" that would clash changes nothing, and a sentence says why.
- **An old link or saved design may have a name twice.** A swatch that has its first name keeps it, or
  else the first to be wound does. The others add " 2", " 3" and so on, taking the lowest that's free,
  with the name shortened to fit. A number stays when another swatch is renamed or reset.
- **The board** is dark or pale, in every picture of the design. On either, the nails, numbers, sketch,
  handles and the current step's nail number stay easy to see, whatever the threads' shades. The nail
  template is the same for both.
- **They belong to the design.** They're saved with it, travel in its link, and outlast "Clear the
  frame". An example brings the usual swatches and the dark board, and so does a link or a design from
  before there was a choice. Each change is one step of Undo, and so is one visit to the shade picker.
- **Recoloring keeps your place.** Designs that differ only in their swatches or board share one place
  in "Wind by hand", and winding a second coloring adds no entry. Giving a curve another of the seven
  swatches isn't recoloring, since that can change the steps.
- **Recoloring changes only the kept design that you're working on.** That's the one that you opened,
  from the list or as an identical example or link, or that your winding made, and it outlasts a
  reload. It follows while it's the very design on the screen, so not once you've changed the frame or
  a curve. Undo and Redo bring back the one that you were working on, and recolor an entry only if the
  original change did.
- **Nothing else changes a kept design's colors,** and matching one in passing doesn't. So winding
  Heart leaves a black heart black, and if two colorings of your own have each given way to something
  else, both are kept. If you recolor one to match the other, they're still two entries. Their place
  goes when the last of them is discarded.

### The template on pages

"Template on pages", on the pattern sheet, shows the pages and how many there are. While it's open,
the browser prints them and nothing else. The paper is always upright.

- A guide page comes first. It maps the pages, says how to print and join them, and gives the board
  in words and two long distances to check.
- The pages form a grid, without those that the frame doesn't reach. Nothing is within 10 mm of the
  paper's edge. Each page gives its row and column, which way is up and a 10 cm line.
- Neighbors overlap by 24 mm, and share two crosses that are at least 7 cm apart. Each page is cut
  along its dashed lines, through the crosses, and laid on the pages above it and to its left.
- A number is printed only whole, and beside its nail. Nothing covers either. A faint outline runs
  under the nails, so a page between two distant nails may have only that and its crosses.
- Joined, they show every nail with its whole number, within 0.2 mm of where the large SVG has it.

### Known limits

- All tabs show one design, so opening another in one tab changes the rest, even while they're winding.
- A link that's the first thing opened after a crash can be dropped. Open it again.
- The pattern sheet's shade dots print only with background graphics turned on.
- Forced colors hide the swatches and the selected curve's name.
- A phone on its side has a small board.
- A huge pattern sheet is slow. One of 200,000 steps takes most of a minute to open.
- A typed number that brings up "Too few to show" can make the click that left its field miss. The
  number is taken, and a second click works.

## The rules

### Proved

These hold for every design, in what the page works out. How that's drawn, worded, printed and saved
is only tested, and so is that each control does the right thing to the right design. None of them
says that the working out finishes without a panic. A *color* here is one of the seven swatches,
whatever its name and shade.

1. **Each step starts at the nail where the last one ended.** That holds where the color changes
   too, since the next color is tied on at the nail where the last was tied off.
2. **A thread is chosen only if it grazes its curve within the tolerance.** Every thread that's
   strung across was chosen for a curve of its color, and every one that was chosen is strung.
3. **No pair of nails is strung across twice in one color,** in either direction, **or under one
   thread's name.** No two swatches have the same name, ignoring case, however the design arrived.
   Which swatch of an old design gets which number is only tested.
4. Every step is between two different nails that the frame has.
5. The winding goes around the outside only from a nail that has nothing left to string in that
   color. It takes the shorter way, and then strings a thread at once. It never returns to a color
   that it has left.
6. The list has the winding's steps, in order and numbered from one, and no others. Each color
   that's used has one piece of thread to cut, with the right count of steps. Its length is only
   tested.
7. Each curve gets a fan of threads for each of its copies and mirror images, in its own style. The
   page tries a few threads at each of many places along the curve, and if any of those grazes it,
   the fan has one of them. Which places and threads it tries is only tested, so it isn't proved that
   a fan has enough threads to show its curve.
8. A design that's packed into a link unpacks as the same design, in one version of the page.
9. Designs that differ only in their swatches or board share one place in "Wind by hand". Winding or
   keeping a design never moves the place in one with another frame, tolerance or curves, and never
   changes a kept design.
10. Recoloring moves no place, and adds or removes no kept design. It changes one entry at most, even
    if another is alike, and only if that has the design that's being recolored. That it's the entry
    that you're working on is only tested.
11. A kept design is discarded only after a yes, and the others stay. Giving ids to an old list of
    them loses no design or place.
12. Given the lengths of a frame's sides, the gaps are shared as "Spacing" says, ties included. Each
    side gets at least one, and they add up to the nail count. Putting the nails along the sides is
    only tested.
13. Choosing a shape keeps the size and the nail count, and a new rectangle has the sides that "The
    frame" gives. Going from any shape but a rectangle to another and back gives the same frame.
14. Each nail's number is on some page of the template, with all the room that's set aside for it.
    That the nail's dot is there too, and that the dot and the number fit that room, are only tested.
15. The template's pages line up in rows and columns, and neighbors overlap by at least 15 mm. What a
    page shows fits its paper, with 10 mm to spare all round.
16. A swatch that's given a shade or a name has just that one, and one that's reset has its first
    ones. No other swatch changes, and nor does the board. A name or a reset is refused just when
    another swatch has that name. Which invisible differences are ignored there is only tested.

A thread *grazes* a curve where the curve comes within the tolerance of it, between its two nails,
and turns back or runs level. Merely crossing doesn't count. The same thread may still cross the
curve somewhere else, as it must for a spiral or an S. The curve that's judged is the smoothed one
that "Show sketch" draws, a path of short straight pieces, and not the raw stroke. Its points and
the nails are rounded to a 6000th of the frame, which is 0.1 mm at 60 cm.

### Only tested

- **The list reproduces the preview exactly.** Tests follow the printed list, and compare it thread
  by thread with the finished picture, the animation, "Wind by hand" and the pattern sheet's
  picture. They check the thread that's being pulled, the step numbers and the knots too, and the
  list as text, and the examples' thumbnails. Of the small pictures of kept designs, only the shades
  and the board are read back.
- **Each thread has the same name and shade wherever it appears.** Tests recolor a swatch, read it
  back from each screen and from the text, and look for any trace of its first name or shade.
- **A kept design changes only when you recolor that very design, or undo or redo that.** Random
  sessions in two tabs are compared with a plain model after every action. Other tests take the real
  shade picker through a kept design's shade.
- **The marks stay easy to see.** On both boards and with seven awkward shades, test/contrast.py has
  Chromium give the colors of the nails, numbers, sketch, handles and the current step. Each has a
  contrast of at least 4.5 with its own edge or background. It needs Python, and doesn't look at
  pixels.
- **The same design gives the same steps on another day, and a frame's nails never move.** A saved
  place, a link, a printed list and a nailed board all rely on that. site/src/lasting.tests records
  the nails of each shape at every count, with one rectangle for each count, and the steps of the six
  examples and of 78 other designs. It has the examples' steps as text too, from before swatches
  could be changed. If it fails, mend the code and don't record it again. Nothing checks this at run
  time.
- **Joined by their crosses, the template's pages show every nail and number where the large SVG has
  it.** For generated frames, tests cut and stack the pages as the guide says, and check that they're
  one piece and that no margin hides a nail. For six frames on both papers, test/print.py has
  Chromium print a PDF, and checks its page count, margins and 10 cm lines, and each nail to 0.1 mm.
  It needs Python. Nobody has tried a real printer, or a browser that ignores the paper's size.
- No thread runs along a side. That's tried for every pair of nails on a side, on the square and the
  hexagon at every count, and on generated rectangles.
- "Show sketch" draws the very curve that's judged. A test also judges each listed thread against
  the drawn curve.
- Threads reach along the whole of a curve. That's tried on the examples, on arcs worked out by
  hand, and on generated arches with 360 nails. Few nails or a tight tolerance can rightly leave a
  stretch bare.
- Where the nails, the smoothed curve and its copies are, on the screen and for nails on the
  template. The oval is 0.78 as high as it's wide.
- The lengths. They're compared with ones worked out by hand, and it's proved only that the rounding
  to whole meters never comes out short or a meter over. The allowance for wraps and knots is an
  estimate, and nobody has tried it with real thread.
- The order. It's proved that the search for the nearest waiting thread finds it, and that its
  nearer end is picked. It's only tested that the winding goes by those two answers. So it's short,
  but not the shortest possible.
- A curve stays within a 60th of the frame of its stroke, for arcs and for spirals of up to four
  turns. Generated strokes with two loops keep both, down to 2 cm across on a frame of 60, and a
  smaller loop may be taken for a wobble. A longer scribble may be more than 24 handles can follow, and then it's simplified.
- Designs and places outlast a reload, a second tab and a crash. The tests stand in for a crash by
  erasing the storage that one can lose.
- The board in words, the spacing that's shown, and the guide's two distances.
- Only a step or a row moves the place, and a jump offers the way back. Random sessions are compared
  with a plain model.
- Scrolling from each slider, with Chromium's emulated touch. Nobody has tried a real phone.
- The controls, typed values and names, Undo, saving, opening links and downloads.

### Checked at run time

A design that comes from a link or from the browser's storage is checked against the page's limits
as it's read, and so are its names and shades. A link that fails is refused, and a saved design
gives way to the first example.

Each time that a template is made, the room for each nail and its number is checked to be no more
than half an overlap, and each seam to have a clear place for its crosses.

## The code

| Folder | What's in it |
|-|-|
| site/src/rules | Plain functions and their claims. Start at plan.stet, which joins grazing.stet, fan.stet and winding.stet |
| site/src/state | The design and its history, the gesture, the preview, the bookmark, links and keys |
| site/src/views | The screens, and their styles |
| site/src/page_tests | The tests that open the page, one file for each subject |
| site/src/test_helpers | Their helpers, and sample designs |
| site/src/golden | The examples as the page has saved them, for lasting.tests |
| test | Scripts that print the built site and check its contrast, which `stet test --scripts` runs |

The page uses Stet's look, icons, tabs, dialogs, toasts, tooltips, shortcuts, undo, data_table and
zoomable. It leaves out some parts where they might have fitted:

- The steps are a list and not a data_table, since they only make sense in one order, and a printout
  sets them in columns.
- The drawing board isn't zoomable, since a drag there has to draw. The winding screen is.
- "Return to step 65" and the refusals aren't toasts, which go by a timer and can cover a control.
- There's no use of uploads, since a link carries a design in place of a file.
