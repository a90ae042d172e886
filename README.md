# Curves from Straight Thread

This web page helps you make string art. You draw a curve inside a frame of numbered nails, and it
reappears as the edge of a fan of straight threads. The page then tells you where to put the nails,
how many meters to cut, and which nail to go to at each step.

It's written in Stet. Stet's pages are experimental, and this one has been tried only in Chromium.
Nothing is sent anywhere, and your designs stay in your browser.

## A first piece

Run this in the project's folder, and open http://127.0.0.1:8080.

    stet run

Choose **Heart**, under "Start from an example". The totals say that it has 263 threads and 342
steps, and that it's 140.9 m long. Press **Pattern sheet**. It says to cut 145 m of Rose, and its
list begins like this:

    Tie on rose at nail 11.
    1. 11 across to 138
    2. 138 across to 52
    3. 52 across to 217

So you tie on at nail 11, pull straight across to nail 138, hook round it, and go on to nail 52. The
list ends with "Tie off rose at nail 182."

## From a sketch to a wound board

1. **Choose a frame.** Pick its shape, its size and its number of nails, and a dark or a pale board.
2. **Draw.** Press "Clear the frame" and drag inside it, and threads gather along your stroke. Wide,
   open bends make the clearest edges. Click a curve to bend it, move it, or give it another swatch,
   a mirror image or copies.
3. **Match your spools.** Choose a swatch, and give it the shade and the name of a spool that you own.
4. **Preview it.** "Watch it wind" plays the steps in order.
5. **Nail the board.** Open the pattern sheet and print the nail template, as one large drawing or on
   pages that you tape together. Lay it on your board, and drive a nail through each dot.
6. **Wind it.** Cut the lengths that the sheet gives, and follow its list. "Across" goes straight
   over the frame, and "around" runs along the outside of the nails. If you'd rather work from the
   screen, "Wind by hand" gives one step at a time and remembers your place.

To come back to a design, look under "Kept designs". To share one, press "Copy link".

## What you can rely on

The core of the page is proved, which means that it holds for every design. The steps make one
unbroken winding, every thread grazes its curve, and no pair of nails is strung twice in one color.
Much of how swatches are named, how places and kept designs are looked after, and how the template
is cut into pages is proved too.

The proofs are about what the page works out, and none says that the working out finishes without a
panic. How the result is drawn, worded, printed and saved is only tested, and so is that each control
does the right thing to the right design. That includes the promise that the list reproduces the
preview. Nobody has tried the page with a real printer, a real phone or a real spool.

## The rules

A rule is proved only where it says so. Every other rule is only tested, or is checked at run time
where it says that. These words each have one meaning:

- A **thread** is one straight line that's strung across the frame, from one nail to another.
- A **swatch** is one of the seven choices that a curve can have.
- A swatch's **name** is what it's called, such as "Rose", and its **shade** is how it looks.
- A **color** is the part of the winding that has one swatch. It's wound from one cut length.
- To **recolor** a design is to change a swatch's name or shade, or the board. Giving a curve another
  swatch isn't recoloring, since that can change the steps.

### Curves

- A design has up to 12 curves. A selected curve can have from 3 to 24 handles, and can be closed
  into a loop.
- Without a pointer, choose "Add an arc" and move its handles with the arrow keys, holding Shift for
  small moves. On a thin rectangle the arc is smaller, so that it fits.
- A curve stays within a 60th of the frame of its stroke. That's tested for arcs, and for spirals of
  up to four turns. A longer scribble may be more than 24 handles can follow, and is then simplified.
- A stroke that ends near its start is closed, and only an overshoot that retraces its beginning is
  dropped. So a figure of eight keeps both loops, whichever comes first. That's tested down to 2 cm
  across on a frame of 60 cm, and a smaller loop may be taken for a wobble.

### Threads

A thread *grazes* a curve where the curve comes within the tolerance of it, between its two nails,
and turns back or runs level. Merely crossing doesn't count. The same thread may still cross the
curve somewhere else, as it must for a spiral or an S.

- **Proved:** A thread is chosen only if it grazes its curve within the tolerance. Every thread in a
  color was chosen for a curve with that swatch, and every one that was chosen is strung.
- The curve that's judged is the smoothed one that "Show sketch" draws, and not the raw stroke. It's
  a path of short straight pieces. Its points and the nails are rounded to a 6000th of the frame,
  which is 0.1 mm at 60 cm. Where it and its copies lie is only tested.
- **Proved:** Each curve gets a fan of threads for each of its copies and mirror images, in its own
  style. The page tries a few threads at each of many places along the curve, and if any of those
  grazes it, the fan has one of them. Which places and threads it tries is only tested.
- Threads reach along the whole of a curve, though few nails or a tight tolerance can rightly leave a
  stretch bare. That's tested on the examples, on arcs that were worked out by hand, and on generated
  arches with 360 nails.
- No thread runs along a side of the frame. That's tested for every pair of nails on a side, on the
  square and the hexagon at every count, and on generated rectangles.

### The winding and its list

- **Proved:** Each step starts at the nail where the last one ended. So the next color is tied on at
  the nail where the last was tied off.
- **Proved:** No pair of nails is strung across twice in one color, or under one name, in either
  direction.
- **Proved:** Every step is between two different nails that the frame has.
- **Proved:** The winding goes around the outside only from a nail that has nothing left to string in
  that color. It takes the shorter way, and then strings a thread at once. It never returns to a
  color that it has left.
- The winding goes on to the nearer end of the nearest waiting thread, so it's short, but not the
  shortest possible. It's **proved** that the search finds that thread and that end, and only tested
  that the winding goes by them.
- **Proved:** The list has the winding's steps, in order and numbered from one, and no others. Each
  color has one length to cut, with the right count of steps.
- The lengths are compared with ones that were worked out by hand. It's **proved** only that rounding
  to whole meters never comes out short or a meter over. The allowance for wraps and knots is an
  estimate.
- The list reproduces the preview exactly. Tests follow the printed list, and compare it thread by
  thread with the finished picture, the animation, "Wind by hand", the pattern sheet's picture, the
  steps as text and the examples' thumbnails. They check the step that's being pulled, the step
  numbers and the knots too. Of the small pictures of kept designs, they read only the shades and the
  board.
- The same design gives the same steps on another day, and a frame's nails never move. A saved place,
  a link, a printed list and a nailed board all rely on that, and nothing checks it at run time.
  site/src/lasting.tests records the nails of each shape at every count, with one rectangle for each
  count, and the steps of the six examples and of 78 other designs. If it fails, mend the code and
  don't record it again.

### The frame

- There are five shapes, from 20 to 120 cm, with any number of nails from 48 to 360. The oval is 0.78
  as high as it's wide.
- A rectangle has a width and a height, and nail 1 is its top left corner. Its size is its longer
  side, which the curves scale with.
- **Proved:** Choosing a shape keeps the size and the nail count. A new rectangle is as wide as that
  size and two thirds as high, to the nearest cm and at least 20. Going from any shape but a rectangle
  to another and back gives the same frame.
- A circle's or an oval's nails are evenly spaced. The other shapes have a nail on each corner, and
  each side is evenly spaced.
- **Proved,** given the lengths of the sides: Each side starts with one gap, and each further gap goes
  to the side whose nails are farthest apart, until there are as many gaps as nails. Ties go to the
  first side clockwise from nail 1, then its opposite, then the second, and so on.
- "A nail every" gives the least and the greatest spacing, or one figure if they're the same to
  0.1 mm. The warning about close nails goes by the least.
- The board in words is its width and height to 0.1 cm, where nail 1 is, and any corner nails.

### Swatches and the board

- Any swatch can be given a shade and a name of your own, in the row under the swatches, which is for
  the one that's chosen. Every curve with that swatch takes them, and its color keeps its turn in the
  winding. "Reset" gives it back its first shade and name.
- **Proved:** A swatch that's given a shade or a name has just that one, and one that's reset has its
  first ones. No other swatch changes, and nor does the board.
- A swatch has the same name and shade wherever it appears, and the name is shown as it was typed.
- A name has 1 to 20 characters, once spaces at its ends are dropped. A letter with its accents, or an
  emoji, counts as one. A longer name is refused, and so is one with nothing visible.
- **Proved:** No two swatches share a name, ignoring case, whether they're used or not and however the
  design arrived. A valid name, or a "Reset", is refused just when another swatch has that name. It's
  only tested that invisible characters and the width of a gap between words are ignored too. Swatches
  may share a shade.
- An old link or saved design may have a name twice. A swatch that has its first name keeps it, or
  else the first to be wound does. The others add " 2", " 3" and so on, taking the lowest that's free,
  with the name shortened to fit. A number stays when another swatch is renamed or reset.
- The board is dark or pale in every picture of the design, but not in the nail template. On either,
  and whatever the shades, the nails, numbers, sketch, handles and current step have a contrast of at
  least 4.5 with their own edge or background. test/contrast.py checks that for seven awkward shades,
  by Chromium's styles and not by pixels.
- The shades, the names and the board belong to the design. They're saved with it, travel in its link,
  and outlast "Clear the frame". An example brings the usual swatches and the dark board, and so does
  a link or a design from before there was a choice.

### Controls and Undo

- The nail count and the sizes can be slid or typed. Anything but a whole number in range is refused,
  with the range.
- A typed number or name takes effect on Enter or on leaving its field.
- A number, a name or a "Reset" that's refused changes nothing, and a sentence says why. That sentence
  comes or goes only between clicks, so that it never makes one miss.
- Each change to the design is one step of Undo, and so is one pull of a slider or one visit to the
  shade picker. A change can be undone only until you leave the page.
- On a touch screen, a sideways drag or a tap sets a slider. A swipe that scrolls the page changes
  nothing, even from a slider. That's tested with Chromium's emulated touch.

### Your place in "Wind by hand"

- The page remembers your place in each design that you've wound. Only a step forward or back, or a
  jump, moves it. Random sessions are compared with a plain model of that, and of the offer below.
- **Proved:** Designs that differ only in their shades, names or board share one place, so recoloring
  never moves it. Winding or keeping a design never moves the place in one with another frame,
  tolerance or curves.
- Pressing a row of the list jumps to it. "Return to step 65" then offers the step that you left, or
  the end if you'd finished, and several jumps running keep the first one's offer. The offer goes when
  you take it, step forward or back in any tab, change the steps or leave the page.
- Once you've moved on from a row, it loses the focus, so Space and Enter don't go back to it.

### Kept designs

- A design is kept when you begin to wind it, unless a recoloring of it is kept already. One of your
  own is also kept when it gives way to an example, a link, another kept design or "Clear the frame",
  even if it differs from a kept one only by recoloring. An empty frame isn't kept.
- **Proved:** A kept design is discarded only after a yes, and the others stay. A place goes when the
  last kept design that shares it does. Giving ids to an old list of them loses no design or place.
- You're *working on* the kept design that your winding made, or that you opened, from the list or as
  an identical example or link. That outlasts a reload, and Undo and Redo bring back the one that you
  were working on.
- A kept design changes only when you recolor it while you're working on it and it's the very design
  on the screen, or when you undo or redo that recoloring. So it doesn't follow once you've changed
  the frame or a curve. Matching another kept design leaves that one alone, and the two are still
  listed apart. It's **proved** that winding or keeping a design changes no kept design, and that
  recoloring adds and removes none, and changes one at most, which has the design that's being
  recolored. That it's the one that you're working on is only tested, by random sessions in two tabs
  beside a plain model, and with the real shade picker.

### Saving and links

- Designs and places outlast a reload, a second tab and a crash. The tests stand in for a crash by
  erasing the storage that one can lose.
- **Proved:** A design that's packed into a link unpacks as the same design, in one version of the
  page. "Copy link" puts all of it in the address.
- **Checked at run time:** A design from a link or from the browser's storage has to be within the
  page's limits, and so do its names and shades. A link that isn't is refused, and a saved design
  gives way to the first example.

### The pattern sheet and the nail template

- The pattern sheet has the board in words, the lengths to cut and the whole list, to print. It offers
  the nail template at true size, as one large SVG or on pages of A4 or Letter.
- "Template on pages" shows the pages and how many there are. While it's open, the browser prints them
  and nothing else. The paper is always upright.
- A guide page comes first. It maps the pages, says how to print and join them, and gives the board in
  words and two long distances to check.
- **Proved:** The pages line up in rows and columns, and what each shows fits its paper with 10 mm to
  spare all round. Those that the frame doesn't reach are left out, which is only tested.
- Each page gives its row and column, which way is up and a 10 cm line.
- Neighbors overlap by 24 mm, of which 15 mm is **proved**, and share two crosses that are at least
  7 cm apart. Each page is cut along its dashed lines, through the crosses, and laid on the pages
  above it and to its left.
- **Proved:** Each nail's number is on some page, with all the room that's set aside for it. It's only
  tested that the nail's dot is there too, and that both fit that room.
- A number is printed only whole and beside its nail, and nothing covers either. A faint outline runs
  under the nails, so a page between two distant nails may have only that and its crosses.
- Joined, the pages make one piece, and show every nail with its whole number within 0.2 mm of where
  the large SVG has it. Tests cut and stack the pages of generated frames as the guide says. For six
  frames on both papers, test/print.py has Chromium print a PDF, and checks its page count, margins
  and 10 cm lines, and each nail to 0.1 mm. Nobody has tried a browser that ignores the paper's size.
- **Checked at run time:** The room for each nail and its number is no more than half an overlap, and
  each seam has a clear place for its crosses.

## Known limits

- All tabs show one design, so opening another in one tab changes the rest, even while they're winding.
- A link that's the first thing opened after a crash can be dropped. Open it again.
- The pattern sheet's shade dots print only with background graphics turned on.
- A high-contrast theme (`forced-colors`) hides the swatches and the selected curve's label.
- A phone on its side has a small board.
- A huge pattern sheet is slow. One of 200,000 steps takes most of a minute to open.
- A typed number that brings up "Too few to show" can make the click that left its field miss. The
  number is taken, and a second click works.

## The code

    stet run --watch       # serves the page, and reloads it as you edit
    stet test --scripts    # checks the code, and runs its tests and the Python scripts in test/
    stet prove             # proves the claims
    stet release           # writes the site to site/dist, which works from any folder

| Folder | What's in it |
|-|-|
| site/src/rules | Plain functions, with their limits, claims and tests. Start at plan.stet, which joins grazing.stet, fan.stet and winding.stet |
| site/src/state | The design, its history, the selection, the edits, the gesture, the preview, the kept designs, the place, links and keys. Start at studio.stet, which carries out every change to the design |
| site/src/views | The screens, and their styles. picture.stet draws every picture of a design |
| site/src/page_tests | The tests that open the page, in one file for each subject. Those of the page as a whole are in site/src/app.tests |
| site/src/test_helpers | The tests' helpers, sample designs and model of the kept designs |
| site/src/golden | The examples as the page has saved them, for site/src/lasting.tests |
| test | Scripts that print the built site and check its contrast |
| saved, proofs | The saved types' layouts and the slowest proofs, which Stet writes |

In the code, a swatch is a `Color`, a curve with its style is a `Motif`, and a kept design is an
`Entry` on the `Shelf`.

The page uses Stet's look, icons, tabs, dialogs, toasts, tooltips, shortcuts, undo, data_table and
zoomable. It leaves out some parts where they might have fitted:

- The steps are a list and not a data_table, since they only make sense in one order, and a printout
  sets them in columns.
- The drawing board isn't zoomable, since a drag there has to draw. The winding screen is.
- "Return to step 65" and the refusals aren't toasts, which go by a timer and can cover a control.
- There's no use of uploads, since a link carries a design in place of a file.
