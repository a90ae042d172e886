# Curves from Straight Thread

Draw a curve, and it reappears as the edge of a fan of straight threads, with the nail numbers that
you need to make it. It's a web page, written in Stet. Stet's pages are experimental, and this one
has been tried only in Chromium.

    stet run --watch    # serves it at http://127.0.0.1:8080
    stet test           # checks the code and runs its tests
    stet release        # writes the site to site/dist, which works from any folder

## Using it

- **Draw.** Drag inside the frame, and threads gather along your stroke as you go. Click a curve to
  bend it, move it, or give it another color, a mirror image or copies. Without a pointer, choose
  "Add an arc" and move its handles with the arrow keys. A design has up to 12 curves.
- **Choose a frame.** There are four shapes, from 20 to 120 cm, with 48 to 360 nails.
- **Watch it wind** plays the steps in order.
- **Wind by hand** gives one step at a time, in large numbers, and remembers your place in the
  design that you last wound.
- **The pattern sheet** has the thread to cut and the whole list, to print. It also offers a nail
  template at true size, which is one large SVG and isn't cut into pages.
- **Copy link** puts the whole design in an address. Nothing is sent anywhere, and your design is
  kept in your browser.

## The rules

These are proved, for every design:

1. **Each step starts at the nail where the last one ended.** That holds where the color changes
   too, since the next color is tied on at the nail where the last was tied off.
2. **A thread is chosen only if it grazes its curve within the tolerance.** Every thread that's
   strung across was chosen for a curve of its color, and every one that was chosen is strung.
3. **No pair of nails is strung across twice in one color,** in either direction.
4. The winding goes around the outside only from a nail that has nothing left to string in that
   color, and it never returns to a color that it has left.
5. The list has the winding's steps, in order, and no others.

A thread *grazes* a curve where the curve comes within the tolerance of it, between its two nails,
and turns back or runs level. Merely crossing doesn't count. The same thread may still cross the
curve somewhere else, as it must for a spiral or an S. The curve that's judged is the smoothed one
that "Show sketch" draws, a path of short straight pieces, and not the raw stroke. Its points and
the nails are rounded to a 6000th of the frame, which is 0.1 mm at 60 cm.

These are only tested:

- **The list reproduces the preview exactly.** Both are drawn from the same steps, but no proof
  covers what a page draws or how a step is worded. A test follows the printed list, and compares it
  with the preview thread by thread.
- That a curve gets a full fan of threads. The proofs would allow none.
- Where the nails, the smoothed curve and its copies are.
- The lengths. They're compared with ones worked out by hand, and it's proved only that rounding up
  to whole meters never comes out short. The allowance for wraps and knots is an estimate, and
  nobody has tried it with real thread.
- That going around takes the shorter way. The winding heads for the nearest waiting thread, so it's
  short, but not the shortest possible.
- The controls, saving, links and downloads.

## The code

| Folder | What's in it |
|-|-|
| site/src/rules | Plain functions and their claims. Start at plan.stet, which joins grazing.stet, fan.stet and winding.stet |
| site/src/state | The design and its history, the gesture, the preview, the bookmark, links and keys |
| site/src/views | The screens, and their styles |

The page uses Stet's look, icons, tabs, dialogs, toasts, tooltips, shortcuts, undo, data_table and
zoomable. It leaves out some parts where they might have fitted:

- The steps are a list and not a data_table, since they only make sense in one order, and a printout
  sets them in columns.
- The drawing board isn't zoomable, since a drag there has to draw. The winding screen is.
- There's no use of uploads, since a link carries a design in place of a file.
