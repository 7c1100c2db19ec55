# On the Stripe

A cutting table for plaid. Costume pieces snap to the cloth's grain and repeat, so that the buyer for
a chorus knows how much cloth matched seams will take. It runs in the browser, with no server. It's
written in Stet, whose pages are experimental, and it has only been tried in Chromium.

    stet run --watch    # serves it at http://127.0.0.1:8080
    stet prove && stet test
    stet release        # writes the site to site/dist

## Using it

It opens on a sample gown. **New** starts a blank costume.

1. **Cloth.** Enter its width, repeat and shrinkage, in centimetres or inches, and say if it's one-way.
2. **Pieces.** Draw each to its stitching line, and say whether it's cut singly, as a pair or on the fold.
3. **Seams.** Click two points that are sewn together. A swatch shows how the plaid will meet there.
4. **Cutting table.** The pieces are laid out for you. Drag one, and its partners follow it onto the
   same stripes. It's then pinned, and they only stop on those stripes. From the keyboard, the arrows
   move a piece, T turns it and P pins it.
5. **Order.** Print the sums, the layout and the cut list.

## What the brief left open

- **The cloth is shown opened out, and is cut in one layer,** as plaid usually is. The fold runs down
  its middle, and a piece on the fold is drawn with both halves against it. The page assumes that the
  fold is on the middle of a main stripe. If it isn't, enter twice the distance from that stripe to the
  nearer selvage as the width.
- **Cloth that isn't one-way is taken to look the same upside down.** A turned piece then meets the
  stripes in the opposite order, so "the same part of the repeat" is judged with each piece held upright.
- **A seam matches both ways,** unless it's set to cross stripes or long stripes only. Pieces and their
  places are in whole millimetres, so a seam is matched when its points are less than 1 mm from the same
  part of the true repeat, for every copy and side, in each direction that it matches. At 1 mm or more
  it's flagged, with the distance. If two seams can't both match, the earlier one does.
- **Rounding alone never flags a seam whose pieces are free to move onto their stripes.** The layout,
  dragging, the arrow keys, the plaid that's drawn, the swatches and the cut list all go by the true
  repeat, however far down the cloth a piece lies. In inches, the cut list is to the nearest sixteenth.
- **Seams that make a loop may disagree by a fraction of a millimetre,** and then only some stripes suit
  them all. A piece goes up to 8 stripes out of its way to reach one. If there's none that near, as when
  they disagree by almost a millimetre, the later seam is flagged.
- **The repeat is the one that you typed,** kept to the nearest 0.00001 mm. That's exact for any whole
  number of millimetres, any sixteenth or thirty-second of an inch, and inches to four decimals.
  Switching units, reloading, saving and opening never change it. It's shown exactly in centimetres, and
  in inches as a fraction or to four decimals, so 15.2 cm reads as 5.9843 in.
- **Shrinkage is kept to a hundredth of a percent.** A finer entry is refused, and not rounded.
- **The cloth is shrunk before it's cut.** The *true repeat* is the typed one less its shrinkage, with no
  rounding. The shrunk width is rounded down to a millimetre on each side of the fold.
- **Each costume takes the fewest true repeats that cover its layout.** The order is that many typed
  repeats for each costume, and one more, to find the first stripe in. It's rounded up to 10 cm or an
  eighth of a yard. All the costumes are one size, and they aren't nested into each other. There's no
  bias cutting.
- **A costume that was saved when repeats were whole millimetres** opens with the repeat that was saved,
  so enter one in inches again. From a file, its pieces move onto the true stripes. In the browser they
  stay put, and a seam that's off is flagged until a piece is moved or **Find a shorter layout** is pressed.
- **A costume can have** 24 pieces, 80 shapes to cut and 60 seams.

## The rules that it keeps

These are proved, in site/src/rules, for every call that returns:

- **Paired points land on the same part of the repeat, or the seam is flagged.** A seam is called
  matched only if they're less than 1 mm from it on the true repeat, for every copy of its pieces, left
  and right. One that's called off really is 1 mm or more off (matching.stet).
- **Each piece is cut exactly as many times as required,** with a left and a right for each pair, and
  the right's points are the mirror image of the left's (cuts.stet, layout.stet).
- **On one-way cloth, no piece is ever turned upside down** (layout.stet). On any cloth, the type has
  no way to put a piece off the grain.
- **A piece on the fold has the left edge of its paper on the fold** (layout.stet). That its outline has
  an edge there is checked at each change to it, and that check is only tested.
- **The order is never short.** After a repeat is lost at the start and the rest has shrunk, every
  costume has the length of the layout. Nor could it do with a repeat less, or with a tenth of a metre
  or an eighth of a yard less. No length is given while a piece overhangs a selvage (purchase.stet).

These are only tested:

- Pieces and their seam allowances don't overlap, pinned pieces stay put, and partners follow onto
  their stripes, with no flag from rounding. Generated cloths, patterns and drags are checked against
  slow, exact measures of the gaps and the seams.
- The cloth that those proofs are about has the repeat and shrinkage that were typed. Generated ones are
  typed into the page, and its order is checked in both units.
- Older costumes open, from a file or from the browser.
- Curves, the changes to a pattern, units, prices, files and undo.
- All that the page shows. Page tests read back its figures, flags, outlines and cut list.

The search finds a short layout, which needn't be the shortest. **Find a shorter layout** may save more,
and never gives a longer one unless more seams match. "Extra over plain cloth" comes from a second such
search that ignores the seams, so it's an estimate. The five tartans are only for show, so go by your
own cloth's repeat.

## The code

- site/src/rules has the types and plain functions. The search (search, packer, freedom, alignment
  and silhouette) only proposes spots. layout.stet decides what's allowed, and matching.stet judges the
  result.
- The other files in site/src hold the state, and site/src/views draws it.

It uses Stet's look, tabs, menus, dialog, toasts, tooltips, shortcuts, uploads, icons, undo, zoomable and
data_table. It leaves out extra/sortable, since all that matters of the seams' order is which wins, and
**Match this first** says that more plainly. It leaves out extra/panes, since the sidebar is a short form
of fixed width. The drafting paper doesn't use zoomable, because it already fits itself to the piece.
