# On the Stripe

A cutting table for plaid. Costume pieces snap to the cloth's grain and repeat, so that the buyer for
a chorus knows how much cloth matched seams will take. It runs in the browser, with no server. It's
written in Stet, whose pages are experimental, and it has only been tried in Chromium.

    stet run --watch    # serves it at http://127.0.0.1:8080
    stet prove && stet test
    stet release        # writes the site to site/dist

## Limits

- **A piece goes 8 stripes at most to close a loop of seams.** Seams that make a loop may disagree by a
  fraction of a millimetre, and then only some stripes suit them all. If there's none that near, as when
  they disagree by almost a millimetre, the later seam is flagged.
- **An outline that crosses itself exactly at a corner is accepted.** Only a crossing between corners is
  refused. The order still covers such a piece.
- **A field is saved at Enter, or when it's left.** A reload before that loses the entry.
- **Shrinkage finer than a hundredth of a percent is refused,** and not rounded.
- **In inches, the cut list is to the nearest sixteenth.**
- **Inch lengths are kept to a millimetre,** so an exact fit can cost a repeat, or be too wide.
- **Stretching can flag a seam that's paired at two points,** since each is rounded by itself.
- **Copies that are sewn edge to edge are also judged against themselves,** so their seam is flagged unless the
  piece is whole repeats wide.
- **Typing a paired point's "From the top" takes it along its edge,** which can change its "From the left".
- **Very large round pieces make an edit take many seconds,** and more with each size.
- **Two edges that each have more than four teeth or so aren't meshed into each other.** Another piece can still
  lie between any two of the teeth.
- **A paired point that's off its piece in a file is moved onto it,** at the nearest place on the stitching
  line.
- **An edit takes longer with more sizes,** since each is laid out. With the largest costume in six sizes,
  that's about a second and a half, and the long searches go on for a while after. A reload ends them, and
  **Find a shorter layout** makes up for it. Moving a piece isn't slowed.
- **A flagged seam between two pinned pieces stays flagged** until one is moved or unpinned.

## Using it

It opens on a sample gown. **New** starts a blank costume. It and **Open** ask first, if anything that
you've drawn, entered or pinned would be lost.

1. **Cloth.** Enter its width, repeat and shrinkage, in centimetres or inches, and say if it's one-way.
2. **Pieces.** Draw each to its stitching line, and say whether it's cut singly, as a pair or on the fold.
   From the keyboard, the arrows move a corner, and Enter goes to its form.
   While a new piece is being sketched, Undo and Redo work on its corners. The sketch waits if you look
   at another screen, but it isn't saved until it's finished, so the browser asks before a reload.
3. **Seams.** Click two points that are sewn together. A swatch shows how the plaid will meet there.
   If the seam holds only one side of a piece, its name says so. Pair the other side too, if it has to match.
4. **Cutting table.** The pieces are laid out for you. Drag one, and its partners follow it onto the
   same stripes. It's then pinned, and they only stop on those stripes. From the keyboard, the arrows
   move a piece, T turns it and P pins it.
5. **Chorus.** Enter the number of costumes, and add a size for each that the chorus needs. If you have
   some of this plaid already, enter it as **Cloth in stock**.
6. **Order.** Print the sums, and each size's layout and cut list.

## Sizes

**Stretching is an estimate for buying, and doesn't replace grading the pattern.**

- **A costume has one to six sizes.** Each has a name, a number of costumes, and a width and a length as
  whole percentages of what's drawn, from 70 to 150. Names aren't blank, and differ by more than capitals.
  Each size has at least one costume, with 500 at most in all. Anything else is refused with a reason. An
  added size has a free name, one costume and 100% each way. Any size but the only one can be removed.
  Samples and older saves have one size, "As drawn".
- **Every size, shown or not, has the current pattern.** The Pieces and Seams screens edit it as drawn. In a
  size, each corner's and paired point's place on the paper is multiplied by the percentages, and rounded to
  the nearest millimetre, halves up. A point that leaves its piece is moved onto it. The seam allowance and
  the plaid don't stretch. Nor does a piece that's marked **Same in every size**, or its paired points. The
  limits on a piece's measurements apply only as drawn.
- **Each size has its own layout, pins and verdicts.** The table, the cards and "Each costume" are those of
  the size that's shown. Moving a piece, or **Find a shorter layout**, changes that size alone, and so do new
  percentages. A change to the cloth or the pattern reaches every size, as one step to undo, and each gets
  the same search. A new name or number of costumes moves nothing, and nor does showing another size.
- **There's one order.** It's each size's repeats times its costumes, and one more repeat, rounded up once.
  The cost and the total extra over plain cloth cover the whole chorus. If a piece can't be cut in some
  size, there's no length to buy, and the message names the size and the piece. It may be too wide, or
  rounding may have made its outline cross itself, or taken away its edge on the fold. If several sizes
  can't be cut, the message is about the widest, and lists the others.
- **The figures count a seam as matched only if it's matched in every size,** and name each size that has a
  flag. Seam names and reminders go by the pattern as drawn, and a reminder is given once.
- **The order sheet has a row of sums for each size,** and then the total. Each size's layout, cut list and
  cards follow under its name, and print from a new page. While the only size is "As drawn", at 100% each
  way, the sheet gives the sums step by step instead, and neither it nor the figures name the size.
- **The size that's shown is named above the table, and is the one that the Chorus form changes.** Choosing
  it isn't a step to undo, and isn't saved, so a costume opens on its first size. On the Pieces and Seams
  screens, the plaid behind a piece starts where that size cuts it, though the outline is as drawn.
- **Sizes are saved, undone and asked about like other work.** A blank costume keeps them, as it keeps the
  cloth.

## Cloth in stock

**The stock makes whole costumes, so it can save less than its own length.** It and the cloth that you buy
are two lengths, and a layout can't run from one onto the other. With costumes of 1.52 m, 4.6 m in stock
makes three, 4.5 m makes two, and 1.5 m saves nothing.

- **It's one length of the same plaid, as it came off the bolt,** not yet shrunk, for the whole chorus. It's
  typed in metres or yards, from 0 to 1,000 m, and blank means none. Anything else is refused with a reason.
  It's kept to the nearest tenth of a millimetre, so eighths of a yard are exact, and switching units never
  changes it.
- **It needs one more repeat of its own,** to find the first stripe in, since it may have been cut anywhere in
  the plaid.
- **It goes to the costumes that leave the least to buy,** in any mix of sizes. The order sheet says how many
  of each size those are. Cut just those from it, or the order may not cover the rest.
- **"Length to buy" and the cost are for the other costumes.** They're added up as above, with one more
  repeat, and rounded up once. The figures give the stock beside the order, and the sheet's sums take off the
  costumes that it makes. That line is rounded so that the column adds up. If the stock makes them all, the
  figures and the sheet say "Nothing to buy", and give no cost.
- **It changes nothing else:** no layout, verdict or cut list, and neither "Each costume" nor "Extra over plain
  cloth". A piece that can't be cut gets the same message, however much is in stock.
- **It's saved, undone and asked about like other work.** Samples, blank costumes and older saves have none.

## What the brief left open

- **The cloth is shown opened out, and is cut in one layer,** as plaid usually is. The fold runs down
  its middle, and a piece on the fold is drawn with both halves against it. The page assumes that the
  fold is on the middle of a main stripe. If it isn't, enter twice the distance from that stripe to the
  nearer selvage as the width. The order sheet says how far from the fold it takes the selvage to be.
- **Cloth that isn't one-way is taken to look the same upside down.** A turned piece then meets the
  stripes in the opposite order, so "the same part of the repeat" is judged with each piece held upright.
- **A seam matches both ways,** unless it's set to cross stripes or long stripes only. Pieces and their
  places are in whole millimetres, so a seam is matched when its points are less than 1 mm from the same
  part of the true repeat, for every copy and side, in each direction that it matches. At 1 mm or more
  it's flagged, with the most that any copy or side is off each way, and its swatch shows the worst.
  If two seams can't both match, the earlier one does. But one that can't match that way for all its
  copies and sides gives way to the later ones. That's so too when it's the cloth's width that stops it.
- **A piece only goes where its partners can follow.** One that's nearly as wide as the cloth can't reach every
  long stripe, so its partners skip the places that it couldn't match, whether they're dragged or laid out.
- **A one-sided seam's name says which side it holds,** as in "Back to Front (left only)", whether it's
  matched or flagged. A seam is one-sided if one of its pieces is cut just as drawn, and the other is a
  pair or on the fold. It holds the left, or the right when one side is the mirror image. A seam whose
  point is on the fold itself isn't one-sided, since that point belongs to both halves. **The other side
  is only matched if you pair it.** The page adds no seam, since a pocket goes on one side only.
- **A reminder names the side that's left out,** as in "The right side of Front isn't paired with Back."
  A piece that's cut just as drawn and a piece with two sides get one when the one-sided seams between
  them all hold the same side, and at least one has its point on the two-sided piece's stitching line, or
  within 2 mm of it. A point that's further in, as a pocket's is, isn't enough. The stitching line is the
  whole outline that you drew, so a point 1 or 2 mm from the fold counts. It's given once for those two
  pieces, with the figures and on the order sheet. With the figures, several scroll in a box of a few
  lines, and they stay while a piece is too wide. A reminder isn't a flag, and changes no verdict, count
  of matched seams, layout or order.
- **A paired point is inside its piece, or within 2 mm of the stitching line.** If a change or a saved
  costume leaves one further out, it's moved to the nearest place on that line.
- **When a corner is moved, a point on the stitching line stays on its own edge.** It moves only sideways if
  the edge ran more down than across there, and otherwise only up or down. An edge runs from one sharp corner
  to the next, and a point doesn't cross a curve's turn, such as the top of a sleeve's cap. Dragging a + counts
  as moving a corner. A point on a corner goes with it, even if an arrow has only just brought the corner
  there, and one inside the piece stays put. Typing Width or Length stretches the points with the piece.
- **If a change of outline can't keep a point so,** or leaves it off its line or its piece, it goes to the
  nearest place on the stitching line, and a message names its seam. One Undo takes back both.
- **Upright edges can lie with their allowances just touching,** and so can level ones, whether you place them
  or the page does. Sloping and curved edges may be kept a little further apart.
- **A piece can lie in any hole or hollow that has room for it and both allowances,** and the search tries
  such places too. It tries places 2 cm apart across the cloth, and against nearby upright edges, so it can
  miss a tight one that you can drag the piece into.
- **A pinned piece stays put** while others are moved or a shorter layout is sought, even if its seam is
  flagged. It may shift when the cloth or the pattern changes. If it's turned, and the cloth becomes
  one-way, it's turned back where it lies.
- **Rounding alone never flags a seam whose pieces are free to move onto their stripes.** The layout,
  dragging, the arrow keys, the plaid that's drawn, the swatches and the cut list all go by the true
  repeat, however far down the cloth a piece lies. This doesn't cover a loop whose seams disagree.
- **The repeat is the one that you typed,** kept to the nearest 0.00001 mm. That's exact for any whole
  number of millimetres, any sixteenth or thirty-second of an inch, and inches to four decimals.
  Switching units, reloading, saving and opening never change it. It's shown exactly in centimetres, and
  in inches as a fraction or to four decimals, so 15.2 cm reads as 5.9843 in.
- **Shrinkage is kept to a hundredth of a percent.** Other lengths but the stock, such as the width, are
  kept to the nearest millimetre.
- **The cloth is shrunk before it's cut.** The *true repeat* is the typed one less its shrinkage, with no
  rounding. The shrunk width is rounded down to a millimetre on each side of the fold.
- **Each costume takes the fewest true repeats that cover its layout.** The order is that many typed
  repeats for each costume that isn't cut from the stock, and one more, to find the first stripe in. It's
  rounded up to 10 cm or an eighth of a yard. Costumes aren't nested into each other, and nor are sizes.
  There's no bias cutting.
- **A tag on the cloth numbers copies as the cut list does,** as in "Cuff 2 R". If the middle of its piece is in
  a hole or a hollow, it slides along the grain onto the piece.
- **A saved costume opens just as it was,** from a file or from the browser, with any flags that it had.
  The exceptions are a paired point that's off its piece, and the two that follow.
- **A costume that was saved when repeats were whole millimetres** opens with the repeat that was saved,
  so enter one in inches again. From a file, its pieces move onto the true stripes. In the browser they
  stay put, and a seam that's off is flagged until a piece is moved or **Find a shorter layout** is pressed.
- **A costume that's been edited by hand** has its pieces moved clear of each other and onto the cloth as
  it opens, from a file or from the browser.
- **If opening a file has to move pieces, the page then looks for a shorter layout,** as after an edit, in
  just the sizes where they moved.
- **A costume can have** 24 pieces, 80 shapes to cut and 60 seams. A piece can be taken 500 m down the
  cloth.

## The rules that it keeps

These are proved, in site/src/rules, unless the page stops with an error:

- **Paired points land on the same part of the repeat, or the seam is flagged.** A seam is called
  matched just when they're less than 1 mm from it on the true repeat, in each direction that it's set to
  match. That goes for every copy of its pieces, on each side that the seam joins. A piece that's cut just as
  drawn has only a left (matching.stet). It isn't proved that a seam is matched whenever it could be, or that
  the earlier of two seams wins.
- **A flag tells the truth.** Its distance each way is the most that any copy or side is from its stripe.
  The words are "Matched" just when the seam is, and otherwise give those distances to the nearest
  millimetre or sixteenth of an inch, or say that there's nothing to join (verdict_text.stet).
- **A one-sided seam says so, and names the side that it really holds.** In the name of a seam between
  two pieces, "(left only)" or "(right only)" follows a piece just when it has two sides, the verdict
  covers that one alone, and the point isn't on its fold (sides.stet).
- **There's a reminder just when its rule calls for one,** and only one for those two pieces, with the side
  that's left out (reminders.stet). Its wording and its place on the page are only tested.
- **Each piece is cut exactly as many times as required,** with a left and a right for each pair. The
  left's outline is the drawn one, and the right's is its mirror image (cuts.stet, layout.stet).
- **On one-way cloth, no piece is ever turned upside down** (layout.stet). On any cloth, the type has
  no way to put a piece off the grain.
- **The order is never short, for any costume of any size,** if the stock goes to the costumes that the page
  chooses. Each costume fits whole on the stock or on the new cloth, with its seam allowances. That allows for
  shrinkage, and for a repeat lost at the start of each length (purchase.stet). The order is written as just
  that length (units.stet). The sheet's other lines, including which costumes to cut from the stock, are only
  tested.
- **The order is the least that gives every costume whole repeats, in these layouts.** No other choice of
  costumes for the stock would leave less to buy (purchase.stet, stock.stet). Less cloth might still do: there
  may be a shorter layout, and the last costume on a length may not use all of its last repeat.
- **More stock never means more to buy.** Without stock, the order is for every costume and one more repeat.
  If a piece can't be cut, there's no order, however much is in stock (purchase.stet). It's only tested that
  entering stock moves no piece and changes no verdict.
- **Every size has the current cloth and pattern, stretched by its own percentages,** with each corner and
  paired point rounded as above, unless its piece is the same in every size (chorus.stet, stretching.stet).
  That a point which leaves its piece goes to the nearest place on it is only tested.
- **The sizes keep to their limits,** on their number, names, costumes and percentages. Adding, changing or
  removing a size, or moving its pieces, changes no other size. A new name or number of costumes moves nothing
  (chorus.stet). That the page passes each change to the right size is only tested.
- **The count of flags is the number of seams that are off in any size,** so it's 0 only if every seam is
  matched in every size, and the sizes that are named are just those with a flag (flags.stet). The words
  round them, such as "none flagged", are only tested.
- **What's typed is what's read:** a length to the nearest millimetre, a repeat to the nearest 0.00001 mm,
  a stock to the nearest 0.1 mm, a price to the nearest cent, and a shrinkage or a size's percentage exactly.
  numbers.stet says what counts as a number, and units.stet, purchase.stet and stretching.stet have the
  claims. Laying out and moving pieces never change the cloth or the pattern.
- **When a change of outline keeps a paired point, it moves only sideways or only up or down,** unless it's on a
  corner, and one that's inside the piece doesn't move (notches.stet). That's before the piece is pushed back
  into the corner of its paper, and leaves out Width, Length and Flip. Which of the two ways it moves, that it's
  kept whenever it can be, and that the page names the seam when it isn't, are only tested.
- **Dragging, turning or nudging a piece moves no other that's pinned,** and a search for a shorter layout
  moves no pinned piece (moves.stet, search.stet).

These are checked as the page runs, and it's proved that the check lets nothing wrong through:

- **No length is given while a piece overlaps another, overhangs a selvage or begins before the cut end,** in
  any size, counting seam allowances (purchase.stet). squares.stet says what it means for two pieces to be
  clear, in a hollow or anywhere else, and overlap.stet checks that for each layout. It may also refuse two
  pieces whose sloping or curved edges are only close.
- **A piece on the fold has an edge on the fold, and each paired point is on its piece.** That's checked
  whenever a costume is opened or saved, and the compiler allows no other way to save (drafting.stet,
  workroom.stet). It's checked again in each size that's stretched (stretching.stet).
  Given that, both halves of such a piece are proved to meet along the cloth's fold.

Those proofs take two things as they come: the straight edges that a curve is drawn with, and whether a
point is inside an outline. Both are tested against plain formulas, on generated pieces. They also take it
that your cloth's fold is on the middle of a main stripe, and that it looks the same upside down unless it's
one-way.

These are only tested:

- The checks above don't refuse good work. The tests cover the page's own layouts: each gets a length, unless
  a piece is too wide or stretching has spoilt it. No change to a piece is refused on account of a paired
  point. Generated pieces with only upright and level edges, holes and hollows may lie just where a slow model
  says that there's room, to the millimetre.
- Partners follow onto their stripes, with no flag from rounding. A seam is only off where a loop of seams,
  a second piece on the fold or the cloth's width explains it. Generated costumes have curves, hollows,
  copies and left-to-right seams, on cloth that may be too narrow. After each move they're checked against
  slow measures of the gaps and the seams.
- With pieces that are nearly as wide as the cloth, a seam matches across just if the width and the earlier
  seams let it. That's checked after each move, against a model that tries every place for four pieces.
- A corner of a generated piece is moved, with a point on every line of its outline. Each keeps its level, or
  goes to the nearest place and has its seam named.
- Generated costumes are given sizes, and changed at random. After each change, every size's pattern, the
  order with several stocks, and the count of flags are checked against a slow model.
- A stock reads back as it's shown, in either unit. The sheet's sums name the costumes that it makes, and
  "Nothing to buy" comes with no cost.
- A size that isn't shown gets the same long search, whatever is done to the others meanwhile. Six sizes
  with long names leave the table in sight, on a phone too.
- Each field passes what it read to the right measurement, and that survives a reload. Generated repeats
  and shrinkages are typed into the page, and its order is checked in both units.
- A saved costume opens just as it was, and older ones open too, from a file or from the browser. Just the sizes
  that a file had to have pieces moved in are searched.
- A pin keeps its place when the cloth changes, and an arrow takes a held piece on to another stripe.
- New and Open ask before work is lost, and a sketch outlasts Undo and a change of screen.
- The changes to a pattern, costs, files, undo, and how the repeat and other lengths are written.
- The two notes under the cloth can be read, clear of each other and of the zoom buttons, at any length of
  layout and in any window.
- All that the page shows. Page tests read back its figures, flags, reminders, outlines and cut list.

The search finds a short layout, which needn't be the shortest. **Find a shorter layout** may save more,
and never gives a longer one unless more seams match. "Extra over plain cloth" comes from a second such
search that ignores the seams, so it's an estimate. The five tartans are only for show, so go by your
own cloth's repeat.

## The code

- site/src/rules has the types and plain functions. The search (search, packer, freedom, alignment
  and clearance) only proposes spots. layout.stet decides what's allowed, and matching.stet and
  overlap.stet judge the result. chorus.stet keeps a layout for each size, and stock.stet chooses the
  costumes to cut from the stock. notches.stet says where a paired point goes when its piece is reshaped.
- The other files in site/src hold the state, and site/src/views draws it.

It uses Stet's look, tabs, menus, dialog, toasts, tooltips, shortcuts, uploads, icons, undo, zoomable and
data_table. It leaves out extra/sortable, since all that matters of the seams' order is which wins, and
**Match this first** says that more plainly. It leaves out extra/panes, since the sidebar is a short form
of fixed width. A size is chosen from a plain select and not from tabs, which six names wouldn't fit on a
phone. The drafting paper doesn't use zoomable, because it already fits itself to the piece.
