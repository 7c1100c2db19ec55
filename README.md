# On the Stripe

This page tells a costume buyer how much plaid to order for a chorus, so that the stripes match across the
seams. You enter the cloth, draw the pieces and pair the points that are sewn together. The page lays the
pieces out on the grain and the repeat, and gives the length to buy, allowing for shrinkage.

It runs in the browser, with no server. It's written in Stet, whose pages are experimental, and it has only
been tried in Chromium. Run `stet run --watch`, and open http://127.0.0.1:8080.

## From cloth and pieces to an order

The page opens on a sample gown, and **New** starts a blank costume.

1. Under **Cloth**, enter its width, repeat and shrinkage, in centimetres or inches, and say if it's one-way.
2. On the **Pieces** screen, draw each piece to its stitching line. Say whether it's cut just as drawn, as a
   left and a right, or on the fold.
3. On the **Seams** screen, click two points that are sewn together. A swatch shows how the plaid will meet.
4. Look at the **Cutting table**, where the pieces are laid out for you. You can drag them, or press **Find a
   shorter layout**.
5. Under **Chorus**, enter the number of costumes and the price, and add any other sizes that you need. If you
   have some of this plaid already, enter it as **Cloth in stock**.
6. On the **Order** screen, print the sums, with each size's layout and cut list.

## An example

This orders ten tunics. Start from the sample gown, and press Enter after each entry.

1. Choose **New**, and then **Blank, on this cloth**.
2. Type 140 for **Usable width**, 1.5 for **Seam allowance**, 20 for **Repeat along**, 14 for **Repeat
   across**, 5 for **Shrinks along** and 2 for **Shrinks across**. Switch on **One-way cloth**.
3. Press **Add a rectangle**, and type Front for **Name**, 50 for **Width** and 65 for **Length**. Do the same
   for Back. Each is cut left and right.
4. On **Seams**, click Front's bottom right corner, and then Back's bottom left corner. Set **Match** to
   "Cross stripes only".
5. Type 10 for **Costumes**, and 68 for **Price a metre**.

After a moment, the top of the page shows these figures.

| Length to buy | Each costume | Extra over plain cloth | Seams matched |
|-|-|-|-|
| **16.2 m** | **1.60 m** | **+0.17 m** | **1 of 1** |
| for 10 costumes, costing 1,101.60 | 8 repeats, before shrinking | each, about 1.70 m in all | none flagged |

The **Order** screen shows why. The four shapes lie in two rows, which take 1.36 m. A repeat shrinks to 19 cm,
so it takes 8 to cover them, and those are 1.60 m on the bolt. Ten costumes and a spare repeat make 16.2 m.

## What's proved

The compiler proves these for every costume, unless the page stops with an error. The files are in
site/src/rules, and the sections further down give the rules in full.

- **Paired points land on the same part of the repeat, or the seam is flagged** (matching.stet). The flag
  gives the true distance, to the nearest millimetre or sixteenth of an inch, or says that there's nothing to
  join (verdict_text.stet). The count of flags and the sizes that are named are right (flags.stet).
- **Each piece is cut exactly as many times as required.** A pair's left is the drawn outline, and its right is
  the mirror image (cuts.stet, layout.stet).
- **On one-way cloth, no piece is ever turned upside down,** and on any cloth there's no way to put one off the
  grain (layout.stet).
- **The order is never short,** if the stock goes to the costumes that the page chooses. Every costume fits
  whole on the stock or on the new cloth, with its allowances, its shrinkage and the spare repeats
  (purchase.stet). The order is written as just that length (units.stet).
- **The order is the least that gives every costume whole repeats, in these layouts.** No other use of the stock
  would leave less to buy, and more stock never means more to buy (purchase.stet, stock.stet). Less cloth might
  still do, since there may be a shorter layout, and the last costume may not use all of its last repeat.
- **A one-sided seam's name gives the side that it really holds,** and there's a reminder just when one is due
  (sides.stet, reminders.stet).
- **Every size has the current cloth and pattern, stretched by its own percentages.** The sizes keep to their
  limits, a change to one changes no other, and its name and number of costumes move nothing (chorus.stet,
  stretching.stet).
- **What's typed is what's read,** as finely as it's kept (numbers.stet, units.stet, money.stet,
  stretching.stet). Laying out and moving pieces never change the cloth or the pattern.
- **Moving a piece moves no other that's pinned,** and nor does a search (moves.stet, search.stet).
- **A paired point that keeps its place as a corner moves goes only sideways or only up or down,** unless it's
  on a corner, and one inside the piece stays put (notches.stet). That's before the piece is pushed back into
  the corner of its paper.

Two more rules are checked as the page runs, and it's proved that the checks let nothing wrong through.

- **No length is given while a piece overlaps another, overhangs a selvage or begins before the cut end,** in
  any size, counting seam allowances (purchase.stet, overlap.stet, squares.stet).
- **A piece on the fold has an edge there, and each paired point is on its piece.** That's checked whenever a
  costume is opened, stretched or saved, and the compiler allows no other way to save (drafting.stet,
  stretching.stet, workroom.stet). Given that, both halves of such a piece are proved to meet at the fold.

The proofs take two things on trust: the straight lines that a curve is drawn with, and whether a point is
inside an outline. They also make the assumptions under [The cloth](#the-cloth).

## What's only tested

- **A seam matches whenever it can, and the earlier of two wins.** Generated costumes, with curves, hollows and
  copies, are moved about and checked against slow measures of the gaps and the seams. Pieces that are nearly
  as wide as the cloth are checked against a model that tries every place for four of them.
- **The checks don't refuse good work.** Each of the page's own layouts gets a length unless a piece can't be
  cut, and no change of outline is refused on account of a paired point. Generated pieces with upright and
  level edges may lie just where a slow model says that there's room, to the millimetre.
- **A paired point goes where the rules say.** That covers which way it moves, that it keeps its place whenever
  it can, where it goes if it can't, and the message. Generated outlines have a point on every line.
- **Curves are drawn truly, and their insides are found.** Generated pieces are checked against plain formulas.
- **Each field and button changes the right thing, and no other.** Generated repeats are typed into the page, and
  its order is checked in both units. Generated sizes are changed at random, and their patterns, flags and
  orders, with several stocks, are checked against a slow model.
- **Saving, opening, older saves, Undo, sketches, the arrow keys and the long searches** work as described
  below, and so do pins when the cloth changes.
- **The page shows the right things.** Tests read back its figures, costs, flags, reminders, outlines, sums
  and cut lists, the costumes to cut from the stock, and the example above. They also check that the table and
  the notes under it can be seen, on a phone too.

## The cloth

- **It's shown opened out, and is cut in one layer,** as plaid usually is. There's no bias cutting.
- **The fold runs down its middle, and is taken to be on the middle of a main stripe.** If yours isn't, enter
  twice the distance from that stripe to the nearer selvage as the width. The order sheet says how far from the
  fold it takes the selvage to be.
- **Cloth that isn't one-way is taken to look the same upside down.** A turned piece then meets the stripes in
  the opposite order, so seams are judged with each piece held upright.
- **It's shrunk before it's cut.** The *true repeat* is the typed one less its shrinkage, with no rounding.
  Everything that's laid out, drawn or listed goes by that, however far down the cloth it is. The shrunk width
  is rounded down to a millimetre on each side of the fold.
- **The five tartans are only for show,** so go by your own cloth's repeat.

## Typing measurements

- **A field is saved at Enter, or when it's left,** so a reload before that loses the entry. An entry that's
  past its limits is refused with a reason. Switching units changes no measurement.
- **A repeat is kept to the nearest 0.00001 mm,** which is exact for thirty-seconds of an inch, and for inches
  to four decimals. It's shown exactly in centimetres, and in inches as a fraction or to four decimals, so
  15.2 cm reads as 5.9843 in.
- **Shrinkage is kept to a hundredth of a percent,** and anything finer is refused.
- **The stock is kept to the nearest tenth of a millimetre,** so eighths of a yard are exact. A price is kept to
  the nearest cent.
- **Other lengths are kept to the nearest millimetre.** In inches, an exact fit can therefore cost a repeat, or
  be too wide.

## Drawing pieces

- **A costume can have** 24 pieces, 80 shapes to cut and 60 seams.
- **From the keyboard,** the arrows move a corner, and Enter goes to its form.
- **While you sketch a new piece,** Undo and Redo work on its corners. The sketch waits if you look at another
  screen. It isn't saved until it's finished, so the browser asks before a reload.
- **An outline can't cross itself between corners.** One that crosses exactly at a corner is accepted, and the
  order still covers it.

## Paired points

- **A paired point is inside its piece, or within 2 mm of the stitching line.** If a change of outline, a size
  or a saved costume leaves one further out, it goes to the nearest place on that line.
- **When a corner moves, a point on the stitching line stays on its own edge.** It moves only sideways if the
  edge ran more down than across there, and otherwise only up or down. An edge runs from one sharp corner to
  the next, and a point doesn't cross a curve's turn, such as the top of a sleeve's cap. Dragging a + counts as
  moving a corner.
- **A point on a corner goes with it,** even if an arrow has only just brought the corner there. One inside the
  piece stays put. Width, Length and Flip take the points with the piece.
- **If a change of outline can't keep a point so,** it goes to the nearest place too, and a message names its
  seam. One Undo takes back both.
- **Typing a point's "From the top" takes it along its edge,** which can change its "From the left".

## Matched and flagged seams

- **A seam is matched when its points are less than 1 mm from the same part of the true repeat,** for every copy
  and each side that it joins. It has to match both ways, unless it's set to cross stripes or long stripes only.
  A flag gives the most that any copy or side is off each way, and the swatch shows the worst.
- **If two seams can't both match, the earlier one does,** and **Match this first** makes a seam the earliest.
  But one that can't match that way for all its copies and sides gives way to the later ones, as when the
  cloth's width stops it.
- **Rounding alone never flags a seam whose pieces are free to move,** unless the seams make a loop. Those may
  disagree by a fraction of a millimetre, and then only some stripes suit them all. A piece goes 8 stripes at
  most to find one. If there's none that near, the later seam is flagged.
- **Copies that are sewn edge to edge are also judged against themselves,** so their seam is flagged unless the
  piece is whole repeats wide.
- **A seam can hold only one side of a piece,** and its name then says which, as in "Back to Front (left only)".
  That happens when a piece that's cut just as drawn meets a pair, or a piece on the fold anywhere but at the
  fold itself. It holds the left, or the right when one side is the mirror image. Pair the other side too if it
  has to match. The page doesn't, since a pocket goes on one side only.
- **A reminder names the side that's left out,** as in "The right side of Front isn't paired with Back." Two
  pieces get one when their one-sided seams all hold the same side, and at least one has its point within 2 mm
  of the two-sided piece's stitching line. That line includes the edge on the fold, and a point that's further
  in, as a pocket's is, isn't enough.
- **A reminder is only advice, and isn't a flag.** It's on the order sheet and with the figures, where several
  scroll in a small box, and where it stays while a piece is too wide.

## The cutting table

- **Drag a piece, and its partners follow it onto the same stripes.** It's then pinned, and they only stop on
  those stripes. From the keyboard, the arrows move a piece, T turns it and P pins it. It can be taken 500 m
  down the cloth, and a piece on the fold stays against it, drawn with both halves.
- **A pinned piece stays put even if its seam is flagged,** so a flag between two pinned pieces lasts until one
  is moved or unpinned. A pin may shift when the cloth or the pattern changes. If it's turned, and the cloth
  becomes one-way, it's turned back where it lies.
- **A piece only goes where its partners can follow.** One that's nearly as wide as the cloth can't reach every
  long stripe, so its partners skip the places that it couldn't match.
- **A piece can lie anywhere that has room for it and both allowances,** including a hole or a hollow. Upright
  and level edges can lie with their allowances just touching. Sloping and curved ones may be kept a little
  further apart, and two edges that each have more than about four teeth aren't meshed into each other. Another
  piece can still lie between any two of the teeth.
- **The search finds a short layout, which needn't be the shortest.** It tries places 2 cm apart across the
  cloth, and against nearby upright edges, so it can miss a tight one that you can drag a piece into.
- **An edit gets a quick layout, and then a long search in each size.** A reload ends the searches, and **Find
  a shorter layout** makes up for it. That never gives a longer layout unless more seams match.
- **A tag numbers copies as the cut list does,** as in "Cuff 2 R". If the middle of its piece is in a hole or a
  hollow, it slides along the grain onto the piece.

## Sizes

Stretching is an estimate for buying, and doesn't replace grading the pattern.

- **A costume has one to six sizes.** Each has a name, at least one costume, and a width and a length as whole
  percentages of what's drawn, from 70 to 150. Names aren't blank, and differ by more than capitals. There are
  500 costumes at most in all. An added size has a free name, one costume and 100% each way.
- **A size multiplies the place of each corner and paired point by its percentages,** and rounds it to the
  nearest millimetre, halves up. Each is rounded by itself, so stretching can flag a seam that's paired at two
  points. The seam allowance and the plaid don't stretch, and nor does a piece that's marked **Same in every
  size**. The limits on a piece's measurements apply only as drawn.
- **You edit the pattern as drawn,** and seams' names and reminders go by that. A change to it or to the cloth
  lays out every size, as one step to undo.
- **Each size has its own layout, pins and verdicts.** Moving a piece, **Find a shorter layout** and new
  percentages change only the size that's shown. The figures count a seam as matched only if it's matched in
  every size, and name each size that has a flag.
- **The size that's shown is named above the table.** The table, the cards, the plaid behind each piece, "Each
  costume" and the Chorus form all go by it. Choosing it isn't saved or undone, so a costume opens on its first.

## The order

- **Each costume takes the fewest true repeats that cover its layout.** Costumes aren't nested into each other.
- **There's one order for the whole chorus.** It has that many typed repeats for each costume that isn't cut from
  the stock, and one more to find the first stripe in. It's rounded up once, to 10 cm or an eighth of a yard,
  and the cost is for that length.
- **There's no length to buy if a piece can't be cut in some size,** however much is in stock. It may be too
  wide, or rounding may have made its outline cross itself, or taken away its edge on the fold. The message names
  the size and the piece. If several sizes can't be cut, it's about the widest, and lists the others.
- **"Extra over plain cloth" is an estimate,** from a second search that ignores the seams. Its total covers the
  whole chorus.
- **The order sheet has a row of sums for each size,** and then the total. Each size's layout, cut list and cards
  follow under its name, and print from a new page. While the only size is "As drawn", at 100% each way, the
  sheet gives the sums step by step, and nothing names the size. In inches, the cut list is to the nearest
  sixteenth.

## Cloth in stock

- **The stock is one length of the same plaid, not yet shrunk,** for the whole chorus. It's typed in metres or
  yards, from 0 to 1,000 m, and blank means none. It only affects the length to buy and its cost.
- **It makes whole costumes, so it can save less than its own length.** A layout can't run from it onto the new
  cloth, and it needs a repeat of its own to find the first stripe in. With costumes of 1.52 m on a 2 cm repeat,
  4.6 m makes three, 4.5 m makes two, and 1.5 m saves nothing.
- **It goes to the costumes that leave the least to buy,** in any mix of sizes. The order sheet says how many of
  each size those are. Cut just those from it, or the order may not cover the rest.
- **The figures give it beside the order,** and the sheet's sums take off the costumes that it makes, rounded so
  that the column adds up. If it makes them all, both say "Nothing to buy", and give no cost.

## Saving and opening

- **The browser keeps the open costume,** with its sizes and stock, and **Save** writes it to a file. **Undo**
  takes back any change to it. **New** and **Open** ask first, if anything that you've drawn, entered or pinned
  would be lost.
- **A blank costume keeps the cloth and the sizes,** but has no stock. The samples have no stock and one size,
  "As drawn", and a save from before there was either opens likewise.
- **A saved costume opens as it was, with any flags that it had.** If it's been edited by hand, its pieces are
  moved clear of each other and onto the cloth.
- **A costume that was saved when repeats were whole millimetres** opens with that repeat, so enter one in inches
  again. From a file, its pieces move onto the true stripes. In the browser they stay put, and a seam that's off
  is flagged until you move a piece or press **Find a shorter layout**.
- **If opening a file has to move pieces,** the long search follows, in just the sizes where they moved.

## How long an edit takes

An edit lays out every size, so it takes longer with more of them. These are rough times, in Chromium.

| Costume | An edit, in one size | An edit, in six sizes | Moving a piece |
|-|-|-|-|
| The sample gown | 0.15 s | 0.6 s | 0.1 s |
| 80 curved shapes and 60 seams | 0.5 s | 1.5 s | 0.5 s |
| The same, with each shape round and 3 m across | 1 s | 6 s | 1.3 s |

## The code

    stet prove && stet test    # checks it
    stet release               # writes the site to site/dist

- site/src/rules has the types and plain functions. The search (search, packer, freedom, alignment and
  clearance) only proposes spots. layout.stet decides what's allowed, and matching.stet and overlap.stet judge
  the result. chorus.stet keeps a layout for each size, purchase.stet works out the order, and notches.stet says
  where a paired point goes when its piece is reshaped.
- The other files in site/src hold the state, starting from workroom.stet, and site/src/views draws it.
- The tests share their pieces and cloths in rules/helpers.tests, their slow measures in rules/measures.tests,
  the old saves in rules/old_saves.tests, and their ways to work the page in bench.tests.

It uses Stet's look, tabs, menus, dialog, toasts, tooltips, shortcuts, uploads, icons, undo, zoomable and
data_table. It leaves out extra/sortable, since all that matters of the seams' order is which wins, and **Match
this first** says that more plainly. It leaves out extra/panes, since the sidebar is a short form of fixed width.
A size is chosen from a plain select and not from tabs, which six names wouldn't fit on a phone. The drafting
paper doesn't use zoomable, because it already fits itself to the piece.
