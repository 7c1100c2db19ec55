# Reviews

## 2027-01-09, at 7d1db27

I read the rules, the state and the main views, and tried the built page in Chromium. I found two bugs, both
in laying out. I found no short order, no seam wrongly called matched, and no bug in the stock.

These were right:

- 200 stocks, most at the edge of a whole costume, with up to five sizes and in both units. The order, and
  the costumes that the sheet takes from the stock, agreed with a separate model that tries every choice.
- Odd text in the stock's field, typing there during a search, and clicking a piece before pressing Enter.
- Two tabs, Undo after Open, one file opened twice, files that are cut short or have a bad stock, three
  older saves, and 90 random edits, moves, undos and reloads.
- An order of 257 km, and printing, with 80 cuts and with two sizes in dark mode.

### Bugs

**1. Pieces that fit side by side can't be put there, even by hand, and the order doubles.**

- **Input.** The cloth is 150 cm wide, with a repeat of 2 cm along and 10 cm across, no shrinkage and 1.5 cm
  of seam allowance, at 68.00 a metre. There are 10 costumes. The only piece is a rectangle, 71.6 cm wide and
  100 cm long, cut left and right, with no seams.
- **The right answer** is 10.5 m, costing 714.00, as it is at 71.5 cm. With their allowances, the two take
  149.2 cm of the 150. README.md lets the search miss a layout, but not refuse one: a piece with no seam can
  be dragged, and "the checks above don't refuse good work".
- **The page** lays them end to end, and orders 20.7 m, costing 1,407.60, with no warning. **Find a shorter
  layout** doesn't help. With the left one pinned at a selvage, drag the right one beside it, and it's put
  back a metre down the cloth. A save that's edited to have them side by side, 8 mm apart, is rearranged as it
  opens. The order is 20.7 m at 72 cm too, where a pair takes just the cloth's width.

**2. When a wide piece can't reach one stripe, a seam that could match is flagged, even if it's first.**

- **Input.** The cloth is one-way and 150 cm wide, with a repeat of 16 cm along and 14 cm across, no shrinkage
  and 1.5 cm of seam allowance. There are three rectangles: Bodice, 20 cm wide and 40 long, on the fold; Skirt,
  140 by 90, just as drawn; and Pocket, 15 by 15, just as drawn. Points are in centimetres from the left and
  the top. Each seam matches both ways, with "One side is the mirror image" unticked.
  - (a) Seam 1 is Bodice (0, 40) to Skirt (63, 0). Seam 2 is Pocket (0, 0) to Skirt (30, 30).
  - (b) Seam 1 is Pocket (0, 0) to Skirt (21, 30). Seam 2 is Bodice (0, 40) to Pocket (0, 0).
- **The right answer** is that Pocket to Skirt matches in both. README.md says that if two seams can't both
  match, the earlier one does, and that one which can't match gives way to later ones. In (a), the skirt is
  too wide for seam 1 ever to match, but the pocket is free. A save with the pocket 3.5 cm further across says
  "Matched", for the same order. In (b), seam 1 is the earlier, and matches once seam 2 is unpaired.
- **The page** flags Pocket to Skirt, "Off by 3.5 cm across", in both. In (a), it flags both seams, and
  **Match this first**, **Find a shorter layout** and moving either piece with the arrows all leave it so.
  The pocket only stops on the wrong stripes, and an arrow takes the save's matched pocket back to them. In
  (b), the later seam matches in place of the earlier.

### For the owner to decide

These look deliberate, or README.md allows them, but each could cost cloth or puzzle the buyer.

- **The last costume on a length is given whole repeats, though nothing follows it.** The sample gown's layout
  is 2.526 m, or 2.605 m before shrinking. With a 16 cm repeat to find the first stripe, it fits on 2.77 m.
  But 2.8 m in stock "makes none", and the order stays at 65.5 m. It's 62.8 m, and 183.60 less, from 2.88 m.
- **The search can miss an obvious layout.** On bug 1's cloth, three copies of a rectangle 46.5 cm wide and
  100 cm long would fit in one row, with 1.5 cm to spare. It makes two rows, and orders 20.7 m, not 10.5 m.
- **A reload just after an edit keeps the rough layout, and nothing says so.** Change the gown's repeat along
  to 15 cm. A few seconds later the order is 65 m, but after a reload at once it stays at 68.6 m.
- **In yards, the sheet doesn't quite check by hand.** The gown's has 71 5/8 yd "At 62.18 a yard" as 4,453.59,
  where the product is 4,453.64, since the price was entered by the metre. And 17.63 yd can be "rounded up" to
  17 5/8, which is 17.625. The order itself is right.
- **Flipping a piece can flag its seam.** If a pocket and its skirt are both cut just as drawn, **Flip** on
  the pocket turns "Matched" into "No mirror image to join".
- **An edit can hold up the page for 8 seconds,** where README.md says a second and a half for the largest
  costume. That took 80 round shapes, about 3 m each way, on cloth 3.2 m wide, in one size.

## 2027-01-09, at 4fa79f5

I looked where the review above didn't: at reshaping pieces, pairing points, hollows, inches, touch and the cut
list. I tried the built page in Chromium, and found two more bugs. The code hasn't changed since that review.

These were right:

- 890 order sheets, each after a random drag, turn, edit, undo or reload of a sample, in up to three sizes. A
  separate model rebuilt each layout from its cut list and the saved pattern. It found no overlap, overhang,
  missing cut or piece turned on one-way cloth, and agreed with every verdict and order.
- Both samples at every pair of percentages, none of which spoils a piece.
- Dragging when zoomed, off the table and by touch, refused entries, and clicking a corner before pressing Enter.
- Full storage, which gets a warning, and 80 rectangles with 60 seams, where an edit takes under half a second.

### Bugs

**1. Reshaping a piece moves its paired points along the seam, or to another edge, and it still says "Matched".**

- **Input.** The cloth is one-way and 150 cm wide, with a repeat of 16 cm along and 14 cm across, no shrinkage
  and 1.5 cm of seam allowance. Front and Back are rectangles, 30 cm wide and 40 long, cut left and right.
  Points are in centimetres from the left and the top. There's one side seam, for cross stripes only. Widen
  Front by dragging its two right corners to 40 cm from the left, the top one first, or by typing that.
  - (a) The seam is Front (30, 5) to Back (0, 5).
  - (b) The seam is Front (30, 20) to Back (0, 20).
  - (c) Instead, in the sample gown, change "From the left" for corner 3 of Skirt front from 33 to 53, and then
    type 33 again.
- **The right answer** is that Front's point is still on its side, as far down as it was: (40, 5) and (40, 20).
  Nothing moved up or down, and typing 40 as the **Width** does give (40, 20). In (c) the outline is as it
  began, so seam 5's point should be too, at (26, 49.5). The buyer's points are what she sews together, so if
  the page can't keep one, it should say so. README.md only warns of moving a point that's left outside its
  piece.
- **The page** puts the point at (30, 0) in (a), which is on the top edge, at (40, 21.2) in (b), and at
  (25.7, 47.7) in (c). It gives no message, and lays out to match the moved points. Every seam says "Matched",
  and the gown is back at 65.5 m and 7 of 7. But cut as the sheet says, the stripes miss at those seams by 5,
  1.2 and 1.8 cm, in every costume. In (b), the cut list has Front, left at 0 cm from the end and Back, left at
  1.2 cm. Moving the corners with the arrows also shifts the point, by 1.2 cm in (a) and 0.7 cm in (b).

**2. A piece can't be put in another's neck opening, however much room there is.**

- **Input.** The cloth is one-way and 150 cm wide, with a repeat of 2 cm along and 10 cm across, no shrinkage
  and 1.5 cm of seam allowance, at 68.00 a metre. There are 10 costumes, and no seams. Cape is on the fold, with
  corners at (0, 0), (70, 0), (70, 140), (0, 140), (0, 90), (20, 90), (20, 50) and (0, 50), so it opens out
  with a hole 40 cm square. Pocket is 15 cm square, cut just as drawn. Drag it to the middle of the hole.
- **The right answer** is that it stays there, for 14.5 m, costing 986.00, as with the cape alone, or when the
  opening is at the cape's top. The allowances are 9.5 cm apart all round. The page says that the pocket "can go
  anywhere", and README.md only lets it refuse pieces that are "only close" or "only just fit".
- **The page** pushes the cape 80 cm down the cloth, and orders 22.5 m. If the cape is pinned, it puts the
  pocket past the cape's end, and orders 16.3 m, costing 1,108.40. That's also the best that **Find a shorter
  layout** gives. A save that's edited to have the pocket in the hole is rearranged as it opens.

### For the owner to decide

- **In inches, round numbers can cost a whole repeat for every costume,** since lengths are kept in millimetres.
  Take a pair 20 in wide and 23 long, with 1/2 in allowances, on 60 in cloth with a 6 in repeat and no shrinkage.
  That's just 4 repeats, but the page gives it 5. For 24 costumes it orders 20 1/4 yd, where 16 1/4 would do.
  It's the same at 11, 17 and 35 in long. Likewise a panel 59 in wide "needs 60 1/16 in", and gets no order.
- **Typing a paired point's "From the top" can replace the "From the left" that was just typed.** Pick a point
  on the top edge of a 60 cm rectangle, and type 25 and then 20, as for a pocket. It goes to (0, 20).
- **A seam that's paired at two points can be flagged in a size by rounding alone.** Pair 20 and 38.5 cm down
  one piece with 23 and 41.5 cm down another. Both match as drawn, but at 102, 103 or 104% long the second is
  "Off by 0.1 cm along".
- **Copies that are sewn edge to edge are flagged, unless the piece is whole repeats wide.** Three panels 45 cm
  wide, with the right edge paired to the left on a 14 cm repeat, are "Off by 6 cm across". Each copy is
  judged against itself too, though two of the three seams could match.
- **Escape throws away a sketch without asking,** and Undo doesn't bring it back.
- **Two pieces can have one name.** Duplicate Sleeve twice and shorten one, and the cut list has two rows of
  "Sleeve copy, left" that are different shapes.
- **Ctrl+Z in a field changes its text but not the figures,** until the field is left. Enter 30 costumes for the
  gown and press it, and the field says 24 beside an order for 30.
