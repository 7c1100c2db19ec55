# Reviews

## 2027-01-09, at 7d1db27

I read the rules, the state and the main views, and tried the built page in Chromium. I found two bugs, both
in laying out. I found no short order, no seam wrongly called matched, and no bug in the stock.

These were right:

- 200 stocks, most at the edge of a whole costume, with up to five sizes and in both units. The order, and
  the costumes that the sheet takes from the stock, agreed with a separate model that tries every choice.
- Odd text in the stock's field, typing there during a search, and clicking a piece before pressing Enter.
- Two tabs, Undo after Open, one file opened twice, files that are cut short or have a bad stock, three
  older saves, and 90 random edits, moves, undos and reloads.
- An order of 257 km, and printing, with 80 cuts and with two sizes in dark mode.

### Bugs

**1. Pieces that fit side by side can't be put there, even by hand, and the order doubles.**

- **Input.** The cloth is 150 cm wide, with a repeat of 2 cm along and 10 cm across, no shrinkage and 1.5 cm
  of seam allowance, at 68.00 a metre. There are 10 costumes. The only piece is a rectangle, 71.6 cm wide and
  100 cm long, cut left and right, with no seams.
- **The right answer** is 10.5 m, costing 714.00, as it is at 71.5 cm. With their allowances, the two take
  149.2 cm of the 150. README.md lets the search miss a layout, but not refuse one: a piece with no seam can
  be dragged, and "the checks above don't refuse good work".
- **The page** lays them end to end, and orders 20.7 m, costing 1,407.60, with no warning. **Find a shorter
  layout** doesn't help. With the left one pinned at a selvage, drag the right one beside it, and it's put
  back a metre down the cloth. A save that's edited to have them side by side, 8 mm apart, is rearranged as it
  opens. The order is 20.7 m at 72 cm too, where a pair takes just the cloth's width.

**2. When a wide piece can't reach one stripe, a seam that could match is flagged, even if it's first.**

- **Input.** The cloth is one-way and 150 cm wide, with a repeat of 16 cm along and 14 cm across, no shrinkage
  and 1.5 cm of seam allowance. There are three rectangles: Bodice, 20 cm wide and 40 long, on the fold; Skirt,
  140 by 90, just as drawn; and Pocket, 15 by 15, just as drawn. Points are in centimetres from the left and
  the top. Each seam matches both ways, with "One side is the mirror image" unticked.
  - (a) Seam 1 is Bodice (0, 40) to Skirt (63, 0). Seam 2 is Pocket (0, 0) to Skirt (30, 30).
  - (b) Seam 1 is Pocket (0, 0) to Skirt (21, 30). Seam 2 is Bodice (0, 40) to Pocket (0, 0).
- **The right answer** is that Pocket to Skirt matches in both. README.md says that if two seams can't both
  match, the earlier one does, and that one which can't match gives way to later ones. In (a), the skirt is
  too wide for seam 1 ever to match, but the pocket is free. A save with the pocket 3.5 cm further across says
  "Matched", for the same order. In (b), seam 1 is the earlier, and matches once seam 2 is unpaired.
- **The page** flags Pocket to Skirt, "Off by 3.5 cm across", in both. In (a), it flags both seams, and
  **Match this first**, **Find a shorter layout** and moving either piece with the arrows all leave it so.
  The pocket only stops on the wrong stripes, and an arrow takes the save's matched pocket back to them. In
  (b), the later seam matches in place of the earlier.

### For the owner to decide

These look deliberate, or README.md allows them, but each could cost cloth or puzzle the buyer.

- **The last costume on a length is given whole repeats, though nothing follows it.** The sample gown's layout
  is 2.526 m, or 2.605 m before shrinking. With a 16 cm repeat to find the first stripe, it fits on 2.77 m.
  But 2.8 m in stock "makes none", and the order stays at 65.5 m. It's 62.8 m, and 183.60 less, from 2.88 m.
- **The search can miss an obvious layout.** On bug 1's cloth, three copies of a rectangle 46.5 cm wide and
  100 cm long would fit in one row, with 1.5 cm to spare. It makes two rows, and orders 20.7 m, not 10.5 m.
- **A reload just after an edit keeps the rough layout, and nothing says so.** Change the gown's repeat along
  to 15 cm. A few seconds later the order is 65 m, but after a reload at once it stays at 68.6 m.
- **In yards, the sheet doesn't quite check by hand.** The gown's has 71 5/8 yd "At 62.18 a yard" as 4,453.59,
  where the product is 4,453.64, since the price was entered by the metre. And 17.63 yd can be "rounded up" to
  17 5/8, which is 17.625. The order itself is right.
- **Flipping a piece can flag its seam.** If a pocket and its skirt are both cut just as drawn, **Flip** on
  the pocket turns "Matched" into "No mirror image to join".
- **An edit can hold up the page for 8 seconds,** where README.md says a second and a half for the largest
  costume. That took 80 round shapes, about 3 m each way, on cloth 3.2 m wide, in one size.
