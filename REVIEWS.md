# Reviews

## 2027-01-09, at bc16085

One bug was found, and seven cases are left for the owner to decide.

**What was tried,** all in Chromium:

- 150 random orders against a separate model that weaves them from the README's rules. Batch
  endings, shortfalls, first suggestions, ticket rows, Plan the best rows and its Undo all agreed.
  These orders had no weighings and no woven changes. Those were only tried by hand.
- Odd numbers in the order's and the batches' fields, in English and Turkish. Double clicks, and
  leaving a field by mouse or by touch without pressing Enter.
- 26 chart files, including byte order marks, other encodings, a repeated key and pictures cut short.
- Two tabs, replacing an order and getting it back, and full storage.
- The largest chart. It opens in about 1.5 s, and Plan the best rows takes about 2 s with 480 batches.

### Bug: on a touch screen, tapping another color's lane loses what was just typed

**Input.** On the opening sample, with touch, at 390 × 844 or 1180 × 820:

1. Tap Ivory's lane, and change batch 1 from 2140 g to 1500 g. Don't press Enter.
2. Tap the drawing in Indigo's lane, and not its name.

**The right answer** is "3 colors won't reach the end", with "Ivory 385 g short from row 670". SPEC.md
says that any color that can't reach the end is listed, and going from lane to lane is how the README
says to enter the batches. A mouse click on the drawing keeps the entry, and so does a tap on the
lane's name or on Ivory's own drawing.

**The page** drops the weight with no message. It still says "2 colors won't reach the end", Ivory
isn't listed, and Undo is disabled. The panel has moved on to Indigo, so nothing shows that Ivory is
back at 2140 g. "Change at row" and "This color's yarn per knot" are lost in the same way.

This shows it in `stet eval site/src/app.stet`, as one line:

    tab = open_blank_tab(); tab.add_touch_screen(); tab.visit("/"); tab.resize(390, 844);
    tab.tap(css(".lane:nth-of-type(5) .track")); tab.type("Batch 1, in grams", "1500");
    tab.tap(css(".lane:nth-of-type(4) .track")); tab.texts(css(".shortages li"))

### For the owner to decide

None of these breaks a written rule, but each could hurt. The worst is first. Cases 1 to 5 use the
striped chart in site/src/pages.tests, at 500 mg a knot, with 80 g of Blue.

1. **Weighing the new batch just as it goes on cancels the change that brought it on.** Red has
   150 g and 110 g, with a change at row 34, and is 12 g short. Weave 33 rows, and record batch 2
   with all its 110 g. The change is now ignored, and the 38 g that were put aside count as used, so
   the page measures 672.65 mg and warns of 54 g short. Weave to row 40, and the change is dropped,
   with a message. Clear the weighing, and the page says "The wool will finish this carpet". Should
   a change at the very next row count as made, when a later batch is weighed?
2. **Nothing warns that a batch won't reach its planned change at the measured figure.** Red has
   150 g and 300 g, 20 rows are woven, and batch 1 is weighed with 60 g left, which is 750 mg a knot.
   Plan the best rows puts row 34 on the ticket, with no warning. At 750 mg the batch runs out in
   row 29, where Red is 85% of the nearby knots. Should that be a warning too?
3. **Plan the best rows can turn "will finish" into "may not finish",** which is the README's open
   question. With 150 g and 140 g, and 80 g left after row 20, Red ends "3 g short at the 583.34 mg
   measured". The page says so, but the copied ticket doesn't mention it. Should it?
4. **The button's message can give far less than the press puts aside.** Red has 150 g, 200 g and
   200 g, with an ignored change at row 20 for batch 2, and 5 rows woven. The page says "Planned 1
   change, which puts 100 g aside", but that brings the ignored change back, and 295 g go aside. A
   suggestion's own card warns of this. Should the button?
5. **The button can put whole batches aside.** With 150 g, 20 g, 20 g and 400 g of Red, and 5 rows
   woven, it plans three changes at row 16. Two of the ticket's lines then say to start that row
   with a batch that the next line puts aside.
6. **A key to the left of the knots loses rows if its lines have no more than three cells.** This
   opens with no message as 2 rows instead of 4, in the colors "Red RRRR" and "Blue BBBB". So does
   the same with a tab before the knots.

       R #c80000 Red   RRRR
       B #0000c8 Blue  BBBB
                       RBRB
                       RBRB

7. **A double click on "Mark woven to here" marks two rows,** if no row has been picked. The sample
   goes from 212 to 214, and a change that's planned for row 214 is taken as made and leaves the
   ticket.

## 2027-01-09, second review, at 1479316

This one looked where the first didn't. Two bugs were found, and four more cases are left for the
owner. No figure for the wool was wrong. The code hasn't changed, so the bug above still stands.

**What was tried,** on the released site in Chromium:

- 250 random orders with weighings, woven changes, own yarn and Weighed after row, against a
  separate model that ties one knot at a time. Each was compared as it stood, after Plan the best
  rows, and after weaving on. Endings, shortfalls, warnings and ticket rows all agreed.
- 1,760 random clicks, keys and drags, with Undo and Redo between charts of different sizes.
- Zooming to single knots, and counting, on charts from 1 × 1 to 10,000 × 200 and 2,000 × 1,000.
- 22 chart files, including BMPs, 16-bit and turned PNGs, and Turkish names. Each one that opened
  was the same once it was downloaded and opened again.
- Pressing a button straight after typing, Ctrl+Z, grouped digits in every number field, a field
  that another tab changes, pinching, and the print and dark layouts.
- 55 edits to the largest chart, which take about 0.6 s each, and don't add up in memory.
- All 998 runners that can be generated. That was a test of the code, with no browser.

### Bug: Copy can do nothing straight after typing, which leaves the old ticket on the clipboard

**Input.** On the opening sample, with a mouse at 1024 × 768, or with touch at 820 × 1180:

1. Press Copy, as for an earlier ticket.
2. Type 251 in "Change at row" for Madder red's batch 1. Don't press Enter.
3. Scroll to the ticket, press Copy once, and paste.

**The right answer** has "Row 251. Madder red: put batch 1 aside, and start this row with batch 2",
and 268 g of Madder red to dye, as the page then shows. The README's step 3 is to type a row and
copy the ticket. That works at 1366 × 768 and at 1440 × 1000.

**The page** takes the row, but the button moves from under the press, and nothing is copied. What's
pasted is the old ticket, with "Row 280. Madder red: batch 1 runs out" and "To dye: 188 g of Madder
red". The only sign is that "The ticket is copied." doesn't appear. It's the same after typing 1200
for batch 2's weight. Plan the best rows misses a press in the same way, and so do the panel's
Remove, Plan and "Add a batch of…", even at 1440 × 1000.

This shows it in `stet eval site/src/app.stet`, as one line:

    tab = open_tab("/"); tab.resize(1024, 768); tab.click("Copy"); wait(10s);
    tab.type("Change at row, for batch 1", "251"); tab.hover("Copy"); tab.pointer_down();
    wait(100ms); tab.pointer_up(); (tab.texts(css(".ticket li"))[0], tab.copied())

### Bug: zoomed in on a very narrow chart, the picture doesn't match the knot that's named

This is a small one. The limits allow such a chart, but it would be a band and not a runner.

**Input.** At 390 × 844, open 4,000 rows of `RBGRBGRB`, in red, blue and gold. Zoom all the way in,
go to row 500, and go through its knots with Shift and the down arrow.

**The right answer** is that the outline is on the knot that the caption names. SPEC.md says that
the page zooms to single knots.

**The page** has the outline on the right color for only 2 of the 8 knots, and its grid cuts through
them. "Row 500, knot 8: Blue" is outlined on the empty background. The counts are right. It also
happens with 10,000 rows of 20 there, and 10,000 of 8 at 1440 × 1000, but not at twice those widths.

### For the owner to decide

These go on from the seven above, with the worst first.

8. **Plan the best rows can cause the stripe that it's there to prevent.** On the striped chart, Red
   has 150 g, 125 g and 100 g, with 5 rows woven. The button plans row 16 and puts 100 g aside. Batch
   2 would have reached the end, but now runs out in row 49, which is Visible, and has no sparse row
   that can be used. The second suggestion, row 34, puts 38 g aside and leaves no visible change.
   Should the button, or the suggestion's card, say so?
9. **A weighing's Batch doesn't follow a row that's typed.** On the sample, weave 300 rows, and
   record 20 g of Madder red after row 270. The form offers batch 2, though the page has batch 1 on
   the loom until row 280. If that's missed, Madder red is 1,079 g short, against 199 g for batch 1.
   Should the batch follow the typed row?
10. **Ctrl+Z in a field is the browser's undo, though Help lists it as the page's.** Enter 900 for
    Madder red's batch 1, and press Ctrl+Z. The field says 570, but until it's left, the verdict and
    the saved order go by 900. Or enter 900, press Plan the best rows, click in Rows woven, and press
    Ctrl+Z and Tab. The plan stays, and the weight goes back to 570, so its change is ignored.
11. **A replaced order is gone after 50 more entries.** The question says "Undo can bring it back,
    but not after a reload", and nothing mentions that Undo keeps 50 steps. Each batch is one, and so
    is each press of an arrow in Rows woven. Should it say so, or keep that order for longer?
