# Reviews

## 2027-01-09, at bc16085

One bug was found, and seven cases are left for the owner to decide.

**What was tried,** all in Chromium:

- 150 random orders against a separate model that weaves them from the README's rules. Batch
  endings, shortfalls, first suggestions, ticket rows, Plan the best rows and its Undo all agreed.
  These orders had no weighings and no woven changes. Those were only tried by hand.
- Odd numbers in the order's and the batches' fields, in English and Turkish. Double clicks, and
  leaving a field by mouse or by touch without pressing Enter.
- 26 chart files, including byte order marks, other encodings, a repeated key and pictures cut short.
- Two tabs, replacing an order and getting it back, and full storage.
- The largest chart. It opens in about 1.5 s, and Plan the best rows takes about 2 s with 480 batches.

### Bug: on a touch screen, tapping another color's lane loses what was just typed

**Input.** On the opening sample, with touch, at 390 × 844 or 1180 × 820:

1. Tap Ivory's lane, and change batch 1 from 2140 g to 1500 g. Don't press Enter.
2. Tap the drawing in Indigo's lane, and not its name.

**The right answer** is "3 colors won't reach the end", with "Ivory 385 g short from row 670". SPEC.md
says that any color that can't reach the end is listed, and going from lane to lane is how the README
says to enter the batches. A mouse click on the drawing keeps the entry, and so does a tap on the
lane's name or on Ivory's own drawing.

**The page** drops the weight with no message. It still says "2 colors won't reach the end", Ivory
isn't listed, and Undo is disabled. The panel has moved on to Indigo, so nothing shows that Ivory is
back at 2140 g. "Change at row" and "This color's yarn per knot" are lost in the same way.

This shows it in `stet eval site/src/app.stet`, as one line:

    tab = open_blank_tab(); tab.add_touch_screen(); tab.visit("/"); tab.resize(390, 844);
    tab.tap(css(".lane:nth-of-type(5) .track")); tab.type("Batch 1, in grams", "1500");
    tab.tap(css(".lane:nth-of-type(4) .track")); tab.texts(css(".shortages li"))

### For the owner to decide

None of these breaks a written rule, but each could hurt. The worst is first. Cases 1 to 5 use the
striped chart in site/src/pages.tests, at 500 mg a knot, with 80 g of Blue.

1. **Weighing the new batch just as it goes on cancels the change that brought it on.** Red has
   150 g and 110 g, with a change at row 34, and is 12 g short. Weave 33 rows, and record batch 2
   with all its 110 g. The change is now ignored, and the 38 g that were put aside count as used, so
   the page measures 672.65 mg and warns of 54 g short. Weave to row 40, and the change is dropped,
   with a message. Clear the weighing, and the page says "The wool will finish this carpet". Should
   a change at the very next row count as made, when a later batch is weighed?
2. **Nothing warns that a batch won't reach its planned change at the measured figure.** Red has
   150 g and 300 g, 20 rows are woven, and batch 1 is weighed with 60 g left, which is 750 mg a knot.
   Plan the best rows puts row 34 on the ticket, with no warning. At 750 mg the batch runs out in
   row 29, where Red is 85% of the nearby knots. Should that be a warning too?
3. **Plan the best rows can turn "will finish" into "may not finish",** which is the README's open
   question. With 150 g and 140 g, and 80 g left after row 20, Red ends "3 g short at the 583.34 mg
   measured". The page says so, but the copied ticket doesn't mention it. Should it?
4. **The button's message can give far less than the press puts aside.** Red has 150 g, 200 g and
   200 g, with an ignored change at row 20 for batch 2, and 5 rows woven. The page says "Planned 1
   change, which puts 100 g aside", but that brings the ignored change back, and 295 g go aside. A
   suggestion's own card warns of this. Should the button?
5. **The button can put whole batches aside.** With 150 g, 20 g, 20 g and 400 g of Red, and 5 rows
   woven, it plans three changes at row 16. Two of the ticket's lines then say to start that row
   with a batch that the next line puts aside.
6. **A key to the left of the knots loses rows if its lines have no more than three cells.** This
   opens with no message as 2 rows instead of 4, in the colors "Red RRRR" and "Blue BBBB". So does
   the same with a tab before the knots.

       R #c80000 Red   RRRR
       B #0000c8 Blue  BBBB
                       RBRB
                       RBRB

7. **A double click on "Mark woven to here" marks two rows,** if no row has been picked. The sample
   goes from 212 to 214, and a change that's planned for row 214 is taken as made and leaves the
   ticket.
