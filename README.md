# Where the Wool Runs Out

This is a page for the order desk of a carpet workshop. It follows a knot chart row by row, says
whether the wool on hand will finish the carpet, and shows where each dye batch ends. No two batches
are quite the same shade, so it also suggests earlier rows where a change would show least.

## Starting it

It's written in Stet, and needs no server of its own.

    stet run --watch    # serves it at http://127.0.0.1:8080
    stet test           # runs the tests, which need Chromium
    stet prove          # proves the claims
    stet release        # writes the site to site/dist

The page keeps one **order** in the browser, which is a chart and all that's been entered about it.
The **verdict**, at the top, says whether the wool will finish. Each color has a **lane** under the
carpet, which shows its running use. Clicking a lane opens that color's **panel**, which has a
**card** for each batch. The **ticket**, at the foot, tells the weaver where to change batch.

## A worked example

The first visit opens a sample runner, with 212 of its 831 rows woven.

1. Read the verdict. Sky blue is "106 g short from row 512", and Madder red is "188 g short from row
   749".
2. Madder red's panel is open. Batch 1 "Runs out in row 280", where the new shade would be visible.
   The card suggests row 251, where it would be faint. Press **Plan** beside that. It puts the
   batch's last 80 g aside, so the color is now 268 g short.
3. Press **Add a batch of 268 g**. Then click Sky blue's lane, and press **Add a batch of 106 g**.
   The verdict is now "The wool will finish this carpet".
4. On the ticket, press **Plan the best rows**. The page says "Planned 3 changes, which put 174 g
   aside."
5. Press **Copy**, and paste the ticket for the weaver:

       Sample runner no. 1, with 212 rows woven
       Row 251. Madder red: put batch 1 aside, and start this row with batch 2.
       Row 266. Vine green: put batch 1 aside, and start this row with batch 2.
       Row 363. Indigo: put batch 1 aside, and start this row with batch 2.
       Row 512. Sky blue: batch 1 runs out. Go on with batch 2.
       Row 592. Saffron: put batch 1 aside, and start this row with batch 2.
       Row 720. Madder red: batch 2 runs out. Go on with batch 3.

For your own carpet, choose **Chart › Open a chart**. Give the rows woven and the yarn per knot, and
enter each color's batches in the order that they'll be used.

Scroll over the carpet, or use the arrow keys, to go row by row. Double-click, pinch or press + to
zoom in as far as single knots, and drag to move. Shift with the up and down arrows goes through a
row's knots. To count the knots between two rows, drag along a lane or type the rows.

## The rules

### Charts

A chart is a picture with one pixel for each knot, or text or CSV like this, with the key of colors
and then the rows in the order of weaving:

    R #a32a26 Madder red
    . #ecdebe Ivory

    RRRRRRR
    RR...RR
    R..R..R

- A chart can have 24 colors and 2,000,000 knots, in up to 10,000 equal rows of up to 1,000. Every
  knot needs a color.
- An upright picture is woven from its foot, and one on its side from its left.
- In a spreadsheet, the key goes above or below the knots, which fill a block with no empty cell. A
  line of the key with more than three filled cells is refused. Commas, semicolons or tabs part the
  cells, and lines can end in LF, CR LF or CR.
- A new chart starts with no wool, no weighings and no color's own yarn per knot.
- Opening or generating a chart asks before it replaces the order, unless that's just as it was
  opened or generated. It always asks about an order that was saved before the page kept track.

### Batches and shortfalls

- A color can have 20 batches. Its **forecast** says which knots each one ties. Each takes over at
  the very knot where the last one stops, and **runs out** in the first row that it can't finish.
- A color's **own yarn per knot** applies to everything about it. If that's blank, the color follows
  the order's.
- A color's wool is counted from its **start**. That's before the first row, unless you weigh all
  that's left part of the way and set **Weighed after row**. The page then says that every card's
  weight is taken as from that row. A color can also have a later start of its own, from a weighing
  (see below). The page calls either start "the weighing".
- A color's **shortfall** is the fewest whole grams that would tie the knots that it has no wool
  for. The verdict lists just the colors that have one, with the first to run out first.
- Wool that's needed is rounded up to whole grams, and what's left of a batch is rounded down.
  Counts of knots are exact, and their total wool is the exact sum of the colors, rounded up once.

### Changes

A **change** at a row means that the next batch ties that row's first knot, and what's left of this
one is **put aside**. Every card has a field for one, and it counts from when it's planned.

- A change in a woven row has been made, and can be typed to record that. Neither its batch nor an
  earlier one ties a knot from that row on, so they get no suggestions and no line on the ticket.
  An earlier batch that hadn't yet run out or been changed has **ended**.
- A change at or before the start stands whatever its batch weighs now, and that whole weight is put
  aside. Each earlier batch with no such change has ended, whatever it weighs. The next batch takes
  over at the start, and if there's none, the color is short from there.
- A change after the start, even in a woven row, is **ignored** if its batch runs out or ends first,
  or if it's after the color's last knot. One in a row that's still to weave is also ignored if its
  batch only comes on in a later row, even with no knots of the color in between. The card says when
  a change is ignored.
- An ignored change is kept while its row is ahead. Raising the rows woven to take in that row drops
  it, with a message, and one Undo restores both. Lowering them makes a change a plan again, which
  may then be ignored and dropped.
- What's left of a changed or ended batch isn't counted on again, however late it's weighed, unless
  the change is cleared or ignored. The panel leaves it out of what the color "has", and names it
  after "besides". Only the changed batches are in the total that's put aside.
- Removing a batch is refused if that would let an ended one tie more knots, and the page names an
  ended batch to remove first.

### Suggestions

A change is **hidden** if the color has no knots in the three rows on each side, and **faint** if it
has at most one in ten. Either row is **sparse**, and any other is **visible**.

- A row is **within reach** if it isn't woven, the batch is on the loom for it, and it's no more
  than **Look back** rows before the batch runs out. It's **usable** if a change there also doesn't
  make the color short, or put another batch's planned change out of that batch's reach.
- The first suggestion is the usable row where the color has the least share of the nearby knots,
  even if that's visible, and the latest wins a tie. Up to two later ones follow if they're sparse
  and put less aside, each at least 12 rows after the last.
- The card says if no row within reach is sparse, or else why the latest sparse one isn't usable, if
  it isn't.
- A suggestion shows the grams that it puts aside, which may be a whole batch. A color that's short
  already can get shorter, so it's told its new shortfall. If a suggestion would bring back an
  ignored change, it names that one's batch, row and grams.

### Weighing one color

To learn what a knot really takes, weigh the batch that's on the loom, and **Record** it on the
color's panel. A **weighing** is a row, the batch on the loom after it, and its whole grams left,
which may be 0. A color keeps one.

- The color's forecast then starts after that row, with those grams and the later batches. The cards
  keep their weights.
- The earlier batches have ended, or been changed. They weren't weighed, so they're left out of
  "has", "besides" and the total that's put aside.
- An earlier batch's change at the very next row has been made too, since a batch can be weighed as
  it goes on. It counts in every way like one at the weighing's row. One at a later row is ignored,
  even with no knots in between, as the page can't tell why the batch came on early.
- A weighing has three conditions. Its row is woven, and later than Weighed after row. Its grams are
  at most its card's weight. Neither its batch nor a later one has a change at or before its row.
  An entry that would break one is refused, naming the first such color and the reason.
- The weighed batch and those before it can't be removed. If removing another would let the weighed
  batch tie more knots after it has ended, the page says to clear the weighing first.
- The **measured figure** is the weight of the batches up to the weighed one, less what's left, over
  the knots since Weighed after row, rounded up to 0.01 mg. If earlier batches were changed by the
  start, it leaves out the last of those, the batches before it, and the knots before its change.
  There's no figure with under 20 g used, with no knots, or outside 0.1 to 1,000 mg once it's
  rounded.
- The forecast only uses that figure once the panel's button has made it the color's own yarn.
- The verdict has a **warning** for each color whose shortfall would be larger at its measured
  figure, in the key's order. It says that the wool will finish just when there's no shortfall and
  no warning.

### Plan the best rows

- This button takes each color's batches in order, and gives each what is its first suggestion once
  the earlier ones are planned. So a second press finds nothing.
- It skips a batch whose first suggestion is visible or that has none, and a batch that has a row in
  its change field, even an ignored one.
- It leaves a color that's short or has a warning. If a color's new changes would together give it a
  warning, it leaves that whole color too, and says so. You can still press Plan.
- Its changes are ordinary ones, and one Undo takes them all back. A press that plans none isn't a
  step to undo.
- It reports the number of new changes, and the grams that their cards put aside. An ignored change
  that comes back isn't counted in either.

### The ticket

- It has each change and each running out that's still to come, once, in the order of their rows,
  and then of a color's batches. It leaves out ignored changes, and batches that are off the loom.
- A row is started once. If a line would bring on a batch that's put aside in the same row, it names
  the one that really comes next, if any, and ends with the batches to leave unused. Their cards and
  the figures still count each change.
- The copy has the ticket's lines, then the wool to dye, and then the warnings.

### The picture and the lanes

- The picture exaggerates the difference between batches, and hatches the knots that there's no wool
  for. A color with no batches is drawn plainly, so that a new chart can be seen. The rows before
  the start are all in one shade, so only the lane marks a change among them.
- At the row that's being read, a lane gives the batch on the loom and what's left of it, or else
  what's short by there. Its "used" is all the knots so far at the yarn per knot, whatever a
  weighing showed.
- A lane has labeled pins where its batches stop, and diamonds at its suggestions. The labels keep
  clear of each other and of the diamonds. One with no room on either side of its pin moves down a
  line, and the lane grows.

### Typing

- Enter isn't needed. However a field is left, even by closing or reloading the page, its entry is
  taken for the color that it was typed for, or refused with its usual message.
- One press takes the entry and then does its button's job, just as if Enter had come first. If the
  entry takes that button away, disables it or rewords it, the press only takes the entry. The
  figures beside a lane's name aren't part of its wording.
- A new batch and a weighing are forms, so they're only entered by Add, Record or Enter. Choosing
  another color discards their text.

## Known limits

- Stet's pages are experimental, and this one has only been tried in Chromium.
- Suggestions and shortfalls go by the yarn per knot that's entered. So an entry that leaves a
  shortfall alone can still add or remove a warning. And if knots really take more, a batch can run
  out before its suggested or planned change, which gets no warning of its own.
- Plan the best rows doesn't look ahead, so it can leave a later batch running out where that shows.
- A weighing's Batch doesn't follow a row that's typed, so check it.
- If an entry is refused as the page closes or reloads, there's nowhere to say so.
- Ctrl+Z in a field is the browser's undo. The page's Undo keeps 50 steps, after which a replaced
  order is gone.
- A key beside the knots loses rows if its lines have three filled cells or fewer.
- A double click on "Mark woven to here" can mark two rows.
- Zoomed in on a very narrow chart, the outline can miss the knot that's named.

## What's proved, and what's only tested

The proofs hold for every order, and go from what's been entered to the figures that are worked out
from it. They don't show that working out a figure never fails. That a row or a batch exists is
checked each time the page asks about it.

- **Charts.** It's proved which knots are accepted, that a new order is empty, and that only an
  untouched order is replaced without a yes. Telling whether it's untouched is only tested, as are
  reading and writing files, and the generated design.
- **Batches and shortfalls.** The counts and their wool, where each batch stops, each shortfall and
  the list of them are proved. The panel's "Needs" is only tested.
- **Changes.** It's proved which ones stand, are ignored or are dropped, and when removing a batch
  is refused. So are "has" and the total that's put aside. "Besides", and the batch that a refusal
  names, are only tested.
- **Suggestions.** Each is proved to be usable, so it's never in a woven row or after its batch runs
  out, and to cost what it says. It's also proved that the first is the best, and that what a card
  says about sparse rows is true. That the second and third are the best of the rest, and are
  offered at all, is only tested.
- **Weighing one color.** Its conditions, the change at the very next row, the measured figure, the
  warnings and the verdict are proved. The color and the reason that a refusal names, and the batch
  that the form offers, are only tested.
- **Plan the best rows.** It's proved which changes it plans, which colors it leaves and names, and
  that its two figures are right. Its Undo, and that a second press finds nothing, are only tested.
- **The ticket.** Its lines and their order are proved, and so is that each brings on the batch that
  the forecast goes on with. The copy is only tested.
- **The picture and the lanes.** A lane's figures are proved, and so is that the places worked out
  for its labels don't overlap. All that's drawn, and the batch that's named for a knot, are only
  tested.
- **Everything else is only tested.** That includes typing and presses, saving, Undo, all the
  wording, and that the views pass the right values and print the right figures.

These promises are proved too:

- One more batch finishes a color just when it weighs at least the shortfall.
- No wool is counted both as woven and as put aside, and what a color "has" is enough for the knots
  that its batches tie.
- Raising the rows woven never changes a shortfall, or where a batch stops.
- Once a color is weighed, no correction to that batch's card, or an earlier one's, changes its
  shortfall or where a batch stops. It can change the measured figure.
- A color's weighing or own yarn never changes another color's answers.
- Using a measured figure never makes a color short after the verdict that the wool will finish.
- Plan the best rows is never refused, changes no shortfall, undoes no planned change and gives no
  color a warning. It alters nothing but empty change fields, and none of its changes is ignored.
- Setting the rows woven, Weighed after row, a weighing, a color's own yarn or a card alters no
  other entry, apart from the changes that are dropped. An entry that's refused alters nothing.

The claims could share a misreading with the code, so generated orders are also compared with plain
models: a weaver who ties one knot at a time and follows the ticket, and a desk that tries every row
and presses Plan by hand. The page tests read the figures, the pins and the canvas back from charts
whose answers were worked out by hand. One of them follows the worked example.

## The code

In site/src, `rules/` has the arithmetic and its proofs. Begin with `order.stet`, which is what's
saved. It gives each color a `supply.stet`, from which `forecast.stet` works out where the batches
stop, and `outlook.stet` gathers all that the page says about that color. The code calls Weighed
after row `cards_row`, and keeps "weighing" for a single color's.

`design/` generates the runner, `files/` reads charts, `drawing/` has the geometry and the painting,
and `views/` has the markup and the wording. The state is in `desk.stet`, which is saved, and in
`looking.stet` and `counting.stet`, which aren't. `typing.stet` sees that an entry is taken before a
press elsewhere does its job.

A file's tests are beside it, and those that cross the page are in site/src, named for their
subject. They share `helpers.tests` and `rules/samples.tests`. The models are in
`rules/forecast.tests`, `rules/weaver.tests` and `rules/planning.tests`.

The page uses Stet's look, data table, dialog, menus, toasts, tooltips, shortcuts, uploads, icons,
undo and gestures. These parts were left:

- **extra/zoomable's frame** enlarges a finished picture, but here the knots are redrawn at each
  scale and the lanes have to follow. The page uses that package's zoom rules and buttons.
- **extra/sortable** would reorder batches, but moving one that's partly woven would rewrite what's
  on the loom. Retype the weights instead.
- **widgets/range_slider** can't pick an exact row out of thousands, so the count has two fields.
- **widgets/combobox** searches a long list, but a weighing's batch is one of at most 20 numbers, so
  that's a plain select.
- **extra/panes** would divide the loom from the panel, but the two stack on a narrow screen.
