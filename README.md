# Where the Wool Runs Out

A page for the order desk of a carpet workshop. It follows a knot chart row by row, says whether
the wool on hand will finish the carpet, and shows where each dye batch ends. No two batches are
quite the same shade, so it also suggests earlier rows where a change would show least.

It's written in Stet and needs no server. Stet's pages are experimental, and this one has only been
tried in Chromium.

    stet run --watch    # serves it at http://127.0.0.1:8080
    stet test           # runs the tests, which need Chromium
    stet prove          # proves the claims
    stet release        # writes the site to site/dist

## Using it

The page opens on a generated runner, and keeps one order in the browser.

1. Give the **rows woven** and the **yarn per knot**. Click a color's lane, and enter its batches in
   the order that they'll be used. Any color that falls short is listed at the top.
2. Scroll over the carpet, or use the arrow keys, to go row by row. Each lane shows its running use.
   Double-click, pinch or press + to zoom in as far as single knots, and drag to move. Shift with
   the up and down arrows goes through a row's knots.
3. **Plan** a suggested change, or type a row of your own, and copy the ticket for the loom. **Plan
   the best rows**, on the ticket, plans each batch's first suggestion in every color at once.
4. To count the knots between two rows, drag along a lane or type the rows.
5. To learn what a knot really takes, weigh the batch that's on the loom and **Record** it on its
   color's panel. The panel gives the measured yarn per knot, which that color can take as its own.

**Chart › Open a chart** takes a picture with one pixel for each knot, or text or CSV like this,
with the first row to be woven at the top:

    R #a32a26 Madder red
    . #ecdebe Ivory

    RRRRRRR
    RR...RR
    R..R..R

In a spreadsheet, the key goes above or below the knots, which fill a block with no empty cell. A
line of the key can have up to three filled cells, and one with more is refused. Commas, semicolons
or tabs part the cells, and lines can end in LF, CR LF or CR.

An upright picture is woven from its foot, and one on its side from its left. A chart can have 24
colors and 2,000,000 knots, in up to 10,000 rows of up to 1,000. A new chart starts with no wool.

Opening or generating a chart asks before it replaces the order, unless that's just as it was opened
or generated. It always asks about an order that was saved before the page kept track of that.

## What the brief left open

- **When the wool was weighed.** Weights are taken to be from before the first row, so the woven
  rows have used some of them. If you weigh what's left part of the way, set **Weighed after row**.
  The page then says that every card's weight is taken as from that row.
- **A change at or before that row has been made,** whatever its batch weighs now, and the whole
  weight is put aside. That batch and those before it tie no more knots, and get no suggestions and
  no line on the ticket. An earlier one with no such change of its own "ended before the weighing",
  and isn't in the total that's put aside. The next batch takes over at the first knot after the
  weighing, and if there's none, the color is short from there.
- **A change in a woven row after the weighing stands too.** Neither its batch nor an earlier one
  ties a knot from that row on, and they get no suggestions and no line on the ticket. An earlier
  one that hadn't given way by then "ended before the change". What's left of it isn't counted on,
  and isn't in the total that's put aside. If it has a change of its own at a later row, that's
  ignored. There are two limits. A batch whose wool ends before its change runs out there, and its
  card says that the change is ignored. A change after both the weighing and the color's last knot
  is ignored.
- **A Remove is refused if it would let an ended batch tie more knots,** and the page names an ended
  batch to remove first. Clearing the change that ended a batch still brings it back.
- **Running out.** A batch runs out in the first row that it can't finish. A change at a row means
  that the next batch ties that row's first knot.
- **Wool that's put aside** by an early change isn't counted on again, however late it's weighed,
  unless that change is cleared or ignored. For a color that's short anyway, a suggestion says what
  the shortfall would become. One that brings an ignored change back names its batch, its row and
  the grams that it puts aside. A suggestion may put a whole batch aside, since its cost is shown.
- **What a color "has"** leaves out what's left of its changed and ended batches, each rounded down.
  The panel names that apart. A change counts from when it's planned.
- **Sparse enough.** A change is *hidden* if the color has no knots in the three rows on each side,
  and *faint* if it has at most one in ten. If no usable row is that sparse, the least bad one is
  offered, and marked *visible*. Rows are ranked by the color's share of those knots, and the latest
  wins a tie. Up to two later ones follow if they're sparse too and put less aside, each at least 12
  rows after the last.
- **A usable row** isn't woven, is within the look-back, and is one that the batch is on the loom
  for. A change there mustn't make the color short, or put another batch's planned change out of its
  reach. If one of those rules out the latest sparse row, the batch says which.
- **A planned change that its batch can't reach,** as after a weight is corrected, is ignored if
  its row is still to weave, and the batch says so. A row that's already woven can be typed, to
  record a change, but is never suggested. Every batch has a field for one.
- **An ignored change is kept while its row is ahead.** When the rows woven are raised to take in
  that row, it's dropped, and the page says so. One Undo restores both. Lowering the rows woven
  makes a change a plan again, which may be ignored, and is then dropped if they're raised again.
- **A change for a batch that isn't on the loom yet** is never suggested. If it's typed for a row
  that's still to weave, it's ignored, even where the color has no knots between that row and the
  one that brings the batch on.
- **Rounding.** Wool that's needed is rounded up to whole grams, and wool that's left is rounded
  down. A count's total is the exact sum of its colors, rounded up once.
- **The picture** exaggerates the difference between batches, and hatches the knots that there's no
  wool for. A color that has no batches at all is drawn plainly, so that a new chart can be seen.
  The rows before the weighing are all in one shade, so only the lane marks a change among them.

## Typing an entry

- **Enter isn't needed.** However a field is left, its entry is taken for the color that it was
  typed for, or refused with its usual message. If the page is closed or reloaded first, the entry
  is taken too, but there's nowhere to say that one was refused.
- **One press takes the entry and then does its button's job,** just as if Enter had come first.
  If the entry takes that button away, disables it or rewords it, the press only takes the entry.
  The figures beside a lane's name aren't part of its wording.
- **A new batch and a weighing are forms,** so they're only entered by Add, Record or Enter.

## Weighing one color

- **A weighing** is a row, the batch on the loom after it, and its whole grams left, which may be 0.
  A color keeps one. Its forecast starts after that row, with those grams and the later batches, so
  all that's said above of "the weighing" goes by that row. The cards keep their weights.
- **The earlier batches weren't weighed,** so they're left out of "has", "besides" and the total
  that's put aside. They have ended.
- **An earlier batch's change at the very next row has been made,** since a batch can be weighed as
  it goes on. It counts like one at the weighing's row, on its card and in the measured yarn. It has
  no line on the ticket, and is never dropped. One at a later row is ignored, even if the color has
  no knots in between, as the page can't tell why the batch came on early.
- **What stays true of it.** Its row is woven, and later than Weighed after row. Its grams are at
  most its batch's weight. Neither its batch nor a later one has a change at or before its row. An
  entry that would break one of those is refused, naming the first such color and the reason. So is
  removing the weighed batch or an earlier one. If a Remove would let the weighed batch tie more
  knots after it has ended, the page says to clear the weighing first.
- **The measured yarn** is the weight of the batches up to the weighed one, less what's left, over
  the knots since Weighed after row, rounded up to 0.01 mg. If earlier batches were changed by the
  weighing's row or at the very next, it leaves out the last of those, the batches before it, and
  the knots before its change. There's no figure with under 20 g used, with no knots, or outside 0.1
  to 1,000 mg once it's rounded. A color with no figure gets no warning.
- **A color's own yarn per knot** applies to everything about it. Left blank, it follows the
  order's. Only the panel's button applies the measured figure.
- **A warning** is added to the verdict for each color whose shortfall would be larger at its
  measured figure, in the key's order. While there's one, the page never says that the wool will
  finish.
- **A lane's labels** keep clear of each other and of the diamonds. One with no room on either side
  of its pin moves down a line, and the lane grows.

## Planning the best rows

- **It only fills change fields that were empty,** and alters no other entry. They're ordinary
  planned changes, and one Undo puts the whole order back. A press that plans none isn't a step.
- **It leaves for the desk** a color that's short or has a warning when it's pressed, a batch whose
  first suggestion is visible or that has none, and a batch that has a row in its change field, even
  an ignored one.
- **It never gives a color a warning.** If a color's new changes would together do so, it leaves
  that whole color alone, and says so. The desk can still press Plan.
- **A color's batches are taken in order,** and each gets what is its first suggestion once the
  earlier ones are planned. So a batch that only runs out because of those is planned too, and a
  second press finds nothing. As with Plan, a change may put a whole batch aside.
- **The grams that it reports** are what the cards of the newly planned batches then say. As with
  Plan, a change may bring an ignored one back, which isn't counted, nor are its grams.

## The ticket

- **A row is started once.** Where a line would bring on a batch that the color's next line puts
  aside in the same row, one line names the batch that really comes next, if there is one. It ends
  with the batches to leave unused. Their cards and the figures still count each change.
- **The copy** has the ticket's lines, then the wool to dye, and then the verdict's warnings.

## The rules, and how they're checked

These are proved for every order, in site/src/rules. For a color that's been weighed by itself, "the
weighing" is that one, its batch weighs what was left, and the earlier ones count for nothing.

Unless a rule names the measured figure, it goes by the yarn per knot that's entered. So an entry
that leaves a shortfall alone can still add or remove a warning. And if knots really take more, a
batch can run out before its suggested or planned change, which gets no warning of its own.

**Counts and the forecast**

- **Knot counts are exact.** A color's count between any two rows is what you'd get by looking at
  each knot of those rows. The wool for all the colors is their exact sum, each at its own yarn per
  knot, rounded up once (`count.stet`, `tally.stet`).
- **A change at or before the weighing is never ignored,** and neither its batch nor an earlier one
  ties a knot after the weighing (`forecast.stet`).
- **Once a change's row is woven, neither its batch nor an earlier one ties a knot from that row
  on,** whatever the weights and the yarn per knot (`forecast.stet`, `outlook.stet`).
- **Each batch that's in use at the weighing ends where its wool does,** or at a change of its own
  that it can reach, or at a later batch's woven change, or at the color's last knot. The next one
  takes over at that very knot, and doesn't give way in an earlier row (`forecast.stet`).
- **Raising the rows woven never changes a shortfall, or where a batch ends** (`order.stet`).
- **Just the colors that can't reach the end are listed,** with the first to run out first, and each
  with the fewest whole grams that would tie its remaining knots. That shortfall never counts on
  wool that a woven change put aside (`outlook.stet`, `forecast.stet`).
- **One more batch finishes a color if it weighs at least the shortfall,** and otherwise doesn't
  (`forecast.stet`). A color that has 20 batches can't be given another.

**Weighing one color** (`weighing.stet`, `order.stet`, `outlook.stet`, `verdict.stet`)

- **A weighing always meets the three conditions under "What stays true of it",** and an entry that
  would break one is refused. Which color and reason the message names is only tested.
- **An earlier batch's change at the very next row is never ignored or dropped** (`forecast.stet`),
  and has no line on the ticket (`ticket.stet`).
- **Once a color is weighed, no correction to that batch's weight, or an earlier one's, changes its
  shortfall or where a batch ends.** It can change the measured figure.
- **A color's weighing or own yarn never changes another color's answers,** or any other entry.
- **The measured wool, knots and figure are as described above,** and a figure is only missing for
  a reason that's true.
- **The verdict is that the wool will finish just when no color is short, either now or at its
  measured figure.** So using a figure never makes a color short after that verdict. That the heading
  follows the verdict is only tested.
- **There's a warning just for the colors that would be shorter at their measured figure,** in the
  key's order, each with that figure and that shortfall.

**Suggestions** (`advice.stet`, `seam.stet`)

- **A suggested change is never in a woven row, or after the row where its batch runs out,** or
  before the row where an earlier batch gives way. The batch has the wool for every row before it.
- **Every suggestion is a usable row, and the first is the sparsest of all the usable rows.** So
  there's one whenever a row is usable, and it's only *visible* if none is sparse enough. That the
  second and third are the best of the rest, and are offered at all, is only tested.
- **A batch says that no row is sparse enough only when that's so** of all the unwoven rows within
  the look-back that it's on the loom for. If it names a sparse row that can't be used, its reason
  and the shortfall are true.
- **Planning a suggestion never leaves a color short that wasn't,** or undoes another planned
  change. Each row is checked for that before it's suggested. A color that's already short can get
  shorter.
- **A suggestion costs what it says.** Once it's planned, the grams that are put aside and the
  color's shortfall are the ones that it showed. It lists just the ignored changes that it brings
  back, each with its row and the grams that it puts aside.

**Planning the best rows** (`planning.stet`)

- **It only fills change fields that were empty,** alters no other entry, and is never refused. That
  one Undo puts the order back is only tested.
- **It leaves a color that's short, now or at its measured figure.** It also leaves, and names,
  just the other colors that their new changes would make short at that figure. In the rest, each
  batch in turn gets its first suggestion just when that's hidden or faint and its field is empty.
  That a second press finds nothing is only tested.
- **It never gives a color a warning.**
- **It changes no color's shortfall, and undoes no planned change.** Each new change is in a sparse
  row that's still to weave, and isn't ignored.
- **It reports the number of new changes, and the grams that their batches put aside.** An ignored
  change that comes back puts more aside than that. The message's wording is only tested.

**The lanes and the panel** (`outlook.stet`, `yarn.stet`)

- **A lane's figures at a row are exact,** as rounded above: the wool that's used, the batch on the
  loom and what's left of it, or else what's short by there. It never shows wool that's used up or
  put aside. After the weighing, it's short by a gram or more just when a knot so far had no wool,
  and in the last row that's the color's shortfall. "Used" is all the knots so far at the yarn per
  knot, whatever a weighing showed.
- **The total that's put aside** is the sum of what's left of the changed batches, each rounded
  down. No wool is counted both as put aside and as woven.
- **What a color "has"** is its batches' weight, less what's left of those that are changed or have
  ended, each rounded down. It's always enough for the knots that they tie.

**The ticket** (`ticket.stet`)

- **It has every change of batch that's still to come, once, and no other.** That leaves out an
  ignored change, and the batches that have ended or were changed before the weighing. Each line has
  the row where its batch's knots stop, whether that's planned, and whether any batch is left to go
  on with.
- **The batch that a line brings on is the one that the forecast goes on with,** from that very
  knot, and it isn't put aside in the same row. Those that the line leaves unused are put aside in
  that row, and tie nothing.
- **Its lines are in the order of their rows,** and a color's are in the order of its batches.

**What's entered** (`order.stet`, `chart.stet`)

- **Setting Weighed after row, or adding or editing a batch, alters no other entry,** and none at
  all if it's refused.
- **Setting the rows woven alters no other entry,** except that it drops the ignored changes in the
  newly woven rows, and reports each.
- **A Remove is refused just when an ended batch would tie more knots,** or it's of the weighed
  batch or an earlier one. That the message names an ended batch which can be removed, or else the
  weighed one, is only tested.
- **A new order has no wool, no weighings and no color's own yarn.** A chart's knots are accepted
  just when they're within the limits above, in even rows, and all have a color.
- **Opening or generating a chart replaces the order only after a yes,** or if the order is
  untouched (site/src/app.stet). Telling whether it's untouched is only tested.

**Where the proofs stop.** They go from the order that's been entered to the figures that are worked
out from it. They don't show that what's typed reaches the order, that a press reaches its button,
or that working out a figure never fails. That a row or a batch exists is checked each time the page
asks about it.

Everything else is only tested: that the views pass the right values and print the right figures,
the wording of the ticket and its copy, the panel's "Needs" and "besides", the batch that's named
for a knot or offered for a weighing, reading and writing charts, the generated design, saving, Undo,
and all that's drawn. The places that are worked out for a lane's pin labels are proved not to
overlap (`drawing/labels.stet`), but that they're drawn there, clear of the diamonds, is only tested.

The claims could share a misreading with the code, so generated orders are also compared with plain
models. The forecast is compared with weaving one knot at a time, and with itself after weighing
what's left at each row (`forecast.tests`). The lanes and the ticket are compared with a weaver who
follows that ticket, and the suggestions with planning every row in turn. A weighing that finds just
what was forecast has to lose no change (`weaver.tests`). Planning the best rows is compared with
pressing Plan by hand (`rules/planning.tests`). The page tests read the figures, the pins and the
canvas back from charts whose answers were worked out by hand (`pages.tests`, `weighing.tests`,
`changes.tests`, `scales.tests`, `measuring.tests`, `own_yarn.tests`, `planning.tests`). They also
leave a color's fields in each way, and compare a press straight after typing with one after Enter,
by mouse and by touch (`typing.tests`).

## The code

In site/src, `rules/` has the arithmetic and its proofs, `design/` generates the runner, `files/`
reads charts, `drawing/` has the geometry and the painting, and `views/` has the markup. The state
is in `desk.stet`, which is saved, and in `looking.stet` and `counting.stet`, which aren't.
`typing.stet` sees that an entry is taken before a press elsewhere does its job.

It uses Stet's look, data table, dialog, menus, toasts, tooltips, shortcuts, uploads, icons, undo
and gestures. These parts were left:

- **extra/zoomable's frame** enlarges a finished picture, but here the knots are redrawn at each
  scale and the lanes have to follow. The page uses that package's zoom rules and buttons.
- **extra/sortable** would reorder batches, but moving one that's partly woven would rewrite what's
  on the loom. Retype the weights instead.
- **widgets/range_slider** can't pick an exact row out of thousands, so the count has two fields.
- **widgets/combobox** searches a long list, but a weighing's batch is one of at most 20 numbers, so
  that's a plain select.
- **extra/panes** would divide the loom from the panel, but the two stack on a narrow screen.
