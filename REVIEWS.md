# Reviews

## 2027-01-08, at d53cd39
Three bugs, each seen in the built program. None was found in the counts, the centring, the screening or the bundles.

### What was tried
- 1500 generated plots with obstacles, centred or not, against geometry of my own. The row lists and the costs agreed, but for 41 plots where a count or a cost was out by a vine. Each row that I compared there had room for that vine by under a millimetre, which is the allowed rounding.
- 250 runs of 250 random keys, pastes and resizes, and then undoing them all. Nothing panicked, and the plots and their obstacles came back.
- Odd numbers, corners and names, typed and pasted. Tables and forms that were cut short, doubled, wrongly encoded or saved as a French spreadsheet would.
- Signals, a closed terminal, a second copy through a link, a pipe, and files that were removed or replaced while open.
- 300 plots, 3000 corners, 2000 trees, and 10 km at 0.1 m. Each took under half a second for a change.

### Bugs
**1. An order that's left open overwrites another that has taken its place.**
- Input: run `tmp/main dupont`, type the first three lines of README.md's example, and leave it open. In a second terminal, `mv dupont dupont-old`, run `tmp/main dupont` and type `aLe Clos⏎q`. Back in the first, type `6cDupont⏎q`.
- Right: Le Clos is kept, as it was saved in an order that the first copy never opened. The first copy saves to its own order, or says that it can't.
- Seen: both exit with 0 and no message. dupont/form.json has only Les Crais, and Le Clos is nowhere. dupont-old doesn't get the customer.
- Likewise, if form.json is replaced by one with a second plot while the order is open, as by a restore or a synced folder, the next change silently deletes that plot.

**2. Adding a corner turns the rows, without asking, if their direction was accepted while the plot had two corners.**
- Input: README.md's example without the corner `0 50` and the last line. Its rows run east and west. Then `2d`, `3⏎⏎`, which accepts the "side 1" that's shown, and `2↑a50 -60⏎⏎6w`.
- Right: by rule 9 in NOTES.md, the rows still run east and west, or the direction is asked for again. Without `3⏎⏎`, the order has 20 rows at 90°.
- Seen: the order is written with 25 rows at 320.19°, and no warning.

**3. A grape whose cell has a line break is offered, but can't be ordered.**
- Input: in a copy of tables/, quote the cell `Pinot Noir` in grafts.csv and make its space a line break, as a spreadsheet saves a cell of two lines. Start with `--tables`, type the first three lines of README.md's example, and then `4⏎p⏎`.
- Right: a grape that's picked from the nursery's list is screened, or else the table is refused at the start, with its line.
- Seen: the table is accepted, and the grape is listed and picked. Then "Pinot�Noir isn't in the nursery's tables.", which holds up the order.

### For the owner to decide
These look deliberate or are named as gaps, but could hurt a user. Each was tried.
- **A blank total lime or IPC isn't checked.** Gamay on 17% active lime with severe drought is sent 110 R. With a total lime of 45% entered, that's ruled out and it gets 140 Ru. Only the reasons say that it wasn't checked. Should the top of the order say so, or the figure be required?
- **A side at just under 30° to the rows has no turning strip.** In the plot 0 0, 200 0, 200 50, 90.2 50, row 10 ends 3.25 m from that side, measured square to it, with 6 m of turning room. Can a tractor turn there?
- **An order from before tables were remembered opens on the sample.** With a nursery's limit of 15% for 161-49 C, Les Crais gets 41 B. Opened without `--tables` and written again, it gets 161-49 C, under the SAMPLE line.
- **Almost any edit of the sample takes off the SAMPLE line.** Changing one vigour and deleting one grape does, though every limit and graft that's left is the sample's.
- **"centred" can be printed for a row that hasn't moved.** This is the open question in NOTES.md. With a 0.1 m stake at 60.5 24 that the tractor passes, stretch 10/1 of Les Crais has no ground before it and 0.4 m after.
- **A kill just after `w` can leave order.txt ahead of the form.** After `6s10⏎w`, order.txt had 10% spares and form.json still 3%.
- **order.txt is only looked at on starting.** If it's deleted after `w`, the Order page still says "written and up to date", and the program exits quietly.
- **Two grapes that differ only by an accent can't be told apart by typing.** With both Cot and Côt in grafts.csv, typing `Côt⏎` picks Cot, and uses its grafts.
