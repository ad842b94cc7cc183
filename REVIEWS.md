# Reviews

## 2027-01-08, at d53cd39
Three bugs, each seen in the built program. None was found in the counts, the centring, the screening or the bundles.

### What was tried
- 1500 generated plots with obstacles, centred or not, against geometry of my own. The row lists and the costs agreed, but for 41 plots where a count or a cost was out by a vine. Each row that I compared there had room for that vine by under a millimetre, which is the allowed rounding.
- 250 runs of 250 random keys, pastes and resizes, and then undoing them all. Nothing panicked, and the plots and their obstacles came back.
- Odd numbers, corners and names, typed and pasted. Tables and forms that were cut short, doubled, wrongly encoded or saved as a French spreadsheet would.
- Signals, a closed terminal, a second copy through a link, a pipe, and files that were removed or replaced while open.
- 300 plots, 3000 corners, 2000 trees, and 10 km at 0.1 m. Each took under half a second for a change.

### Bugs
**1. An order that's left open overwrites another that has taken its place.**
- Input: run `tmp/main dupont`, type the first three lines of README.md's example, and leave it open. In a second terminal, `mv dupont dupont-old`, run `tmp/main dupont` and type `aLe Clos⏎q`. Back in the first, type `6cDupont⏎q`.
- Right: Le Clos is kept, as it was saved in an order that the first copy never opened. The first copy saves to its own order, or says that it can't.
- Seen: both exit with 0 and no message. dupont/form.json has only Les Crais, and Le Clos is nowhere. dupont-old doesn't get the customer.
- Likewise, if form.json is replaced by one with a second plot while the order is open, as by a restore or a synced folder, the next change silently deletes that plot.

**2. Adding a corner turns the rows, without asking, if their direction was accepted while the plot had two corners.**
- Input: README.md's example without the corner `0 50` and the last line. Its rows run east and west. Then `2d`, `3⏎⏎`, which accepts the "side 1" that's shown, and `2↑a50 -60⏎⏎6w`.
- Right: by rule 9 in NOTES.md, the rows still run east and west, or the direction is asked for again. Without `3⏎⏎`, the order has 20 rows at 90°.
- Seen: the order is written with 25 rows at 320.19°, and no warning.

**3. A grape whose cell has a line break is offered, but can't be ordered.**
- Input: in a copy of tables/, quote the cell `Pinot Noir` in grafts.csv and make its space a line break, as a spreadsheet saves a cell of two lines. Start with `--tables`, type the first three lines of README.md's example, and then `4⏎p⏎`.
- Right: a grape that's picked from the nursery's list is screened, or else the table is refused at the start, with its line.
- Seen: the table is accepted, and the grape is listed and picked. Then "Pinot�Noir isn't in the nursery's tables.", which holds up the order.

### For the owner to decide
These look deliberate or are named as gaps, but could hurt a user. Each was tried.
- **A blank total lime or IPC isn't checked.** Gamay on 17% active lime with severe drought is sent 110 R. With a total lime of 45% entered, that's ruled out and it gets 140 Ru. Only the reasons say that it wasn't checked. Should the top of the order say so, or the figure be required?
- **A side at just under 30° to the rows has no turning strip.** In the plot 0 0, 200 0, 200 50, 90.2 50, row 10 ends 3.25 m from that side, measured square to it, with 6 m of turning room. Can a tractor turn there?
- **An order from before tables were remembered opens on the sample.** With a nursery's limit of 15% for 161-49 C, Les Crais gets 41 B. Opened without `--tables` and written again, it gets 161-49 C, under the SAMPLE line.
- **Almost any edit of the sample takes off the SAMPLE line.** Changing one vigour and deleting one grape does, though every limit and graft that's left is the sample's.
- **"centred" can be printed for a row that hasn't moved.** This is the open question in NOTES.md. With a 0.1 m stake at 60.5 24 that the tractor passes, stretch 10/1 of Les Crais has no ground before it and 0.4 m after.
- **A kill just after `w` can leave order.txt ahead of the form.** After `6s10⏎w`, order.txt had 10% spares and form.json still 3%.
- **order.txt is only looked at on starting.** If it's deleted after `w`, the Order page still says "written and up to date", and the program exits quietly.
- **Two grapes that differ only by an accent can't be told apart by typing.** With both Cot and Côt in grafts.csv, typing `Côt⏎` picks Cot, and uses its grafts.

## 2027-01-08, at ba7d288
Four more bugs, each seen in the built program, and all in how entries and keys are taken. The code is as it was for the review above, so its three still stand.

### What was tried
- The screens, in tmux at 80 by 24: a Lambert-93 plot of 24 corners, long names, scrolling, `NO_COLOR`, and Ctrl-Z and `fg`.
- Editing keys inside an entry, pastes of several lines, the direction entered before the corners, and obstacles named like the screen's own panels.
- Odd folder names, an order inside its tables and the reverse, and linked files. Tables with tabs, commas in names or a repeated header.
- The ranking for 1000 generated soils, on tables of 60 rootstocks and 300 grapes, against README.md's rule. They all agreed.
- 200 centred plots with obstacles, each entered in four other ways. Moving to Lambert-93 or entering every obstacle twice changed no count. Going the other way round, or starting at another corner, changed six plots by one vine, which I take for the allowed rounding.
- 1000 changes and as many undos on 30 plots, which took 23 seconds and gave the first order again.

### Bugs
Here, "the example" is the first three lines of README.md's example.

**1. Two pasted corners are accepted as one wrong corner.**
- Input: the example, and `2oaTrack⏎⏎a`. Paste two lines from a CSV file, `40,0` and `40,50`, in a terminal that brackets its pastes. Then `⏎⏎6w`.
- Right: the paste is refused, as either line is alone, and as two lines with spaces for commas are. Or it makes two corners, which gives 1406 vines in 58 bundles.
- Seen: the entry shows `40,0 40,50`, and Enter makes Track a single point at 40 east, 40.5 north. The order is written with 1676 vines in 70 bundles, with rows across the track and no warning. A plot's own corners are misread in the same way.

**2. A row direction that's entered before the corners changes when one of them is retyped.**
- Input: `aLes Crais⏎3⏎side 2⏎`, and then `2a0 0⏎10 0⏎⏎`, which has a slip in the second corner. Delete that and go on, with `da100 0⏎100 50⏎0 50⏎⏎`. Then the example's third line, and `6w`.
- Right: the rows follow side 2, as entered, or the direction is asked for again. Without the slip, or if it's corrected with Enter, the order has 1521 vines in 39 rows at 180°, and 63 bundles.
- Seen: the order is written along side 1, with 1691 vines in 19 rows at 270°, and 70 bundles. There's no warning.
- Unlike bug 2 of the review above, this plot never had three corners before the change.

**3. Alt and a letter, inside an entry, throws the entry away and runs that letter's command.**
- Input: the example, and `2⏎` to change corner 4. Press Home and then Alt-D, which deletes a word in a shell. Then `6w`.
- Right: the key edits the text, as Ctrl-Left and Alt-Left move in it, or it does nothing. One key in an entry shouldn't delete from the form.
- Seen: the entry closes and corner 4 is deleted, with no notice. The order has 783 vines instead of 1691.
- Likewise, Alt-D while renaming a plot deletes the plot. And `6cDomaine Martin`, Alt-B (back a word) and `2⏎w` loses the customer and orders 871 bundles of 2.
- A terminal sends Alt-D as Esc and `d`, so a fix has to weigh this against keys that are typed ahead after Esc.

**4. "Press u to bring it back" is still shown when `u` no longer would.**
- Input: the example, and `1aLe Clos⏎↑d`. Within five seconds, `6s5⏎`, and then `u` and `q`.
- Right: the notice goes once another change is made, or `u` does what it says.
- Seen: after the spares are changed, the screen still says "Les Crais was deleted. Press u to bring it back." `u` says "The last change was undone.", but the form is saved without Les Crais. A second `u` before quitting would have brought it back.

### For the owner to decide
- **Plots with long names can't be told apart in their list.** "Chassagne-Montrachet Les Chaumées haut" and "… bas" are both "Chassagne-Montrachet Le…" on page 1. With a customer's name of 40 characters, the title cuts them off too, so pages 2 to 5 don't say which plot is being changed.
- **Two plots can have names that look the same.** "Les Crais" is accepted a second time with a no-break space, and both are on the order.
- **Tables whose files are links to another folder are refused.** The program says "access is denied", after advice about package.stet that an adviser can't follow. A link to the whole folder works.
