# Notes

## Open questions
None.

## Rules that must always hold
1. Every vine that's counted stands inside my plot, and off every obstacle and its clearance, however my obstacles overlap.
2. No vine that's counted stands where the tractor has to turn, at the boundary or at an obstacle.
3. No spot is counted twice, and neither the rows nor the vines in a row are closer than I asked for.
4. Centring never changes my count, my bundles or an obstacle's cost, and never moves a row sideways or changes its number.
5. Adding or deleting a corner keeps the direction that I entered and never turns rows that were laid out, or I'm asked again.
6. I'm never recommended or sent a rootstock that fails on my lime, my drought or my grape, whatever its other merits.
7. An order that remembers my tables is never screened against the built-in sample.
8. My bundles cover the vines and the spares, with less than one bundle left over.
9. No plot is left off my order.
10. Typing a name never picks a choice that doesn't begin with it.
11. A paste of several lines, or Alt with a letter, never adds, moves or deletes a corner.
12. A form that something else has saved in my order's folder is never overwritten by a copy that hasn't read it.

## Other rules
### Plots and rows
- A plot's boundary encloses one piece of ground, and its area includes its obstacles. Corners that are over 10 km apart are refused as a typing slip.
- A new plot has rows 2.5 m apart along side 1, vines 1 m apart and `from start`, 6 m of turning room and a 1.5 m margin. A form that was saved before centring opens with `from start`.
- When rows follow a side, one of them runs a side margin from it. With a bearing, they're spaced from a line that's a side margin from the leftmost corner. They're numbered from the left, looking along the bearing that the order gives, and a row with no vine has no number.
- Rows keep to their side when its number changes or one of its ends is moved. Deleting either end, or adding a corner between them, clears the direction until another is entered or the change is undone. The side from the last corner to the first counts like any other.
  - A plot has no sides until it has three corners. A side that it doesn't have yet keeps its number, up to and including the corner that makes it.
  - A plot that's cut down to the two ends of its rows' side remembers how they ran. Until it has three corners, the Rows page shows "side 1", and accepts only a bearing. The rows then follow a parallel side, and are cleared if there's none or the two ends were the same.
- A side that meets the rows at under about 30° has only the side margin, and no turning strip. So with 6 m of turning room, a vine can be 2.9 m from a side at 29°, measured square to it.
- With `from start`, each stretch of a row begins at its first clear spot that's a vine spacing or more after the vine before, so vines needn't line up across the rows. A vine may stand exactly on the edge of a strip or a clearance.
- With `centred`, each stretch keeps those vines and slides to the middle of the unbroken piece of row where a vine may stand. Of two stretches that compete for room, the one further along the row gets as near to its middle as it can, and the other slides as far as the vine spacing then allows. The plan and the row list show where they stand, and the order's Vines line ends with ", centred", even if some stopped short.

### Obstacles
- A new obstacle has a clearance of 1.5 m, and the tractor `turns` there.
- Where the tractor `turns`, a row that runs into the clearance stops the full turning room short of it on both sides, at any angle. A row that misses it or only touches its edge is left whole. Where the tractor `passes`, only the obstacle and its clearance are lost.
- Obstacles may overlap, lie inside one another, cross the boundary or lie outside it, and they never move the rows. The order lists each one's cost and what they take together, which needn't be the sum. The stretches of a cut row share one number.
- An obstacle is unfinished if it has no corner, a repeated corner, sides that cross or touch, three or more corners all in a line, or a corner over 10 km from any other of its own or the plot's. Its plot then has no count or costs.
- The plan draws obstacles as `▒`, and the selected one as `█`. Its scale comes from the plot alone, so an obstacle outside it is drawn only as far as there's room. When only some rows are drawn, one that an obstacle cuts is preferred to its neighbours.

### Typing
- Numbers have at most two decimals. Spacings are 0.10 m to 100 m, the turning room 0 to 100 m, and the side margin and a clearance 0.01 m to 100 m.
- A corner in which a number begins with a comma, such as `120 ,48`, is refused. After a sign, as in `-,48`, it's a decimal comma.
- Blank lines around a pasted corner don't count as lines, and a refused paste leaves the entry's text as it was. In any other entry, a paste's lines are joined by spaces.
- In a typed entry, Alt-B, Alt-F and Alt-D move and delete by words, as in a shell. Otherwise, Alt with a letter or a digit does nothing.
- In a list of choices, case and accents don't count, a space counts as a letter and a paste counts as typing. A whole name wins over a longer one. Repeating a first letter steps through the names that begin with it, unless that spells the start of a name. The repeat stays typed, so `cch` is refused.
- That list shows what's been typed. Backspace takes off the last letter, and takes the selection back too. Up, Down, Home, End, Page Up and Page Down clear it all.
- Deleting a plot or an obstacle selects the one after it, and deleting a corner selects the one before it, if there is one.
- "The last change was undone." goes at the next key, or after five seconds.

### Rootstocks and the order
- The grape, the active lime and the drought risk have to be entered. Total lime and IPC are checked only if they're given, and the reasons say when they aren't. A figure that equals a limit passes.
- The order also says that it used the sample while either of the nursery's files has all the sample's figures. One changed cell makes a file the nursery's own.
- An order remembers its folder of tables, by the name that was given, as soon as it's on the screen. A start that fails remembers nothing. Started without `--tables`, it names that folder, changes no file and exits with 1. Given any valid folder, it's screened against those files as they stand, and remembers that folder instead.
- A new order has 3% spares, which are rounded up to a whole plant, and bundles of 25. Plots with the same grape and rootstock share their bundles.
- A plot holds up the whole order if it's unfinished, has no count or no vine, has a chosen rootstock that's no longer recommended, or has a grape that the tables now spell differently. So does a name that's blank or repeated, among the plots or among one plot's obstacles, as in a form.json that was edited by hand.
- A plot shows one reason at a time for having no count: its own corners or direction, and then its first unfinished obstacle. The Order page gives the first plot that holds it up.

### Files
- A change is saved within a quarter of a second, and at exit. A kill may lose the last quarter of a second of changes, even if `w` has written their order.
- form.json is compared byte for byte, at each save and each `w`, so the same form laid out differently counts as changed elsewhere. While it can't be read, nothing is written either, but one that's only missing is saved again.
- "The form isn't saved" stays on the screen until its cause is gone. Once a save has failed or been refused, the form counts as unsaved until one succeeds, even if the change is undone. If it's still unsaved at exit, the program prints it and exits with 1.
- order.txt is only replaced by `w`. If the form has changed since, the Order page says so, and so does the program as it exits.
- If the last `w` failed, the Order page says so until one succeeds, and quitting reports it and exits with 1.
- An order can be open in only one copy of the program. A damaged form.json or table stops the program, and is left as it is.
