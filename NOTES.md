# Notes

## Open questions
None.

## Rules that must always hold
1. Every vine that's counted stands inside my plot.
2. No vine that's counted stands where the tractor has to turn, at the boundary or at an obstacle.
3. No spot is counted twice, and neither the rows nor the vines in a row are closer than I asked for.
4. I'm never recommended or sent a rootstock that fails on my lime, my drought or my grape, whatever its other merits.
5. My bundles cover the vines and the spares, with less than one bundle left over.
6. No plot is left off my order.
7. An order that remembers my tables is never screened against the built-in sample.
8. Typing a name never picks a choice that doesn't begin with it.
9. Adding or deleting a corner never turns rows that were laid out: they run as before, or I'm asked again.
10. No vine that's counted stands on an obstacle or within its clearance, however my obstacles overlap.
11. Centring never changes my count, my bundles or an obstacle's cost.
12. Centring never moves a row sideways or changes its number.
13. A paste of several lines, or Alt with a letter, never adds, moves or deletes a corner.
14. A form that something else has saved in my order's folder is never overwritten by a copy that hasn't read it.
15. Adding or deleting a corner keeps the direction that I entered, or I'm asked again.

## Other rules
- When rows follow a side, one of them runs a side margin from it. With a bearing, they're spaced from a line that's a side margin from the leftmost corner. They're numbered from the left, looking along the bearing that the order gives, and a row with no vine has no number.
- A side that meets the rows at about 30° or more has a full turning strip, and any other has only the side margin. Every row stops a full turning room short of the boundary. So with 6 m of turning room, a vine can be 2.9 m from a side at 29°, measured square to it. A full strip wherever a row ends would cost the plot 0 0, 100 0, 100 50, 0 47 about a tenth of its vines.
- With "Vines in a row" at `from start`, each stretch of a row begins at the first spot that's clear, so vines needn't line up across the rows. A vine may stand exactly on the edge of a strip.
- With `centred`, each stretch keeps those vines and slides along its row, until it has as much plantable ground before its first vine as after its last, to the millimetre. Its plantable ground is the unbroken piece of its row where the boundary and the obstacles let a vine stand. The order's Vines line then ends with ", centred".
- The vine spacing comes before centring. A stretch stops short of its middle only where it's exactly a vine spacing from the stretch that's in its way. Of two that compete, the one further along the row gets as near to its middle as it can, and the other slides as far as that leaves room for. The Vines line still says "centred".
- Rows that follow a side keep to it when its number changes, and go with it when a corner's figures are changed. The side from the last corner back to the first counts like any other, so a corner that's added at the end clears a direction that follows it.
- A side that's entered while the plot has fewer than three corners keeps its number, whatever corners are added or deleted, up to and including the one that makes three. So does any side while the plot has too few corners to have it.
- A plot that's cut down to fewer than three corners remembers how its rows ran, if they followed a side. Until it has three again, the Rows page shows "side 1", and entering any side is refused, but a bearing is accepted. Once it has three again, they follow the side that's parallel to that, and if there's none, or the remembered side's two ends are the same, the direction is cleared.
- A plot's boundary encloses one piece of ground, and its area includes its obstacles. Corners that are over 10 km apart are refused as a typing slip.
- An obstacle's cleared ground is the obstacle and all that's nearer to it than its clearance, which is 0.01 m to 100 m. A vine may stand exactly on the edge. A new obstacle has a clearance of 1.5 m, and the tractor `turns` there.
- Where the tractor `turns`, a row that runs into the cleared ground stops the full turning room short of it on both sides, measured along the row, at any angle. A row that misses it or only touches its edge is left whole. Where the tractor `passes`, only the cleared ground is lost.
- Obstacles may overlap, lie inside one another, cross the boundary or lie outside it. They never move the rows or clear their direction. Before any centring, a cut row starts again at its first clear spot that's a vine spacing or more after the vine before, and its stretches share one number.
- An obstacle is unfinished if it has no corner, a repeated corner, sides that cross or touch, three or more corners all in a line, or a corner over 10 km from any other of its own or the plot's. Its plot then has no count or costs, and holds up the order. A plot with no vine left holds it up too.
- A plot shows one reason at a time for having no count: its own corners or direction, and then its first unfinished obstacle. The Order page gives the first plot that holds it up.
- The plan's scale comes from the plot alone, so an obstacle outside it is drawn only as far as there's room. When only some rows are drawn, one that an obstacle cuts is preferred to its neighbours.
- A corner in which a number begins with a comma, such as `120 ,48`, is refused. After a sign, as in `-,48`, it's a decimal comma.
- Blank lines around a pasted corner don't count as lines. In any other entry, a paste's lines are joined by spaces.
- Numbers have at most two decimals. Spacings are 0.10 m to 100 m, the turning room 0 to 100 m, and the side margin 0.01 m to 100 m.
- A new plot has rows 2.5 m apart along side 1, vines 1 m apart and `from start`, 6 m of turning room and a 1.5 m margin. A form that was saved before centring opens with `from start`. A new order has 3% spares, which are rounded up to a whole plant, and bundles of 25.
- The grape, the active lime and the drought risk have to be entered. Total lime and IPC are checked only if they're given, and the reasons say when they aren't. A figure that equals a limit passes.
- In a list of choices, a space counts as a letter and a paste counts as typing. Backspace takes the selection back too. Home, End, Page Up and Page Down clear what was typed, as Up and Down do. A repeated letter stays typed, so `cch` is refused.
- The nursery supplies its own tables. The sample stays built in, and an order that was screened against it says so. One changed cell makes a file the nursery's own.
- An order remembers its folder of tables as soon as it's on the screen, even if nothing else is changed. Undo never takes that back, and a start that fails remembers nothing.
- Plots with the same grape and rootstock share their bundles.
- If the adviser's choice of rootstock stops being recommended, it isn't replaced. That holds up the whole order, as any unfinished plot does.
- A plot whose name is blank or the same as another's, as in a form.json that was edited by hand, holds up the order until it's renamed, and so does an obstacle whose name is blank or the same as another's in its plot. So does a plot whose grape the tables now spell differently, until it's picked again.
- "The last change was undone." goes at the next key, or after five seconds like any other notice.
- A change is saved within a quarter of a second, and at exit. A kill may lose the last quarter of a second of changes, even if `w` has written their order.
- order.txt is only replaced by `w`. If the form has changed since, the Order page says so, and so does the program as it exits.
- If the last `w` failed, the Order page says so until one succeeds, and quitting reports it and exits with 1.
- form.json is compared byte for byte, at each save and each `w`, so the same form laid out differently counts as changed elsewhere. While it can't be read, nothing is written either. "The form isn't saved" stays on the screen until its cause is gone.
- Once a save has failed or been refused, the form counts as unsaved until one succeeds, even if the change is undone.
- An order can be open in only one copy of the program. A damaged form.json or table stops the program, and is left as it is.
