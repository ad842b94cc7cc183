# Notes

## Open questions
- **What is in the nursery's tables?** SPEC.md gives none. The program reads them from two CSV files, and has a sample built in. The sample's figures are only illustrative, so an order that was screened against it says so.
- **Where is a turning strip on an irregular plot?** It could be measured along the row, or square to the side where the row ends. The program keeps both clear. A side that meets the rows at about 30° or more has a strip as wide as the turning room. Any other side has only the side margin, but a row that runs into it still stops a full turning room short.
- **Are bundles counted by plot or by order?** Plots that get the same grape on the same rootstock share their bundles, so that less than one bundle of each kind of plant is left over.

## Rules that must always hold
1. Every vine that's counted stands inside my plot.
2. No vine that's counted stands where the tractor has to turn.
3. No spot is counted twice, and neither the rows nor the vines in a row are closer than I asked for.
4. I'm never recommended or sent a rootstock that fails on my lime, my drought or my grape, whatever its other merits.
5. My bundles cover the vines and the spares, with less than one bundle left over.
6. No plot is left off my order.

## Other rules
- When rows follow a side, one of them runs a side margin from it. With a bearing, they're spaced from a line that's a side margin from the leftmost corner. They're numbered from the left, looking along the bearing that the order gives, and a row with no vine has no number.
- Each stretch of a row begins at the first spot that's clear, so vines needn't line up across the rows. A vine may stand exactly on the edge of a strip.
- Rows that follow a side keep to it when corners are added or deleted.
- A plot is one piece of ground with no holes. Corners that are over 10 km apart are refused as a typing slip.
- Numbers have at most two decimals. Spacings are 0.10 m to 100 m, the turning room 0 to 100 m, and the side margin 0.01 m to 100 m.
- A new plot has rows 2.5 m apart along side 1, vines 1 m apart, 6 m of turning room and a 1.5 m margin. A new order has 3% spares, which are rounded up to a whole plant, and bundles of 25.
- The grape, the active lime and the drought risk have to be entered. Total lime and IPC are checked only if they're given, and the reasons say when they aren't. A figure that equals a limit passes.
- If the adviser's choice of rootstock stops being recommended, it isn't replaced. That holds up the whole order, as any unfinished plot does.
- order.txt is only replaced by `w`. If the form has changed since, the Order page says so, and so does the program as it exits.
- If the last `w` failed, the Order page says so until one succeeds, and quitting reports it and exits with 1.
- An order can be open in only one copy of the program. A damaged form.json or table stops the program, and is left as it is.
