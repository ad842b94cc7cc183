# Notes

## Open questions
- **What is in the nursery's tables?** SPEC.md gives none. The program reads them from two CSV files, and has a sample built in. The sample's figures are only illustrative, so an order that was screened against it says so.
- **Where is a turning strip on an irregular plot?** It could be measured along the row, or square to the side where the row ends. The program keeps both clear. A side that meets the rows at about 30° or more has a strip as wide as the turning room. Any other side has only the side margin, but a row that runs into it still stops a full turning room short.
- **Are bundles counted by plot or by order?** Plots that get the same grape on the same rootstock share their bundles, so that less than one bundle of each kind of plant is left over.

## Rules that must always hold
1. Every vine that's counted stands inside my plot.
2. No vine that's counted stands where the tractor has to turn.
3. No spot is counted twice, and no two vines are closer than the spacing that I asked for.
4. I'm never recommended or sent a rootstock that fails on my lime, my drought or my grape, whatever its other merits.
5. My bundles cover the vines and the spares, with less than one bundle left over.
6. No plot is left off my order.
