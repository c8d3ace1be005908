# Notes

## Open questions
- **How thick is a volume?** The spec measures runs and not volumes, so a plan may divide a run at any millimeter. Staff go to the nearest whole volume, and a margin on each shelf can leave room for that.
- **Is a height needed for each volume?** Here a run has one height, that of its tallest volume, and all of the run goes on shelves that clear it. A few folios among small books are best listed as a run of their own.
- **Where in a run does its room go?** Here it's spread through the run, which suits a subject that grows all along. A serial that grows only at its end can have its last volumes listed as a run of their own.

## Rules that must always hold
1. The books stay in shelf order, at the end and after every cartload.
2. Every millimeter of books is accounted for: none is lost, and none is counted twice.
3. No move puts books where there isn't yet room.
4. Tall volumes only go on shelves that clear them.
5. Faster-growing runs get proportionally more of the spare space, wherever the shelves allow.
6. No cartload is more than the cart holds.
7. A shift that follows the plan passes every checkpoint, and one that has drifted is told so at the next.
