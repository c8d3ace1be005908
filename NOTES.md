# Notes

## Open questions
None.

## Rules that must always hold
1. The books stay in shelf order, at the end and after every cartload, even where the survey is wrong.
2. Every millimeter of books is accounted for: none is lost, and none is counted twice.
3. No move puts books where there isn't yet room, and no cartload is more than the cart holds.
4. Tall volumes only go on shelves that clear them, even where the survey is wrong and staff go by "Fill to".
5. Within each area, faster-growing runs get proportionally more of the spare space, wherever the shelves allow.
6. A shift that follows the plan passes every checkpoint, even in whole volumes if the margin and the tolerance allow for them, and one that has drifted past the tolerance fails the next, if it hasn't been stopped sooner. It has drifted if a shelf that the stretch has filled or passed is out by more than the tolerance, or if all the shelves that it has reached are, taken together. Less than one volume may go uncounted.
7. If no margin is set, a collection that fits at all around its marked runs gets a plan, with as much of 25 mm as it can have. A margin that's set is used as given. Only a shelf with kept books may stay filled into its margin, and it then gets no books.
8. Staff who follow a worksheet to its end never leave a book on a closed shelf unreported, even if nothing moves, the shelf was surveyed as empty or no stretch reaches it.
9. No cartload takes a book of a kept run, which ends with the same length on each shelf.
10. With `enough_years` set, every unmarked run ends with at least the room that it needs, either allotted to it or counted as for *enough room*, below. If the stacks already have enough room, nothing moves.
11. Between them, the teams' sheets have every cartload and every closed shelf exactly once, if anything moves, and each gives the whole plan's totals.
12. A team's own sheet is enough to work from. The rules above hold with all the teams at work at once, each at its own pace.
13. No option is silently dropped, and `check` counts every difference that it's given.

## Other rules

### The files
- A survey is refused if it's out of the runs' order, lists a run twice on one shelf, leaves a run out, or has more on a shelf than its width. Books on the floor can be listed on a closed shelf, at their place in the order.
- Books that are now on a shelf too low for their run are accepted, and are moved off it.
- Names are matched exactly, apart from spaces around them. Cells may be separated by semicolons or tabs.
- `survey` puts a ' before a name that a spreadsheet would change, such as 004, and it's dropped when that's read back.

### Sharing the shelving
- The *full shift* keeps only the marked runs. It decides the margin, and whether the collection is refused.
- A refusal names a run in the first area that doesn't fit. If no margin is set, it says how much is left over with none.
- A run has one height, and all of it goes on shelves that clear that. A few folios among small books are best listed as a run of their own.
- A run's room is spread through it, so that its shelves are about equally full. A serial that grows only at its end can have its last volumes listed as a run of their own.
- To avoid a sliver, a run may be divided up to 25 mm from the even point. Slivers remain where a run has no room to spare, and where runs meet.
- Where low shelves hem some runs in, the run that will fill up first is made to last as long as it can, and then the next.
- A run that doesn't grow gets only shelving that no growing run can use. Such runs share it by length.
- A low shelf in the middle of a tall run stays empty. `plan` reports such shelving only if it's in an area. Empty shelves between two kept runs are no run's room, and aren't reported.

### Kept runs
- A run's *own room* is the free usable length on the shelves that clear it, from its first to its last. On a shared shelf it's divided in proportion to the books, in their order, with each dividing point rounded down. It comes from the survey, so a new plan made partway through may keep other runs, or end on other shelves.
- Of a shelf that it shares with a kept run, an area has its own books' length and their own room, or the room beside them if the shelf is too low for them.
- An unmarked run *needs* room of its growth times `enough_years`, or times the whole years that the full shift would give it, if that's fewer.
- The stacks have *enough room* if all three of these hold.
  - No books are on a shelf that's closed or too low for them.
  - Each unmarked run's own room is at least half of its need, with no rounding down.
  - The free usable space can be divided so that each unmarked run has its whole need, with no millimeter counted twice. A run may count the shelves from its first to its last, the previous run's last shelf and the next run's first, but only those that clear it. It may not count a marked run's own room.
- If they don't, an unmarked run starts as kept, unless its own room is less than its need, or it has books on a shelf that's closed or too low. Then, while some area doesn't fit or leaves a run below its need, the first such area takes in one unmarked neighbor: the one with more own room beyond its need, or the earlier on a tie. Areas that meet become one.
- If that neighbor is beside an area of more than 200 runs, on either side, several are taken in at once: one for every whole 50 runs of that area, or of the larger if there are two. That counts the first. The others are chosen one after another in the same way, from beside the area as it has grown, while there are any. Only then is it judged again.

### The worksheet
- No book is moved twice. One that stays on its shelf may be slid along it, even if its run is kept.
- Backward stretches come first, from the first shelf on, and then forward ones, from the last shelf back.
- A move is divided only if it's more than a whole cart.
- A row allows its own runs and their neighbors, as far as the nearest run on each side that's kept, or too tall for its shelf.
- Where a stretch passes a kept run that's all on one shelf, the books that stay on its other side would look left over. That cartload says "The books that B has and doesn't allow aren't left over. Leave them there."
- A stretch also has checkpoints after its cartloads 1, 2, 4, 8 and so on, until the regular ones begin. `check` takes any cartload.
- A shelf that misses its "Fill to" by a volume or more is left so, even if that leaves a few books on a low shelf where they already stood. What's noted of such shelves starts again with each stretch. It uses up the tolerance, so a library with many changes of height may want a larger `tolerance_mm`.
- A shift stops, however small the error, if books that bar the way are kept, or are tall and have nowhere to go. A margin leaves room for what's left over of a run.
- Closed shelves are listed in shelf order, and neighbors on the same sheet share a line. A sheet with none has no list.

### Teams
- A `--stretch` that the plan doesn't have is bad input.
- A stretch *reaches* the shelves from its start to its finish, both included.
- If two stretches start on the same shelf, the forward one waits to begin until the backward one has done the cartload that goes on to another shelf, or else its last.
- If two finish on the same shelf, the forward one waits just before its first cartload whose checkpoint would take in that shelf, whether or not one is due.
- A backward stretch's sheet doesn't mention those that wait for it.
