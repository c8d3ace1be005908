Do the cartloads in order. Load all of a cart's rows, and then shelve them from the first.
If a shelf between a row's "To" and its "From" still has books, load those first, as part of "Take".

"Fill to" is the length of books that the shelf then holds. Where it disagrees with "Take", go by
"Fill to". Always shelve the stretch's next book, whether it's on the cart or still on its old shelf,
even if that takes a second trip. Put any that you don't need back where they came from, before you
fill that shelf, and when the cartload is done.

A shelf may get only the runs under "Allowed", even if that leaves it short. If a run that should
be finished has books left over, and the next shelf doesn't allow them, add them to the shelf that
you've just filled, as far as it allows them and has room.

Go to the nearest whole volume that fits. If a shelf is then out by less than a volume, make it up on
the stretch's next shelf: after one that's 10 mm short, add 10 mm to the next one's "Fill to", and
after one that's 10 mm over, take 10 mm off.

If a shelf is out by a volume or more, or one between it and the next "To" isn't empty, leave it so
and note by how much. Stop at once if that's more than 50 mm.

At a checkpoint, measure all the books on the shelves that it names, and see how far out the total
is. Add all that you've noted for the stretch's other shelves, whether over or under, and stop if
the sum is more than 50 mm.

STRETCH 1 moves backward. Start at C2 and finish at C5.
Take a shelf's first books, and put them after any on the new shelf.

Cartload 1: 1,077 mm
       Take  From  To  Fill to  Books    Allowed
[ ]  176 mm  C4    C2   476 mm  History  Literature to History
[ ]  542 mm  C4    C3   542 mm  History  Literature to History
[ ]  359 mm  C5    C4   541 mm  History  Literature to History
CHECKPOINT: C4 to C5 should hold 1,082 mm in all, give or take 50 mm. Measured: ______ Noted: ______

STRETCH 2 moves forward. Start at C2 and finish at A1.
Take a shelf's last books, and put them before any on the new shelf.

Cartload 2: 1,876 mm
       Take  From  To  Fill to  Books       Allowed
[ ]  123 mm  C1    C2   599 mm  Literature  Literature to History
[ ]  400 mm  B3    C1   627 mm  Literature  Literature to History
[ ]  610 mm  B2    B3   610 mm  Art         any
[ ]   66 mm  B1    B3   676 mm  Art         any
[ ]  677 mm  B1    B2   677 mm  Art         any
CHECKPOINT: B1 to B2 should hold 824 mm in all, give or take 50 mm. Measured: ______ Noted: ______

Cartload 3: 2,041 mm
       Take  From  To  Fill to  Books       Allowed
[ ]  548 mm  A3    B1   695 mm  Philosophy  any
[ ]  322 mm  A3    A4   322 mm  Philosophy  Computing to Philosophy
[ ]  271 mm  A2    A4   593 mm  Computing   Computing to Philosophy
[ ]  503 mm  A2    A3   503 mm  Computing   Computing to Philosophy
[ ]  397 mm  A1    A2   503 mm  Computing   Computing to Philosophy
CHECKPOINT: A1 to A2 should hold 1,006 mm in all, give or take 50 mm. Measured: ______ Noted: ______
