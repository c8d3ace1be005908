# shelfshift

Plans a shift of a library's books. It respaces the collection in shelf order, leaves room where it grows, and lists numbered cartloads that always have somewhere to go. Checkpoints show early whether the work is drifting from the plan.

Build it with `stet release -o out/shelfshift`, and try it on the library in example/:

    $ out/shelfshift plan example
    7,000 mm of books on 10,500 mm of usable shelving.

    Run         Begins on   After  Ends on     Books      Room  Years
    Computing   A1           0 mm  A4       1,780 mm  1,317 mm    7.3
    Philosophy  A4         271 mm  B1         870 mm    219 mm    7.3
    Art         B1         548 mm  B3       1,500 mm    439 mm    7.3
    Literature  C1           0 mm  C2       1,050 mm    416 mm    9.2
    History     C2         423 mm  C5       1,800 mm  1,109 mm    9.2

    Stretch  Moves     Start at  Finish at     Books  Cartloads
    1        backward  C2        C5         1,077 mm  1
    2        forward   C2        A1         3,917 mm  2 to 3

"After" is the length of other books before the run on its first shelf, and "Years" is how long its room will last. Art can't leave the tall B shelves, so it and the runs before it get fewer years than those beyond. Forward means toward the last shelf.

    out/shelfshift carts example                            # the staff's worksheet
    out/shelfshift carts example --stretch 2                # the sheet for stretch 2's team
    out/shelfshift check example --after 2 --measured 900   # is it drifting after cartload 2?
    out/shelfshift survey example                           # the final shelves, as CSV
    out/shelfshift survey example --after 2                 # the shelves after cartloads 1 and 2

No survey is exact, so staff fill each shelf to a length, always with the next book in order, and with only the runs that its row allows. They go to the nearest whole volume, and make up for it on the next shelf. If a shelf is out by a volume or more, they note the difference. The worksheet ends with a list of any closed shelves, so that staff report a book that's left on one, even if nothing moves.

Whole volumes need a little slack, so 25 mm is left free on every shelf. If the collection doesn't fit with that, the margin is the most with which it does, down to 0, and `plan` says so. A `margin_mm` that you set is never reduced. If your volumes are thicker than 25 mm, set it to the thickest, and `tolerance_mm` to at least one and a half times that. With no margin, a run that doesn't grow is planned to fill its shelves to the last millimeter, which real books won't do.

A checkpoint names some shelves. Measure all the books on them, and compare the total with the worksheet, or give it to `check`. The differences noted for the stretch's other shelves count toward the tolerance, so give each as a `--noted`, without its sign, or give their total. No other option may be repeated. If the measurement itself is out by more than the tolerance, `check` also says where the drift is heading. To plan again partway through, copy the folder, save the output of `survey --after` as the copy's survey.csv, and correct it for the checkpoint's shelves, those that were noted and those still to be moved.

The exit code is 1 if `check` finds drift, 2 for bad input, 3 if output was lost, and 4 if the collection doesn't fit. A million shelves take about 4 seconds and 400 MB. That can rise to a minute or more if tall and low shelves hem in every run, and growth or fullness rises steadily from one end of the stacks to the other.

## A sheet for each team
To have several teams at work at once, give each a stretch. `carts example --stretch 2` prints the sheet for stretch 2, as `plan` numbers them. It has the introduction, and that stretch's cartloads and checkpoints. The cartloads keep their numbers from the whole worksheet, so the team can give them to `check`. Each closed shelf is listed on one sheet: that of the highest-numbered stretch that reaches it, or of the last stretch if none does. If nothing moves there are no stretches, and only the whole worksheet lists them.

Sheets from different plans mustn't be mixed, so each begins with the whole plan's totals:

    Sheet 2 of 2, for a plan that moves 4,994 mm in 3 cartloads.
    Don't begin unless every team's sheet has these same totals.

Two plans can have the same totals, so print all the sheets again whenever you change a file.

A backward stretch and a forward one may start on the same shelf, or finish on it. The backward one has to use it first, so the other's sheet says where to wait, and for what:

    WAIT: stretch 1 works on C2 first. Don't begin cartload 2
    until that team has finished cartload 1 and passed its checkpoint, if it has one.

If they start on the shelf, the wait lasts until the first team has moved on from it. If they finish on it, the wait comes when the second team gets near that shelf, and lasts until the first has done its whole stretch.

`survey --after N` still means that cartloads 1 to N are done, and no others. It knows nothing of teams that are further on. To plan again partway through, stop every team, choose an N up to which all the cartloads are done, and also correct the survey for every shelf that a later cartload has touched. Then replace all the sheets, since the numbers change.

## Shifting only what needs it
Put `yes` in a run's `keep` column, and it's *kept*: it stays on its shelves, with the same length on each, and keeps the free space that it has now. The runs between kept ones form *areas*, and each area is respaced by itself, within the shelving between them. A run can't be marked if it has books on a shelf that's closed or too low for it.

Set `enough_years`, and the plan also keeps the runs that have that many years of room, or as many whole years as the full shift would give them. An area that's short of room takes in neighbors, one at a time, until it has enough. One of more than 200 runs takes in a neighbor for every 50 at once, whenever it grows, so it may move more runs than it has to. With `enough_years` at 2, the example moves half as many books:

    Run         Begins on   After  Ends on     Books      Room  Years  Kept
    Computing   A1           0 mm  A3       1,780 mm    729 mm    4.0  no
    Philosophy  A3         538 mm  A4         870 mm    121 mm    4.0  no
    Art         B1           0 mm  B2       1,500 mm    265 mm    4.4  yes
    Literature  B3           0 mm  C2       1,050 mm  1,575 mm   35.0  yes
    History     C3           0 mm  C5       1,800 mm    825 mm    6.8  no

With `enough_years`, nothing moves if the stacks already have enough room. For that, no books may be on a shelf that's closed or too low, and each run must have at least half of the room that it needs as its own. It can make up the rest on its own shelves, the previous run's last and the next run's first, from space that no other run counts. "Room" and "Years" show only its own room, so they can be less than you asked for. A finished shift usually has enough, but one with very small or marked runs may still ask for another.

A shelf with kept books may stay filled into its margin, but then gets no books. NOTES.md has the exact rules.

With 15,000 runs on 300,000 shelves, planning usually takes 1 to 3 seconds, whatever the years. The slowest of 300 plans with random growth took 7. It can still take 40 seconds or more if tall and low shelves hem in every run and growth rises steadily from one end of the stacks to the other, since each sharing is then slow.

## The files
Each starts with a line that names its columns. Lengths and heights are whole millimeters.

| File | Columns | Rows |
|-|-|-|
| shelves.csv | `shelf`, `width_mm`, `clearance_mm`, and optionally `closed` | Every shelf, in shelf order. The plan empties one whose `closed` is `yes`. |
| runs.csv | `run`, `height_mm`, `growth_mm`, and optionally `keep` | Every run of books, in shelf order, with its tallest volume's height and its yearly growth. One whose `keep` is `yes` stays where it is. |
| survey.csv | `shelf`, `run`, `length_mm` | How much of a run is on a shelf now. Empty shelves are left out. |
| settings.csv, if you like | `setting`, `value` | Any of the settings below. |

Other columns are ignored, unless they look like a misnamed one. If the shelves have no `closed` column, one whose name contains "close" is bad input. So is one that contains "keep" or "kept", if the runs have no `keep` column. Capitals don't matter. Other misspellings, such as `clsoed`, are still ignored.

| Setting | Default | Meaning |
|-|-:|-|
| `cart_mm` | 2400 | The length of books that a cart holds. |
| `margin_mm` | 25, or as much of it as fits | Left free on every shelf, apart from the room for growth. |
| `checkpoint_every` | 10 | Cartloads between checkpoints. |
| `tolerance_mm` | 50 | How far a checkpoint may be out. |
| `enough_years` | none, for a full shift | The years of room with which a run needn't move. |

## What's proved, and what's tested
The proofs start from the library as it was read, and end at the plan, before it's printed. They take the survey to be right, unless they say otherwise. They also take the cartloads to be done one at a time, in order, and books to be divided at any millimeter.

So they're about the plan, and not the real shelves. Whole volumes, or an error within the tolerance, can leave a few books on a shelf that they should have left. Staff are told to report those on a closed shelf, but not those on a shelf that's too low.

Proved, of any files that are accepted:
- The survey is in order, adds up to each run's length, and overfills no shelf.
- The collection gets a plan unless there's no way at all to shelve one of the areas between its marked runs, in order, within the heights and with the margin that you set, if any. Planning always ends, and can't crash except by running out of memory.
- A margin that you set is the plan's, on every shelf. Otherwise it's the most, up to 25 mm, with which there's any way to shelve each of those areas. With no marked run, the whole library is the one area.

Proved, of every plan:
- The final shelves keep the runs in order, and hold every millimeter of each run.
- Every marked run is kept, and no other unless `enough_years` is set. A kept run ends with the same length on each shelf, and no cartload takes any of its books.
- With `enough_years`, every unmarked run is allotted that many years of room, or the whole years that a full shift would give it, if that's fewer. That's checked on every call, and the full shift would be used if the check failed. A run is allotted less only if every run is kept. Then each has at least half of that room as its own, and the free space can be divided to give each all of it, as NOTES.md says, with no millimeter counted twice or taken from a marked run.
- Every shelf ends with its margin free, unless it has kept books and gets no others. A closed one ends empty, and no run ends up on a shelf that's too low for it.
- Each area's spare space is shared fairly: no run could have a millimeter more, except by leaving another in the area with fewer years of room than it would then have. Runs that don't grow come last, and share by length. Each run's books stay within its share.
- Each move takes books that are there, carries them past no others, and puts them on their final shelf. That shelf is open, has room for them at that moment, and clears every run among them.
- The cartloads, done in order, leave the planned length on every shelf. None is more than `cart_mm`.
- A checkpoint takes in both ends of the last move, and expects just what the plan has on its shelves.
- Every cartload is in just one stretch, and `--stretch` accepts every stretch's number. If anything moves, each closed shelf is assigned to just one stretch, as "A sheet for each team" says, and no open shelf is. That a team's sheet prints just what it's assigned is only tested.

Proved, however wrong the survey's lengths are:
- The runs that are allowed on a shelf all clear it, and none is kept. That each row of the worksheet lists them for its own shelf is only tested.
- The `--noted` differences are added up exactly, or refused if their total is too large. That each one is read from the command line is only tested.
- If `check` passes, then each difference counted in `--noted` is within the tolerance, and so is their total with the difference that was measured. That staff are led to note every difference is only tested. One of less than a volume isn't noted, so it can come on top.
- `check` makes a forecast only if the shift is drifting by the measurement alone. That it then prints one, unless the checkpoint has reached the stretch's last shelf, is only tested.

Only tested:
- The worksheet's instructions. A model of the staff follows the printed worksheet, cart by cart, in stacks that differ from the survey. Books stay in order and go only where they fit, kept ones stay on their shelves, and a shift that has drifted is stopped by its next checkpoint. A book that's left on a closed shelf is reported. If the survey is right, a shift is never stopped, given the slack for whole volumes that's described above.
- That teams can work at once: where each stretch starts and finishes, and where a team must wait. Several teams of that model share the stacks, each with only its own sheet, and take turns at random, a whole cartload at a time. If the survey is right, or has one error within the tolerance and the margin, they measure just what one team would, and leave the same shelves. However wrong it is, books stay in order and go only where they fit, kept ones stay, and one that's left on a closed shelf is reported.
- Which runs `enough_years` keeps, that it keeps them all whenever the stacks have enough room, and that a kept run's room and an area's shelving are as NOTES.md defines them. These are compared with a slow, plain model.
- When checkpoints are due, and the drift that `check` projects.
- That a run is spread evenly over its share, and that slivers are avoided.
- That the library is read as the files give it, and that what's printed matches the plan. A script replays the printed worksheet, with its checkpoints, for 300,000 shelves, with and without `enough_years`.
- That planning with `enough_years` takes seconds. A script times three kinds of library of that size.

Checked at run time: that the first run in each printed row clears its shelf and isn't kept, and the indexes and sums in reading and printing.
