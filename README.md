# shelfshift

A library's stacks get jammed in some subjects while others stand half empty. shelfshift plans a *shift*, which moves the books along the shelves to put that right. It keeps the collection in shelf order, gives the most room to the subjects that grow fastest, and puts tall books only on shelves that clear them. Staff get a worksheet of numbered cartloads that always have somewhere to go, with checkpoints that show early whether the work is drifting from the plan.

Build it with `stet release -o out/shelfshift`. The examples below use the small library in example/, and you can run them in order from the top of this project.

## Running a shift

### 1. Measure the library
Divide the collection into *runs*, which are books that stand together, such as a subject. Then write these three files in one folder. Each starts with a line that names its columns, and lengths and heights are whole millimeters.

| File | Columns | Rows |
|-|-|-|
| shelves.csv | `shelf`, `width_mm`, `clearance_mm`, and optionally `closed` | List every shelf, in shelf order. The plan empties one whose `closed` is `yes`. |
| runs.csv | `run`, `height_mm`, `growth_mm`, and optionally `keep` | List every run, in shelf order, with its tallest volume's height and its yearly growth. One whose `keep` is `yes` stays where it is. |
| survey.csv | `shelf`, `run`, `length_mm` | Say how much of each run is on each shelf now. Leave out the empty shelves. |

    $ head -n 3 example/shelves.csv example/runs.csv example/survey.csv
    ==> example/shelves.csv <==
    shelf,width_mm,clearance_mm
    A1,900,280
    A2,900,280

    ==> example/runs.csv <==
    run,height_mm,growth_mm
    Computing,250,180
    Philosophy,230,30

    ==> example/survey.csv <==
    shelf,run,length_mm
    A1,Computing,900
    A2,Computing,880

Other columns are ignored, unless they look like a misnamed one. If the shelves have no `closed` column, one whose name contains "close" is refused. So is one that contains "keep" or "kept", if the runs have no `keep` column. Capitals don't matter in a column's name.

### 2. Choose any settings
To change a default, add a file named settings.csv to the folder, with the columns `setting` and `value`.

| Setting | Default | Meaning |
|-|-:|-|
| `cart_mm` | 2400 | A cart holds this length of books. |
| `margin_mm` | 25, or as much of it as fits | This much is left free on every shelf, apart from the room for growth. |
| `checkpoint_every` | 10 | There's a checkpoint after every so many cartloads. |
| `tolerance_mm` | 50 | A checkpoint may be out by this much. |
| `enough_years` | none, for a full shift | A run with this many years of room needn't move. See "Shifting only what needs it". |

The margin is the slack that whole volumes need. If you don't set it and the collection doesn't fit with 25 mm, it's the most with which the collection does fit, down to 0. A margin that you set is never reduced. If your volumes are thicker than 25 mm, set it to the thickest, and set `tolerance_mm` to at least one and a half times that.

### 3. Look at the plan

    $ out/shelfshift plan example
    7,000 mm of books on 10,500 mm of usable shelving.

    Run         Begins on   After  Ends on     Books      Room  Years
    Computing   A1           0 mm  A4       1,780 mm  1,317 mm    7.3
    Philosophy  A4         271 mm  B1         870 mm    219 mm    7.3
    Art         B1         548 mm  B3       1,500 mm    439 mm    7.3
    Literature  C1           0 mm  C2       1,050 mm    416 mm    9.2
    History     C2         423 mm  C5       1,800 mm  1,109 mm    9.2

    Stretch  Moves     Start at  Finish at     Books  Cartloads
    1        backward  C2        C5         1,077 mm  1
    2        forward   C2        A1         3,917 mm  2 to 3

The first table says where each run will end up. "After" is the length of other books before the run on its first shelf, and "Years" is how long its room will last. Art can't leave the tall B shelves, so it and the runs before it get fewer years than those beyond.

The second table divides the work into *stretches*. A stretch is a length of the stacks whose books all move the same way, and forward means toward the last shelf.

Nothing is saved. Every command works the plan out again from the folder, so leave its files alone until the shift is over.

### 4. Print the worksheet and move the books
`carts` prints the whole worksheet, for one team. It opens with instructions for the staff, and then lists the cartloads in the order that they're to be done. This is its first stretch:

    $ out/shelfshift carts example | grep -A 8 'STRETCH 1'
    STRETCH 1 moves backward. Start at C2 and finish at C5.
    Take a shelf's first books, and put them after any on the new shelf.

    Cartload 1: 1,077 mm
           Take  From  To  Fill to  Books    Allowed
    [ ]  176 mm  C4    C2   476 mm  History  Literature to History
    [ ]  542 mm  C4    C3   542 mm  History  Literature to History
    [ ]  359 mm  C5    C4   541 mm  History  Literature to History
    CHECKPOINT: C4 to C5 should hold 1,082 mm in all, give or take 50 mm. Measured: ______ Noted: ______

No survey is exact, so staff fill each shelf to its "Fill to" length, always with the next book in order, and with only the runs that its row allows. They go to the nearest whole volume, and make up for it on the next shelf. If a shelf is out by a volume or more, they note the difference.

### 5. Measure at each checkpoint
A checkpoint names some shelves. Measure all the books on them, and compare the total with the worksheet, or give it to `check` with the number of the cartload that was just shelved.

    $ out/shelfshift check example --after 2 --measured 840
    B1 to B2 should hold 824 mm in all, give or take 50 mm.
    On course: 16 mm over the plan.

The differences that staff noted for the stretch's other shelves count toward the tolerance too. Give each as a `--noted`, without its sign, or give their total. No other option may be repeated.

### 6. Plan again if the shift is drifting
If the measurement itself is out by more than the tolerance, `check` also says where the drift is heading.

    $ out/shelfshift check example --after 2 --measured 900
    B1 to B2 should hold 824 mm in all, give or take 50 mm.
    Drifting: 76 mm over the plan.
    At this rate the stretch will end about 149 mm over.
    Stop, measure the shelves ahead again, and make a new plan.

`survey --after N` writes what the plan has on each shelf once cartloads 1 to N are done. Copy the folder, and save that as the copy's survey.csv.

    $ mkdir -p tmp/again
    $ cp example/*.csv tmp/again
    $ out/shelfshift survey example --after 2 > tmp/again/survey.csv

Correct that file for the checkpoint's shelves, those that were noted and those still to be moved. Then go on from step 3 with the copy, whose cartloads are numbered from 1 again.

### 7. Finish at the last checkpoint
Every stretch ends with a checkpoint, so the last cartload has one.

    $ out/shelfshift check example --after 3 --measured 1000 --noted 30
    A1 to A2 should hold 1,006 mm in all, give or take 50 mm.
    On course: 6 mm under the plan, with 30 mm noted on other shelves.

If any shelves are closed, the worksheet ends with a list of them, even if nothing moves. Staff look at each, and report any book that's left there. Without `--after`, `survey` writes what the plan has on each shelf at the end.

    $ out/shelfshift survey example | head -n 3
    shelf,run,length_mm
    A1,Computing,503
    A2,Computing,503

The exit code is 1 if `check` finds drift, 2 for bad input, 3 if output was lost, and 4 if the collection doesn't fit.

## A sheet for each team
To have several teams at work at once, give each a stretch. `carts --stretch N` prints the sheet for stretch N, as `plan` numbers them. It has the instructions, and that stretch's cartloads and checkpoints. The cartloads keep their numbers from the whole worksheet, so the team can give them to `check`. Each closed shelf is listed on one sheet: that of the highest-numbered stretch that reaches it, or of the last stretch if none does. If nothing moves there are no stretches, and only the whole worksheet lists them.

Sheets from different plans mustn't be mixed, so each begins with the whole plan's totals.

    $ out/shelfshift carts example --stretch 2 | head -n 2
    Sheet 2 of 2, for a plan that moves 4,994 mm in 3 cartloads.
    Don't begin unless every team's sheet has these same totals.

A backward stretch and a forward one may start on the same shelf, or finish on it. The backward one has to use it first, so the other's own sheet says where to wait, and for what.

    $ out/shelfshift carts example --stretch 2 | grep -A 1 WAIT
    WAIT: stretch 1 works on C2 first. Don't begin cartload 2
    until that team has finished cartload 1 and passed its checkpoint, if it has one.

If they start on the shelf, the wait lasts until the first team has moved on from it. If they finish on it, the wait comes when the second team gets near that shelf, and lasts until the first has done its whole stretch.

`survey --after N` knows nothing of teams that are further on than cartload N. To plan again partway through, stop every team, choose an N up to which all the cartloads are done, and also correct the survey for every shelf that a later cartload has touched. Then replace all the sheets, since the numbers change.

## Shifting only what needs it
A *kept* run stays on its shelves, with the same length on each, and keeps the free space that it has now. The runs between kept ones form *areas*, and each area is respaced by itself, within the shelving between them. There are two ways to have runs kept, and with either of them `plan` has a "Kept" column.

You can *mark* a run, by putting `yes` in its `keep` column. That's refused if the run has books on a shelf that's closed or too low for it.

You can also set `enough_years`. The plan then keeps the runs that have that many years of room, or as many whole years as a full shift would give them. An area that's short of room takes in its neighbors until it has enough. With `enough_years` at 2, the example moves half as many books.

    $ mkdir -p tmp/partial
    $ cp example/*.csv tmp/partial
    $ printf 'setting,value\nenough_years,2\n' > tmp/partial/settings.csv
    $ out/shelfshift plan tmp/partial
    7,000 mm of books on 10,500 mm of usable shelving.

    Run         Begins on   After  Ends on     Books      Room  Years  Kept
    Computing   A1           0 mm  A3       1,780 mm    729 mm    4.0  no
    Philosophy  A3         538 mm  A4         870 mm    121 mm    4.0  no
    Art         B1           0 mm  B2       1,500 mm    265 mm    4.4  yes
    Literature  B3           0 mm  C2       1,050 mm  1,575 mm   35.0  yes
    History     C3           0 mm  C5       1,800 mm    825 mm    6.8  no

    Stretch  Moves     Start at  Finish at     Books  Cartloads
    1        backward  C3        C5           900 mm  1
    2        forward   A4        A1         1,585 mm  2

With `enough_years`, nothing moves if the stacks already have enough room. In judging that, a run may make up part of its need from spare space on its neighbors' nearest shelves. "Room" and "Years" show only its own room, so they can then be less than you asked for. NOTES.md has the exact rules.

## Limits

### The files
- Two columns with the same name are refused, even if neither is used.
- A misspelled `closed` or `keep` column that doesn't look like either, such as `clsoed`, is ignored.
- A survey that's cut short can be accepted, if the last run still has a row. Compare the length of books at the top of `plan` with what you measured.
- Redirecting `survey` onto its own survey.csv loses that file, since the shell empties it before it's read. Save the output in another folder.
- A settings file named Settings.csv is ignored without a word, on a disk where capitals matter. So is a broken link to a settings file. The defaults are then used.

### The plan
- All the shelves have the same margin, so marks that hem in one full run can reduce it on every shelf. If you've set the margin, they can get a half-empty library refused. Neither message mentions the marks.
- Only `plan` says that the margin was reduced. The worksheet doesn't.
- With no margin, a run that doesn't grow is planned to fill its shelves to the last millimeter, which real books won't do.
- With `enough_years`, an area of more than 200 runs takes in several neighbors at once, so it may move more runs than it has to.
- With marks or `enough_years`, a finished shift may ask for another. With `enough_years` it usually has enough room, unless some runs are marked or very small.

### The shelves
- Whole volumes, or an error within the tolerance, can leave a few books on a shelf that they should have left. Staff are told to report those on a closed shelf, but not those on a shelf that's too low.
- Two plans can have the same totals, so print all the teams' sheets again whenever you change a file.

### Time and memory
- A million shelves take about 4 seconds and 400 MB.
- With `enough_years`, 15,000 runs on 300,000 shelves usually take 1 to 3 seconds, whatever the years. The slowest of 300 plans with random growth took 7.
- Planning is much slower if tall and low shelves hem in every run, and growth or fullness rises steadily from one end of the stacks to the other. A million shelves can then take a minute or more, and 300,000 with `enough_years` can take 40 seconds or more.

## What's proved, and what's tested
The proofs start from the library as it was read, and end at the plan, before it's printed. They take the survey to be right, unless they say otherwise. They also take the cartloads to be done one at a time, in order, and books to be divided at any millimeter. So they're about the plan, and not the real shelves.

These are proved of any files that are accepted:
- The survey is in order, adds up to each run's length, and overfills no shelf.
- The collection gets a plan unless there's no way at all to shelve one of the areas between its marked runs, in order, within the heights and with the margin that you set, if any. Planning always ends, and can't crash except by running out of memory.
- A margin that you set is the plan's, on every shelf. Otherwise it's the most, up to 25 mm, with which there's any way to shelve each of those areas. With no marked run, the whole library is the one area.

These are proved of every plan:
- The final shelves keep the runs in order, and hold every millimeter of each run.
- Every marked run is kept, and no other unless `enough_years` is set. A kept run ends with the same length on each shelf, and no cartload takes any of its books.
- With `enough_years`, every unmarked run is allotted that many years of room, or the whole years that a full shift would give it, if that's fewer. That's checked on every call, and the full shift would be used if the check failed. A run is allotted less only if every run is kept. Then each has at least half of that room as its own, and the free space can be divided to give each all of it, as NOTES.md says, with no millimeter counted twice or taken from a marked run.
- Every shelf ends with its margin free, unless it has kept books and gets no others. A closed one ends empty, and no run ends up on a shelf that's too low for it.
- Each area's spare space is shared fairly: no run could have a millimeter more, except by leaving another in the area with fewer years of room than it would then have. Runs that don't grow come last, and share by length. Each run's books stay within its share.
- Each move takes books that are there, carries them past no others, and puts them on their final shelf. That shelf is open, has room for them at that moment, and clears every run among them.
- The cartloads, done in order, leave the planned length on every shelf. None is more than `cart_mm`.
- A checkpoint takes in both ends of the last move, and expects just what the plan has on its shelves.
- Every cartload is in just one stretch, and `--stretch` accepts every stretch's number. If anything moves, each closed shelf is assigned to just one stretch, as "A sheet for each team" says, and no open shelf is. That a team's sheet prints just what it's assigned is only tested.

These are proved however wrong the survey's lengths are:
- The runs that are allowed on a shelf all clear it, and none is kept. That each row of the worksheet lists them for its own shelf is only tested.
- The `--noted` differences are added up exactly, or refused if their total is too large. That each one is read from the command line is only tested.
- If `check` passes, then each difference counted in `--noted` is within the tolerance, and so is their total with the difference that was measured. That staff are led to note every difference is only tested. One of less than a volume isn't noted, so it can come on top.
- `check` makes a forecast only if the shift is drifting by the measurement alone. That it then prints one, unless the checkpoint has reached the stretch's last shelf, is only tested.

These are only tested:
- The worksheet's instructions work. A model of the staff follows the printed worksheet, cart by cart, in stacks that differ from the survey. Books stay in order and go only where they fit, kept ones stay on their shelves, and a shift that has drifted is stopped by its next checkpoint. A book that's left on a closed shelf is reported. If the survey is right, a shift is never stopped, given the margin and the tolerance that step 2 advises.
- Teams can work at once, which rests on where each stretch starts and finishes, and where a team must wait. Several teams of that model share the stacks, each with only its own sheet, and take turns at random, a whole cartload at a time. If the survey is right, or has one error within the tolerance and the margin, they measure just what one team would, and leave the same shelves. However wrong it is, books stay in order and go only where they fit, kept ones stay, and one that's left on a closed shelf is reported.
- `enough_years` keeps the runs that NOTES.md says it should, and keeps them all whenever the stacks have enough room. A kept run's room and an area's shelving are as NOTES.md defines them. These are compared with a slow, plain model.
- Checkpoints come when they're due, and `check` projects the right drift.
- A run is spread evenly over its share, and slivers are avoided.
- With no marks or `enough_years`, a finished shift asks for no more moves.
- The library is read as the files give it, and what's printed matches the plan. A script replays the printed worksheet, with its checkpoints, for 300,000 shelves, with and without `enough_years`.
- Planning with `enough_years` takes seconds. A script times four kinds of library of that size.
- The examples on this page run as shown.

The program checks as it runs that the first run in each printed row clears its shelf and isn't kept. It also checks the indexes and sums in reading and printing.

## For the next programmer
`stet prove --thorough` checks the proofs, and `stet test --thorough --scripts` runs the tests. NOTES.md has the rules that a change must keep.

src/main.stet reads the files and prints, and input.stet makes a library of them. Start reading at plan.stet, which puts the steps of planning together. What's printed is worded in report.stet and worksheet.stet, and the longer proofs are in src/proofs/.

Each module's tests are beside it. Those in src/commands/ run whole commands, and the scripts in test/ run the built program, mostly on large libraries. model.tests is the slow model of kept runs, and staff.tests is the model of the staff. Neither may be merged with the code that it checks.
