# Reviews
Since these were written, bug 1 and items 2, 3, 4, 7 and 10 have been dealt with, within the limits that README.md gives. The owner has chosen to leave the rest as they are.

## 2027-01-08, of commit 846dc52
Two bugs: one slow plan, and one file that's wrongly refused. I found no wrong plan, lost book or panic.

### What I tried
- **Whole shifts.** About 11,000 random libraries with closed and low shelves, marks, `enough_years` and volumes of up to 25 or 40 mm. A model of the staff that I wrote for this followed the printed worksheet, and then the teams' sheets, with teams taking turns a row at a time. No right survey was stopped, and teams left the same shelves as one team.
- **Wrong surveys, and planning again.** In about 10,000 of those libraries, with errors added, teams kept the order, and were stopped just when one team was. No plan from `survey --after` was refused, or had its margin reduced from the full 25 mm.
- **Files and options.** Byte-order marks, line endings, encodings, separators, quotes, odd numbers and the largest ones, 32 odd names read back from `survey`, a file cut short, links, and a full disk.
- **Size.** About 65 plans for 15,000 runs on 300,000 shelves, with various clearances, fullness and years.

### Bug 1: `enough_years` can take two minutes on an ordinary library of the promised size
Every seventh shelf is tall, about a tenth of the runs need those, and growth and fullness are random. In an empty folder:

    awk 'function pick(n) { x = x * 16807 % 2147483647; return x % n }
    BEGIN { x = 5
      print "shelf,width_mm,clearance_mm" > "shelves.csv"
      print "run,height_mm,growth_mm" > "runs.csv"
      print "shelf,run,length_mm" > "survey.csv"
      for (r = 0; r < 15000; r++) {
        h = pick(10) ? 250 : 380; full = 500 + pick(376)
        print "R" r "," h "," pick(1000) > "runs.csv"
        for (s = 20 * r; s < 20 * r + 20; s++) {
          c = s % 7 == 6 ? 400 : 300
          print "S" s ",900," c > "shelves.csv"
          if (h <= c) print "S" s ",R" r "," full > "survey.csv"
        }
      }
    }'
    printf 'setting,value\nenough_years,10\n' > settings.csv
    shelfshift plan .

- **Right:** a plan in seconds. The owner's ticket for `enough_years` says "With 15,000 runs on 300,000 shelves, planning should still take seconds, whatever the setting." README.md says usually 1 to 3 seconds, and 25 at the slowest found.
- **Seen:** 117 seconds on an idle machine, with `stet build`'s program, against 0.8 without settings.csv. It isn't a freak: of the seeds `x = 1` to `16`, two others took 34 and 59 seconds, and none took less than 4. Every `check` and every team's sheet plans afresh.

### Bug 2 (minor): a file is refused if two columns that aren't used have the same name
Copy example/, and run `sed -i '1s/$/,note,Note/;2,$s/$/,,/' survey.csv` in the copy.

- **Right:** the example's plan. NOTES.md says "Other columns are ignored", and two with no name are.
- **Seen:** exit code 2, and "survey.csv: two columns have the same name, on line 1", which doesn't say which.

### For the owner to decide
These follow the rules as they're written, but could hurt.

1. **Tall books can be left on a low shelf, and nobody is told.** A clears 400 mm and B clears 300. A run 380 mm tall is surveyed at 300 mm on A and 200 on B, but B has 240. Staff fill A to 500 mm, the checkpoint passes, and 40 mm stay on B. That's the case that you had mended for closed shelves. With a right survey, whole volumes also left a tall book behind in 5 of the 11,000 libraries, and a book on a closed shelf, which is reported, in 156.
2. **A misnamed optional column is ignored without a word.** With `closed?` or `is_closed` for `closed`, the plan fills the closed shelf. With `Kept`, as `plan` itself prints it, for `keep`, the run is moved.
3. **Sheets from different plans look alike.** Print the example's stretch 1, change History's growth to 20, and print stretch 2. The first team fills C2 and C3 with History, and the second is sent to put Literature on both. Nothing on a sheet, or in `check`, says which plan it's from.
4. **A finished shift can ask for another.** Use the script above with `x = 1`, 350 runs and `enough_years` at 2. It takes 655 cartloads. Plan again from its `survey`, and it takes 78 more. Four runs that were allotted 2.0 years have 1.8 or 1.9 by the rule for own room.
5. **The worksheet doesn't say when the margin has been reduced.** Only `plan` does. Take 374 tall volumes of 24 mm, on 11 shelves of 900 mm of which the first 10 are tall. The margin is 2 mm, but only 370 whole volumes fit, so staff are stopped although the survey is right.
6. **A survey that's cut short is accepted,** if the last run still has a row. `B,Law,600` cut to `B,Law,6` is planned as 6 mm. And `survey . > survey.csv` loses the survey, since the shell empties it first.

## 2027-01-08, a second review, of commit c43dfa9
I found no new bug. The code hasn't changed since the review above, so its two bugs stand. Four more things are for the owner to decide.

### What I tried
I looked where that review didn't, and didn't repeat its model of the staff.

- **The plan against the written rules.** 7,240 random libraries of up to 40 shelves, with marks, closed and low shelves, and extreme settings. My own model of own room, areas and `enough_years` gave the same Kept, Room and Years, and the same length of shelving that's too low. It used the program only to share out one area at a time. "Begins on", "After" and "Ends on" matched `survey`.
- **`check`.** In the same libraries, at the tolerance and a millimeter past it, over and under, with and without `--noted`. Its shelves, totals, exit codes and forecasts agreed with the worksheet and with `survey --after`. Checkpoints were due when NOTES.md says.
- **Planning again and again.** Without marks or `enough_years`, none of 2,810 finished shifts asked for another, and none of 2,481 that were planned again partway took more cartloads than were left. With either, see 7 below.
- **Even spreading.** In 1,500 libraries of one run on up to 440 shelves, no shelf was 50 mm or more from the average.
- **Size, in other shapes.** 21 libraries of 300,000 shelves, such as a move to a new building, a closed wing, 750 marked runs, and a run for each shelf. All but one planned within 5 seconds, and in the 19 where I also timed `carts`, `--stretch`, `check` and `survey`, they took about as long as `plan`.
- **For whoever fixes bug 1:** that one had adjustable shelves. In bug 1's script, set `h = 200 + pick(130)` and `c = h + 10 + pick(50)`, and put `enough_years` at 5. Of the seeds `x = 1` to `16`, 2 and 7 took 21 and 23 seconds, and the rest 1 to 5.
- **Files and options.** A survey that's out of order, doubled, or piped in from the program, short and blank rows, thousands separators, Hebrew and Persian names, names such as "any" and "A to C", odd folder names, and repeated options.

### For the owner to decide
These follow the rules as they're written, but could hurt. They're numbered on from the six above.

7. **With `enough_years`, each plan can undo the last one, forever.** This goes further than 4. Take three shelves of 900 mm, A to C, that hold 500 mm of X, 100 of Y and 500 of Z. The runs grow by 200, 400 and 10 mm, and `enough_years` is 2. The plan moves 93 mm forward. Plan again from its `survey`, and those 93 mm go back, to just where they started. The second plan says that Y has 801 mm of room, but it ends alone on B with 775, less than the 800 that it needs. Of 1,898 small random shifts with `enough_years`, 633 asked for another, and 154 were still asking at the eighth plan. One moved 5,970 mm, and then 8,352. Marks alone can also ask for shift after shift. The 7,000 shelves in 4 do settle after their second.
8. **Two marks can take the margin off every shelf, or get a half-empty library refused, and neither message mentions them.** Take eight shelves of 900 mm. A has 300 mm of Maps, B 900 of Law, C 300 of Rare, D to F 600 each of Archive, and G 100 of News, which alone grows, by 100 mm. Mark Maps and Rare. `plan` reports 3,400 mm of books on 7,200 of shelving, and then "The margin is only 0 mm, since the collection doesn't fit with 25 mm." Archive is packed to exactly 900 mm on D and E, which is what you had the default margin brought in to stop. Set `margin_mm` to 25, and it's "the collection doesn't fit", with 25 mm of Law to place. Without the marks, it has its 25 mm.
9. **Settings can be dropped without a word.** If the file is called Settings.csv, on a disk that tells capitals apart, or is a broken link within the folder, the defaults are used. So a plan that should have used `enough_years` is a full shift, with carts of 2,400 mm. A link to a file outside the folder is refused, though with advice about package.stet that's meant for a programmer.
10. **`check` counts only the last `--noted`.** `check example --after 2 --measured 824 --noted 40 --noted 40` says "On course", with 40 mm noted, and exits with 0, although 80 mm is past the tolerance. README.md does ask for the total, but someone with two notes could give both.
