# Reviews

## 2027-01-08, of commit 846dc52
Two bugs: one slow plan, and one file that's wrongly refused. I found no wrong plan, lost book or panic.

### What I tried
- **Whole shifts.** About 11,000 random libraries with closed and low shelves, marks, `enough_years` and volumes of up to 25 or 40 mm. A model of the staff that I wrote for this followed the printed worksheet, and then the teams' sheets, with teams taking turns a row at a time. No right survey was stopped, and teams left the same shelves as one team.
- **Wrong surveys, and planning again.** In about 10,000 of those libraries, with errors added, teams kept the order, and were stopped just when one team was. No plan from `survey --after` was refused, or had its margin reduced from the full 25 mm.
- **Files and options.** Byte-order marks, line endings, encodings, separators, quotes, odd numbers and the largest ones, 32 odd names read back from `survey`, a file cut short, links, and a full disk.
- **Size.** About 65 plans for 15,000 runs on 300,000 shelves, with various clearances, fullness and years.

### Bug 1: `enough_years` can take two minutes on an ordinary library of the promised size
Every seventh shelf is tall, about a tenth of the runs need those, and growth and fullness are random. In an empty folder:

    awk 'function pick(n) { x = x * 16807 % 2147483647; return x % n }
    BEGIN { x = 5
      print "shelf,width_mm,clearance_mm" > "shelves.csv"
      print "run,height_mm,growth_mm" > "runs.csv"
      print "shelf,run,length_mm" > "survey.csv"
      for (r = 0; r < 15000; r++) {
        h = pick(10) ? 250 : 380; full = 500 + pick(376)
        print "R" r "," h "," pick(1000) > "runs.csv"
        for (s = 20 * r; s < 20 * r + 20; s++) {
          c = s % 7 == 6 ? 400 : 300
          print "S" s ",900," c > "shelves.csv"
          if (h <= c) print "S" s ",R" r "," full > "survey.csv"
        }
      }
    }'
    printf 'setting,value\nenough_years,10\n' > settings.csv
    shelfshift plan .

- **Right:** a plan in seconds. The owner's ticket for `enough_years` says "With 15,000 runs on 300,000 shelves, planning should still take seconds, whatever the setting." README.md says usually 1 to 3 seconds, and 25 at the slowest found.
- **Seen:** 117 seconds on an idle machine, with `stet build`'s program, against 0.8 without settings.csv. It isn't a freak: of the seeds `x = 1` to `16`, two others took 34 and 59 seconds, and none took less than 4. Every `check` and every team's sheet plans afresh.

### Bug 2 (minor): a file is refused if two columns that aren't used have the same name
Copy example/, and run `sed -i '1s/$/,note,Note/;2,$s/$/,,/' survey.csv` in the copy.

- **Right:** the example's plan. NOTES.md says "Other columns are ignored", and two with no name are.
- **Seen:** exit code 2, and "survey.csv: two columns have the same name, on line 1", which doesn't say which.

### For the owner to decide
These follow the rules as they're written, but could hurt.

1. **Tall books can be left on a low shelf, and nobody is told.** A clears 400 mm and B clears 300. A run 380 mm tall is surveyed at 300 mm on A and 200 on B, but B has 240. Staff fill A to 500 mm, the checkpoint passes, and 40 mm stay on B. That's the case that you had mended for closed shelves. With a right survey, whole volumes also left a tall book behind in 5 of the 11,000 libraries, and a book on a closed shelf, which is reported, in 156.
2. **A misnamed optional column is ignored without a word.** With `closed?` or `is_closed` for `closed`, the plan fills the closed shelf. With `Kept`, as `plan` itself prints it, for `keep`, the run is moved.
3. **Sheets from different plans look alike.** Print the example's stretch 1, change History's growth to 20, and print stretch 2. The first team fills C2 and C3 with History, and the second is sent to put Literature on both. Nothing on a sheet, or in `check`, says which plan it's from.
4. **A finished shift can ask for another.** Use the script above with `x = 1`, 350 runs and `enough_years` at 2. It takes 655 cartloads. Plan again from its `survey`, and it takes 78 more. Four runs that were allotted 2.0 years have 1.8 or 1.9 by the rule for own room.
5. **The worksheet doesn't say when the margin has been reduced.** Only `plan` does. Take 374 tall volumes of 24 mm, on 11 shelves of 900 mm of which the first 10 are tall. The margin is 2 mm, but only 370 whole volumes fit, so staff are stopped although the survey is right.
6. **A survey that's cut short is accepted,** if the last run still has a row. `B,Law,600` cut to `B,Law,6` is planned as 6 mm. And `survey . > survey.csv` loses the survey, since the shell empties it first.
